test "a place's neighbors are the others within reach, up to the very edge of it" {
  layout = Layout.new([
    Point { x: 0, y: 0 },
    Point { x: 185, y: 0 },
    Point { x: 0, y: -186 },
    Point { x: 111, y: -148 },
  ])

  expect layout.neighbors == [[1, 3], [0, 3], [3], [0, 1, 2]]
}

test "seeing is mutual" (spots: List<(u8, u8)>) {
  layout = Layout.new(spots.map(((x, y)) => Point { x, y }))
  for place, near in layout.neighbors {
    expect near.all(other => layout.neighbors[other].has(place))
  }
}
