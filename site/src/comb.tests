test "the curtain has thousands of bees, and a wave could reach every one" {
  curtain = hang_curtain()
  expect 3500 < curtain.size() < 4500

  var reached = Set.of([0]), waiting: List<Int> = [0]
  while waiting.pop() is some(place) {
    for other in curtain.neighbors[place] {
      if reached.has(other) { continue }
      reached.add(other)
      waiting.push(other)
    }
  }

  expect reached.size == curtain.size()
}

test "the comb hangs below the branch, and is rounded at the bottom" {
  expect covers(center) and covers(vec2(-40, 6)) and covers(vec2(0, 54))
  expect not covers(vec2(0, -2)) and not covers(vec2(38, 50))
}

expect to_point(vec2(1.5, -0.25)) == Point { x: 150, y: -25 }
expect from_point(Point { x: 150, y: -25 }) == vec2(1.5, -0.25)
