import ./layout { Point }

// A row of bees, each of whom can see only the next on either side. The first alone is watchful.
fn row_of(size: Size) -> Colony {
  points = List.filled_by(size, k => Point { x: k * 150, y: 0 })
  Colony.new(Layout.new(points), id => id == 0)
}

fn hornet_over(place: Int, menace: Alarm) -> Sighting {
  Sighting { at: Point { x: place * 150, y: 0 }, menace }
}

fn run(edit colony: Colony, ticks: Int, hornet: Sighting? = none) {
  for _ in 0..ticks { colony.tick(hornet) }
}

test "a colony that's left alone stays still, and eats nothing" {
  var colony = row_of(10)
  run(edit colony, 100)
  expect colony.spent == 0 and colony.honey == 30_000
}

test "a watchful bee's flip travels down the row, one bee a tick, and doesn't come back" {
  var colony = row_of(30)
  colony.tick(hornet_over(0, 500))
  run(edit colony, 100)
  expect colony.surface.map(bee => bee.flipped_at) == List.filled_by(30, k => k + 1)
}

test "a hornet that no watchful bee can see starts nothing" {
  var colony = row_of(30)
  run(edit colony, 100, hornet_over(20, 1000))
  expect colony.spent == 0
}

test "a faint alarm dies out on its way" {
  var colony = row_of(30)
  colony.tick(hornet_over(0, 30))
  run(edit colony, 100)
  expect colony.surface.count(bee => bee.flipped_at > 0) == 10
}

test "the comb takes a load, until it's full" {
  var colony = row_of(10)
  colony.store(700)
  expect colony.honey == 30_700 and colony.gathered == 50_700
  colony.store(99_000)
  expect colony.honey == 40_000 and colony.gathered == 60_000
}
