test "the colony ticks 20 times in a second" {
  var world = World.new(1)
  for _ in 0..60 { world.step(none) }
  expect world.colony.now == 20 and world.time() == 1
}
