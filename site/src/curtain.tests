import ./hornet { Steering }

test "each bee on the surface is drawn once, and a trade shows both bees" {
  var world = World.new(1)
  expect figures(world).size == world.colony.size()

  attack = Steering { target: vec2(0, 25), is_diving: true }
  while world.traded_at.all(tick => tick is none) { world.step(attack) }
  trades = world.traded_at.count(tick => tick is not none)
  expect figures(world).size == world.colony.size() + trades
}

test "a flip is over before the shortest pause is" {
  bee = World.new(1).colony.surface[0]
  expect flip_of(bee, 0) == 0 and flip_of(bee, 2) > 0.8 and flip_of(bee, 10) == 0
}
