import ./hornet { Steering }

test "each bee on the surface is drawn once, and a trade shows both bees" {
  var world = World.new(1)
  expect figures(world).size == world.colony.size()

  attack = Steering { target: vec2(0, 25), is_diving: true }
  while world.traded_at.all(tick => tick is none) { world.step(attack) }
  trades = world.traded_at.count(tick => tick is not none)
  expect figures(world).size == world.colony.size() + trades
}

test "a flip is over before the shortest pause is" {
  bee = World.new(1).colony.surface[0]
  expect flip_of(bee, 0) == 0 and flip_of(bee, 2) > 0.8 and flip_of(bee, 10) == 0
}

// The figures' seeds tell the bees apart.
fn seed_of(bee: Bee) -> F32 { hanging(bee, vec2(0, 0), 0).seed }

test "the bees who are drawn flipping are those who have just flipped" {
  var world = World.new(1)
  for _ in 0..120 { world.step(Steering { target: vec2(0, 25) }) }
  flipping = world.colony.surface.filter(bee => 1 <= world.colony.now - bee.flipped_at <= 6)
  drawn = figures(world).filter(figure => figure.flip > 0)
  expect flipping.size > 100
  expect drawn.map(figure => figure.seed).sorted() == flipping.map(seed_of).sorted()
}

test "Beneath shows each bee who's feeding, and a trade shows the tired bee going in" {
  var world = World.new(1)
  expect figures(world, parted: 1).is_empty()

  while world.trades == 0 {
    world.step(Steering { target: vec2(0, 25), is_diving: true })
  }

  hungry = world.colony.beneath.filter(bee => bee.energy < full_energy).map(seed_of)
  expect hungry.size == world.trades and feeding(world, 1).map(figure => figure.seed) == hungry
  expect hungry.all(
    seed => figures(world).any(figure => figure.seed == seed and figure.vigor < 0.3)
  )
}
