test "the colony ticks 20 times in a second" {
  var world = World.new(1)
  for _ in 0..60 { world.step(none) }
  expect world.colony.now == 20 and world.time() == 1
}

const edge = shading.vec2(-33, 26)

fn run(edit world: World, seconds: Int, steering: Steering) {
  for _ in 0..seconds * steps_per_second { world.step(steering) }
}

test "feinting at one edge leaves a tired patch there, which heals once the hornet has gone" {
  var world = World.new(1)
  run(edit world, 20, Steering { target: edge, is_diving: true })
  expect world.energy_near(edge) < 200 and world.energy_near(shading.vec2(30, 20)) > 600

  run(edit world, 50, Steering { target: offstage })
  expect world.energy_near(edge) > 850
}

test "foragers fill the comb when the colony is left in peace" {
  var world = World.new(1)
  before = world.colony.honey
  run(edit world, 30, Steering { target: offstage })
  gained = world.colony.honey - before
  expect gained == world.loads_delivered * forager.load and 60 < world.loads_delivered < 110
}

// Dives at whichever forager is dancing nearest to the edge, and returns how many were robbed.
fn hunt(edit world: World, seconds: Int) -> Int {
  before = world.loads_stolen
  for _ in 0..seconds * steps_per_second {
    dancers =
      world.foragers.filter(bee => bee.errand is :dancing(_) and (bee.at - edge).length() < 9)
    prey = dancers.min_by(bee => (bee.at - edge).length())
    world.step(Steering { target: prey?.at else edge, is_diving: true })
  }

  world.loads_stolen - before
}

test "foragers are safe on a fresh curtain, and are robbed on a tired patch" {
  var on_fresh = 0, on_tired = 0
  for seed in 0..6 {
    var world = World.new(seed)
    run(edit world, 5, Steering { target: offstage })
    on_fresh += hunt(edit world, 6)
    _ = hunt(edit world, 10)
    on_tired += hunt(edit world, 6)
  }

  expect on_fresh == 0 and on_tired >= 6
}

test "a stolen load never reaches the comb" {
  var world = World.new(1)
  before = world.colony.gathered
  expect hunt(edit world, 40) > 0
  expect world.colony.gathered - before == world.loads_delivered * forager.load
}

test "left to itself, the hornet robs in most minutes, and the colony still never runs short" {
  set_time_limit(2m)
  var world = World.new(1), minutes_with_robbery = 0
  for _ in 0..10 {
    before = world.loads_stolen
    for _ in 0..60 * steps_per_second {
      world.step(none)
      expect world.colony.honey > world.colony.capacity() / 2
    }

    if world.loads_stolen > before { minutes_with_robbery += 1 }
  }

  expect minutes_with_robbery >= 8
}

test "a hornet that the viewer lets go of backs out of the bees' sight" {
  var world = World.new(1)
  run(edit world, 2, Steering { target: comb.center })
  for _ in 0..3 * steps_per_second { world.step(none) }
  expect world.hornet.sighting() is none
}
