test "the colony ticks 20 times in a second" {
  var world = World.new(1)
  for _ in 0..60 { world.step(none) }
  expect world.colony.now == 20 and world.time() == 1

  world.step(none)
  expect (world.ticks_since(18) - 7.0 / 3.0).abs() < 0.001
}

const edge = shading.vec2(-33, 26)

fn run(edit world: World, seconds: Int, steering: Steering) {
  for _ in 0..seconds * steps_per_second { world.step(steering) }
}

test "feinting at one edge leaves a tired patch there, which heals once the hornet has gone" {
  var world = World.new(1)
  run(edit world, 20, Steering { target: edge, is_diving: true })
  expect world.energy_near(edge) < 200 and world.energy_near(shading.vec2(30, 20)) > 600

  run(edit world, 50, Steering { target: offstage })
  expect world.energy_near(edge) > 850
}

test "a trade is counted and dated just where another bee comes to the surface" {
  var world = World.new(1), changes = 0
  var ids = world.colony.surface.map(bee => bee.id)
  var changed_at = List<Int?>.filled(ids.size, none)
  for _ in 0..10 * steps_per_second {
    world.step(Steering { target: edge, is_diving: true })
    for place, bee in world.colony.surface {
      if bee.id == ids[place] { continue }
      (ids[place], changed_at[place]) = (bee.id, world.colony.now)
      changes += 1
    }
  }

  expect changes > 100 and world.trades == changes and world.traded_at == changed_at
}

test "fewer loads come home in a minute of night than in a minute of day" {
  var world = World.new(1), loads = List<Int>()
  for _ in 0..3 {
    run(edit world, 60, Steering { target: offstage })
    loads.push(world.loads_delivered)
  }

  expect loads[2] - loads[1] < loads[0] * 4 / 5
}

test "foragers fill the comb when the colony is left in peace" {
  var world = World.new(1)
  before = world.colony.honey
  run(edit world, 30, Steering { target: offstage })
  gained = world.colony.honey - before
  expect gained == world.loads_delivered * honey_per_load and 60 < world.loads_delivered < 110
}

// Goes for whichever forager is dancing nearest to the edge, and returns how many were robbed.
fn hunt(edit world: World, seconds: Int, is_diving: Bool = true) -> Int {
  before = world.loads_stolen
  for _ in 0..seconds * steps_per_second {
    dancers = world.foragers.filter(
      forager => forager.errand is :dancing(_) and (forager.at - edge).length() < 9
    )
    prey = dancers.min_by(forager => (forager.at - edge).length())
    world.step(Steering { target: prey?.at else edge, is_diving })
  }

  world.loads_stolen - before
}

test "foragers are safe on a fresh curtain, and are robbed on a tired patch" {
  var on_fresh = 0, on_tired = 0
  for seed in 0..6 {
    var world = World.new(seed)
    run(edit world, 5, Steering { target: offstage })
    on_fresh += hunt(edit world, 6)
    _ = hunt(edit world, 10)
    on_tired += hunt(edit world, 6)
  }

  expect on_fresh == 0 and on_tired >= 6
}

test "on the same tired patch, a hornet that dives robs and one that hovers doesn't" {
  var diver = World.new(1)
  _ = hunt(edit diver, 20)
  _ = hunt(edit diver, 1, is_diving: false)
  var hoverer = copy diver
  expect hunt(edit diver, 12) > 0
  expect hunt(edit hoverer, 12, is_diving: false) == 0
}

test "a stolen load never reaches the comb" {
  var world = World.new(1)
  before = world.colony.gathered
  expect hunt(edit world, 40) > 0
  expect world.colony.gathered - before == world.loads_delivered * honey_per_load
}

test "left to itself, the hornet robs in most minutes, and the colony still never runs short" {
  set_time_limit(2m)
  var world = World.new(1), minutes_with_robbery = 0
  for _ in 0..10 {
    before = world.loads_stolen
    for _ in 0..60 * steps_per_second {
      world.step(none)
      expect world.colony.honey > world.colony.capacity() / 2
    }

    if world.loads_stolen > before { minutes_with_robbery += 1 }
  }

  expect minutes_with_robbery >= 8
}

test "a hornet that the viewer lets go of backs out of the bees' sight" {
  var world = World.new(1)
  run(edit world, 2, Steering { target: comb.center })
  for _ in 0..3 * steps_per_second { world.step(none) }
  expect world.hornet.sighting() is none
}

// Three foragers dance within reach of a hornet that's diving and unafraid.
fn feast() -> World {
  var world = World.new(1)
  while not world.foragers.any(forager => forager.errand is :dancing(_)) {
    world.step(Steering { target: offstage })
  }

  dancer = world.foragers.first_where(forager => forager.errand is :dancing(_))
    else panic("one has landed")
  world.foragers = List.filled(3, dancer)
  world.hornet = Hornet.new(dancer.at)
  for _ in 0..30 {
    world.hornet.fly(Steering { target: dancer.at, is_diving: true }, 0, step_seconds)
  }

  world
}

test "the hornet robs one forager at a time, and drinks her load before it holds another" {
  var world = feast(), robbed_at = List<Int>()
  for step in 1..=300 {
    world.steps += 1
    world.let_hornet_rob()
    while robbed_at.size < world.loads_stolen { robbed_at.push(step) }
  }

  // A hold takes 36 steps and a drink takes 150, give or take one for rounding.
  expect robbed_at is [first, second] and 36 <= first <= 37 and 185 <= second - first <= 187
  expect world.foragers.map(forager => forager.is_laden()) == [false, false, true]
  expect world.last_robbery?.at == world.foragers[1].at
}

// Two dancers who are this far apart, give or take a tenth of a gap.
fn dancers_apart(gaps: F32) -> (Forager, Forager) {
  var world = World.new(1)
  loop {
    world.move_foragers()
    dancers = world.foragers.filter(forager => forager.errand is :dancing(_))
    for one in dancers {
      other = dancers.first_where(forager => ((forager.at - one.at).length() - gaps).abs() < 0.1)
      if other is some(found) { return (copy one, copy found) }
    }
  }
}

// Keeps a diving hornet over a place for some steps, in which nothing else moves.
fn pounce(edit world: World, at: Vec2, steps: Int) {
  world.hornet = Hornet.new(at)
  for _ in 0..30 {
    world.hornet.fly(Steering { target: at, is_diving: true }, 0, step_seconds)
  }

  for _ in 0..steps { world.let_hornet_rob() }
}

test "of two dancers within its reach, the hornet robs the one that it dives at" {
  (first, second) = dancers_apart(4)
  var world = World.new(1)
  world.foragers = [first, second]
  target = each(0, 1)
  pounce(edit world, world.foragers[target].at, 40)
  expect world.foragers.map(forager => forager.is_laden()) == [target != 0, target != 1]
}

test "it keeps hold of one of two who dance side by side, but lets go of a far one for a near one" {
  (gaps, is_kept) = each((F32(1.5), true), (F32(4), false))
  (first, second) = dancers_apart(gaps)
  var world = World.new(1)
  world.foragers = [first, second]
  held = each(0, 1)
  pounce(edit world, world.foragers[held].at, 20)
  pounce(edit world, world.foragers[1 - held].at, 40)
  expect world.loads_stolen == 1 and world.foragers[held].is_laden() != is_kept
}

test "a hornet that may not rob lets go of the forager whom it has all but robbed" {
  var world = feast()
  for _ in 0..35 { world.let_hornet_rob() }
  expect world.foragers.any(forager => forager.drained > 0.95)

  for _ in 0..5 { world.let_hornet_rob(may_rob: false) }
  expect world.loads_stolen == 0
    and world.foragers.all(forager => forager.is_laden() and forager.drained == 0)
}

test "the world counts a knock each time that the hornet's fright leaps" {
  var world = World.new(1), leaps = 0
  for _ in 0..10 * steps_per_second {
    before = world.hornet.fright
    world.step(Steering { target: comb.center, is_diving: true })
    if world.hornet.fright - before > 0.19 { leaps += 1 }
  }

  expect leaps > 3 and world.knocks == leaps
}

test "once the waves have died, reviving makes no bee flip" {
  var world = World.new(1)
  away = Steering { target: shading.vec2(60, 55) }
  run(edit world, 20, Steering { target: edge, is_diving: true })
  run(edit world, 20, away)
  expect world.energy_near(edge) < 400

  (spent, revived_at) = (world.colony.spent, world.colony.now)
  world.revive()
  run(edit world, 10, away)
  expect world.energy_near(edge) == 1000 and world.colony.spent == spent
  expect world.colony.surface.all(bee => bee.flipped_at < revived_at)
}

test "a revived patch knocks back a hornet that the tired one had let be" {
  var tired = World.new(1)
  dive = Steering { target: edge, is_diving: true }
  run(edit tired, 20, dive)
  knocks = tired.knocks
  var revived = copy tired
  revived.revive()
  run(edit tired, 2, dive)
  run(edit revived, 2, dive)
  expect tired.knocks == knocks and revived.knocks > knocks
}

test "reviving again and again in a dive empties the comb, which fills again in peace" {
  var world = World.new(1)
  for _ in 0..60 {
    run(edit world, 2, Steering { target: comb.center, is_diving: true })
    world.revive()
  }

  expect world.colony.honey == 0 and world.colony.surface.any(bee => bee.energy < 400)
  run(edit world, 120, Steering { target: offstage })
  world.revive()
  expect world.colony.honey > 0
  expect (world.colony.surface + world.colony.beneath).all(bee => bee.energy == 1000)
}
