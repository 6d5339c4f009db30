import ./comb
import ./scene
import ./tally { Cost }

// Five places round the rim, at each of which a hunter might tire a patch.
const edges = [vec2(-33, 26), vec2(20, 36), vec2(31, 19), vec2(-8, 46), vec2(-25, 38)]

// Hovers at an edge, follows any dancer near it, and dives at her between waves.
pub fn chase(world: World, edge: Vec2) -> Steering {
  dancers = world.foragers.filter(
    forager => forager.errand is :dancing(_) and (forager.at - edge).length() < 9
  )
  prey = dancers.min_by(forager => (forager.at - edge).length())
    else return Steering { target: edge }
  Steering { target: prey.at, is_diving: world.hornet.fright < 0.2 }
}

fn play_out(steer: fn(World) -> Steering) -> (Hunt, World) {
  var hunt = Hunt.new(), world = fresh_world()
  while not hunt.is_over() { hunt.step(edit world, steer(world)) }
  (hunt, world)
}

fn costs(hunt: Hunt) -> List<Int> { Cost.all.map(cost => hunt.tally.points_spent(cost)) }

test "a hornet that stays at its perch is never seen, and loses when its strength runs out" {
  (is_diving, tenths, spent, greatest) =
    each((false, 1000, [100, 0, 0], Cost.flying), (true, 167, [17, 83, 0], Cost.diving))
  (hunt, world) = play_out(_ => Steering { target: perch, is_diving })
  expect world.colony.hornet_last_seen == 0 and world.colony.spent == 0
  expect hunt.tally.outcome() == :lost and hunt.tally.tenths() == tenths and hunt.tally.loads == 0
  expect costs(hunt) == spent and hunt.tally.greatest_cost() == greatest
}

test "a window of any shape shows the perch" {
  camera = scene.whole_nest(each(F32(0.2), 0.56, 1, 1.15, 1.6, 4))
  for corner in [perch - vec2(2.5, 6), perch + vec2(2.5, 6)] {
    on_screen = (corner - camera.top_left) / camera.size
    expect 0 < on_screen.x < 1 and 0 < on_screen.y < 1
  }
}

test "a dive that's held at the middle of the nest is lost in under 16 seconds, with no load" {
  (hunt, world) = play_out(_ => Steering { target: comb.center, is_diving: true })
  expect hunt.tally.outcome() == :lost and hunt.tally.tenths() < 160 and hunt.tally.loads == 0
  expect world.knocks > 0 and costs(hunt)[2] == 2 * world.knocks and costs(hunt).sum() == 100
}

test "a chase that dives only between waves wins at three or more of five edges" {
  set_time_limit(2m)
  wins = edges.count(edge => {
    (hunt, _) = play_out(world => chase(world, edge))
    hunt.tally.outcome() == :won and hunt.tally.tenths() <= 900
  })

  expect wins >= 3
}

test "the same chase with the dive held throughout loses at every edge" {
  edge = edges[each(0..5)]
  (hunt, _) = play_out(world => Steering { ..chase(world, edge), is_diving: true })
  expect hunt.tally.outcome() == :lost
}

test "after a win the hornet flies off whatever it's told, and the colony goes on" {
  set_time_limit(2m)
  var (hunt, world) = play_out(seen => chase(seen, edges[0]))
  (final, delivered) = (copy hunt.tally, world.loads_delivered)
  expect final.outcome() == :won and world.loads_stolen == 6
  for _ in 0..30 * 60 {
    hunt.step(edit world, Steering { ..chase(world, edges[0]), is_diving: true })
  }

  expect hunt.tally == final and world.loads_stolen == 6 and world.loads_delivered > delivered
  expect (world.hornet.at - offstage).length() < 2 and world.hornet.dive < 0.01
}

// The world is the chase's, one step before its first theft, and the hunt is one that has only
// just enough strength, or only just too little, to see that step.
test "a load that's stolen as the strength runs out counts, and one a step later stays with her" {
  set_time_limit(2m)
  var world = fresh_world()
  while not world.foragers.any(forager => forager.drained > 0.93) {
    world.step(chase(world, edges[0]))
  }

  var trial = copy world, steps_needed = 0
  while trial.loads_stolen == 0 {
    trial.step(chase(trial, edges[0]))
    steps_needed += 1
  }

  is_in_time = each(true, false)
  steps_left = if is_in_time { steps_needed } else { steps_needed - 1 }
  var hunt = Hunt.new()
  while hunt.tally.strength > steps_left * 6 { hunt.tally.count(Events {}) }
  prey = world.foragers.find_where(forager => forager.drained > 0) else panic("it holds one")
  for _ in 0..steps_needed { hunt.step(edit world, chase(world, edges[0])) }

  if is_in_time {
    expect not hunt.is_over() and hunt.tally.strength == 25 * 60 and world.loads_stolen == 1
  } else {
    expect hunt.tally.outcome() == :lost and hunt.tally.loads == 0 and world.loads_stolen == 0
    expect world.foragers[prey].is_laden() and world.foragers[prey].drained == 0
  }
}
