import shading { sin, vec2 }
import ./hornet { Steering }
import ./instinct { offstage }

// Runs the world, and returns each different piece of news in the order that it first came.
fn news_during(edit world: World, seconds: Int, steering: Steering?) -> List<News> {
  var heard = List<News>()
  for step in 1..=seconds * 60 {
    world.step(steering)
    if step % 15 == 0 and not heard.has(news_of(world)) { heard.push(news_of(world)) }
  }

  heard
}

test "a new colony is rested, with its comb three quarters full" {
  report = Report.of(World.new(1))
  expect report == Report {
    bees: 8006,
    tired: 0,
    trades: 0,
    honey_percent: 75,
    delivered: 0,
    stolen: 0,
    news: :peace,
  }
}

test "the news follows an attack from its first wave to the quiet after it" {
  var world = World.new(1)
  attack = news_during(edit world, 30, Steering { target: vec2(-32, 22), is_diving: true })
  expect attack == [:peace, :shimmer, :opening]
  expect Report.of(world).tired > 300 and Report.of(world).trades > 300

  _ = news_during(edit world, 3, Steering { target: offstage })
  expect news_during(edit world, 80, Steering { target: offstage }) == [:afterglow, :relief, :peace]
  expect Report.of(world).tired == 0 and Report.of(world).bees == 8006
}

test "a robbery is in the news for three seconds" {
  var world = World.new(1)
  while world.loads_stolen == 0 { world.step(none) }
  expect news_during(edit world, 2, Steering { target: offstage }) == [:robbery]
  expect Report.of(world).stolen == 1
  _ = news_during(edit world, 2, Steering { target: offstage })
  expect Report.of(world).news != :robbery
}

test "a viewer who never lets up empties the comb, and peace fills it again" {
  set_time_limit(3m)
  var world = World.new(1)
  while world.colony.honey > 0 and world.time() < 600 {
    sweep = vec2(sin(world.time() * 0.3) * 30, 25 + sin(world.time() * 0.17) * 17)
    world.step(Steering { target: sweep, is_diving: true })
    if world.colony.honey > world.colony.capacity() / 50 { expect news_of(world) != :famine }
  }

  expect world.colony.honey == 0
  news = news_during(edit world, 480, Steering { target: offstage })
  expect news.has(:famine) and Report.of(world).news == :peace
  expect Report.of(world).honey_percent > 50 and Report.of(world).tired == 0
}

test "a hornet above the branch, where no bee can see it, has backed off and the nest falls still" {
  var world = World.new(1)
  _ = news_during(edit world, 4, Steering { target: vec2(0, 26), is_diving: true })
  above = Steering { target: vec2(0, -24) }
  _ = news_during(edit world, 1, above)
  expect world.hornet.sighting() is not none and news_of(world) == :afterglow

  _ = news_during(edit world, 17, above)
  spent = world.colony.spent
  _ = news_during(edit world, 5, above)
  expect world.colony.spent == spent and world.colony.hornet_last_seen < 5 * bee.ticks_per_second
}

test "the figures count the surface's tired bees, and keep loads that came home apart from stolen ones" {
  var world = World.new(1)
  before = world.colony.gathered
  while world.loads_stolen == 0 { world.step(none) }
  report = Report.of(world)
  expect world.colony.beneath.any(bee => bee.energy < 400)
  expect report.tired == world.colony.surface.count(bee => bee.energy < 400)
  expect report.delivered * 17_500 == world.colony.gathered - before and report.stolen == 1
}

test "a tired patch isn't called an opening while waves still drive the hornet off" {
  var world = World.new(1), frights_on_tired_patch = 0
  for _ in 0..20 * 60 {
    world.step(Steering { target: vec2(-32, 22), is_diving: true })
    if world.hornet.fright > 0 and world.energy_near(world.hornet.at) < 400 {
      frights_on_tired_patch += 1
      expect news_of(world) == :shimmer
    }
  }

  expect frights_on_tired_patch > 0
}

test "a world that's left alone has these figures after a minute, and after six" {
  set_time_limit(2m)
  var world = World.new(1)
  for (minutes, expected) in [(1, [97, 472, 3410, 167, 3]), (5, [99, 743, 26_458, 968, 20])] {
    for _ in 0..minutes * 60 * 60 { world.step(none) }
    seen = Report.of(world)
    expect [seen.honey_percent, seen.tired, seen.trades, seen.delivered, seen.stolen] == expected
  }
}
