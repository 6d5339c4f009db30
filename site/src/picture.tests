import test_tabs { BrowserTab, css, wait }
import ./comb
import ./hornet { Steering }
import ./reading { figures }
import ./viewing { color_near, is_amber, look, look_away, open_world, point_at, shows_near }

with test_tabs

test "the curtain is amber, and a bright ring spreads from the hornet" {
  set_time_limit(6m)
  tab = open_world()
  look(tab)
  expect [vec2(-30, 15), vec2(0, 25), vec2(30, 15), vec2(0, 48)].all(
    at => is_amber(color_near(tab, at))
  )
  expect not is_amber(color_near(tab, vec2(40, 52)))
  expect wave_front(tab) is none

  look_away(tab)
  point_at(tab, vec2(46, 20))
  wait(1200ms)
  look(tab)
  first = wave_front(tab)
  look_away(tab)
  wait(900ms)
  look(tab)
  expect first is some(x) and x > 5 and wave_front(tab) is some(later) and 20 < x - later < 34
}

// The leftmost golden flash on a row across the nest.
fn wave_front(tab: BrowserTab) -> Int? {
  for x in -36..36 by 2 {
    color = color_near(tab, vec2(F32(x), 20), radius: 1)
    if color.g > 160 and color.b < color.g * 0.8 { return x }
  }

  none
}

test "the nest hangs from a leafy tree, with blue sky beside it and green forest below" {
  set_time_limit(6m)
  tab = open_world()
  look(tab)
  (sky, forest) = (color_near(tab, vec2(-47, 14)), color_near(tab, vec2(30, 63)))
  expect sky.b > 120 and sky.b > sky.r + 30
  expect forest.g < 110 and forest.g > forest.r + 15 and forest.g > forest.b + 5

  for wood in [color_near(tab, vec2(-10, -2)), color_near(tab, vec2(-63, 20))] {
    expect wood.r > wood.b + 5 and wood.r < 150
  }

  leaves = color_near(tab, vec2(57, 3))
  expect leaves.g > leaves.b + 10 and leaves.r < 90
}

// Dives at a place until both layers are spent, and then waits for the alarm to fade so far that
// no wave can stir them.
fn wear_out(tab: BrowserTab, at: Vec2) {
  point_at(tab, at)
  tab.pointer_down()
  wait(17s)
  tab.pointer_up()
  point_at(tab, vec2(-60, 50))
  wait(9s)
}

test "a patch that the hornet has worn out is dull and gray, and the far side isn't" {
  set_time_limit(6m)
  tab = open_world()
  wear_out(tab, vec2(-30, 24))
  look(tab)
  patch = color_near(tab, vec2(-30, 24), radius: 3)
  expect patch.r < 90 and patch.r < patch.b * 1.3
  expect color_near(tab, vec2(28, 20), radius: 3).r
    > color_near(tab, vec2(28, 20), radius: 3).b * 1.4
}

fn is_nectar(color: Rgb) -> Bool { color.r > 235 and color.b > 190 and color.b > color.g }

// A world of the test's own, which has had as long as the page's and so has its foragers in the
// same places.
fn twin_after(seconds: Int, steering: Steering) -> World {
  var twin = World.new(1)
  for _ in 0..seconds * world.steps_per_second { twin.step(steering) }
  twin
}

test "foragers fly home over the forest, and dance on the curtain with beads of nectar" {
  set_time_limit(6m)
  tab = open_world()
  point_at(tab, vec2(-60, 50))
  wait(8900ms)
  look(tab)
  twin = twin_after(9, Steering { target: vec2(-60, 50) })
  dancers = twin.foragers.filter(forager => forager.errand is :dancing(seconds) and 1 < seconds < 3)
  expect dancers.size >= 3
  for dancer in dancers { expect shows_near(tab, dancer.at, 1.8, is_nectar) }

  // Against the green hills, a forager's own amber shows.
  fliers = twin.foragers.filter(
    forager => comb.inset(forager.at) < -4 and forager.at.x.abs() < 52 and 38 < forager.at.y < 64
  )
  expect not fliers.is_empty()
  for flier in fliers { expect shows_near(tab, flier.at, 2.5, is_amber) }
}

fn is_honey(color: Rgb) -> Bool { color.r > 180 and color.r > color.b * 2 }

test "the Beneath lens shows the honey above the brood, and the bees who are feeding" {
  set_time_limit(6m)
  tab = open_world()
  point_at(tab, vec2(-28, 10))
  tab.pointer_down()
  wait(9s)
  tab.pointer_up()
  point_at(tab, vec2(-60, 50))
  wait(13s)
  tab.click("Beneath")
  wait(500ms)
  look(tab)
  expect tab.texts(css("[aria-pressed=true]")) == ["Beneath"]

  (store, brood) =
    (color_near(tab, vec2(24, 10), radius: 3), color_near(tab, vec2(10, 40), radius: 3))
  expect is_honey(store) and not is_honey(brood) and brood.r > 60
  expect color_near(tab, vec2(-28, 10), radius: 3).r < store.r - 40
}

test "the honey reaches farther down the comb as foragers fill it" {
  set_time_limit(6m)
  tab = open_world()
  (high, low) = (vec2(0, 8), vec2(0, 19))
  tab.click("Beneath")
  point_at(tab, vec2(-60, 50))
  wait(500ms)
  look(tab)
  expect is_honey(color_near(tab, high, radius: 2))
    and not is_honey(color_near(tab, low, radius: 2))

  look_away(tab)
  tab.pointer_down()
  wait(55s)
  look(tab)
  expect figures(tab)[0] == "100%" and is_honey(color_near(tab, low, radius: 2))
}

test "the Energy lens shows rested bees as green, and spent ones as violet" {
  set_time_limit(6m)
  tab = open_world()
  tab.click("Energy")
  wait(300ms)
  look(tab)
  rested = color_near(tab, vec2(-30, 24), radius: 3)
  expect rested.g > rested.r + 50 and rested.g > rested.b + 20

  look_away(tab)
  wear_out(tab, vec2(-30, 24))
  look(tab)
  spent = color_near(tab, vec2(-30, 24), radius: 3)
  expect spent.b > spent.g + 40 and spent.r > spent.g
}

test "in the Energy view, foragers are still amber against the green" {
  set_time_limit(6m)
  tab = open_world()
  tab.click("Energy")
  point_at(tab, vec2(-60, 50))
  wait(8900ms)
  look(tab)
  twin = twin_after(9, Steering { target: vec2(-60, 50) })
  on_nest = twin.foragers.filter(forager => comb.inset(forager.at) > 3 and forager.at.y > 4)
  expect on_nest.size >= 3
  for forager in on_nest { expect shows_near(tab, forager.at, 2, is_amber) }

  bare = [vec2(-15, 15), vec2(0, 15), vec2(15, 15)].first_where(
    at => twin.foragers.all(forager => (forager.at - at).length() > 5)
  )
  expect bare is some(at) and not shows_near(tab, at, 2, is_amber)
}

test "a tired patch gleams as rested bees come out, and turns amber again" {
  set_time_limit(6m)
  tab = open_world()
  patch = vec2(-30, 24)
  wear_out(tab, patch)
  var has_gleamed = false
  for _ in 0..7 {
    point_at(tab, vec2(-60, 49))
    point_at(tab, vec2(-60, 50))
    wait(3s)
    look(tab)
    has_gleamed = has_gleamed
      or shows_near(
        tab,
        patch,
        5,
        color => color.g > 150 and color.g > color.r * 0.88 and color.b < color.g * 0.8,
      )
    look_away(tab)
  }

  look(tab)
  expect has_gleamed and is_amber(color_near(tab, patch, radius: 3))
}

test "at night the sky is dark, the moon and fireflies are out, and the nest can still be seen" {
  set_time_limit(6m)
  tab = open_world()
  wait(124s)
  look(tab)
  (sky, moon) = (color_near(tab, vec2(-47, 20)), color_near(tab, vec2(54, 11.3)))
  expect sky.r < 50 and sky.b > sky.r + 25
  expect moon.r > 170 and moon.g > 170 and moon.b > 170
  expect shows_near(tab, vec2(0, 20), 15, is_amber)

  night = scene.Scene.new(124.1, scene.whole_nest(1.6), 300, Blend {})
  fireflies = mote.drifting(night)
    .filter(fly => fly.at.x.abs() < 60 and fly.at.y < 64 and comb.inset(fly.at) < -3)
  brightest = fireflies.max_by(fly => fly.color.g) else panic("some fireflies are in view")
  expect shows_near(tab, brightest.at, 1, color => color.g > 130 and color.g > color.b + 30)
}
