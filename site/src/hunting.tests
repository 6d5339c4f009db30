import shading { Rgb, Vec2, vec2 }
import test_tabs { BrowserTab, css, wait }
import ./gauge { seconds_of }
import ./hunt { perch }
import ./playing { perform, rehearse }
import ./reading { figures, figures_of, first_figures, flash_warning, gauge_words }
import ./tally { Cost }
import ./viewing { color_near, has_hornet, look, look_away, open_world, pixel_of, point_at }

with test_tabs

fn hornet_is_at(tab: BrowserTab, at: Vec2) -> Bool {
  look(tab)
  is_there = has_hornet(tab, at)
  look_away(tab)
  is_there
}

test "Hunt starts on a new colony with the whole nest shown, and the hornet waits beside it" {
  set_time_limit(6m)
  tab = open_world()
  wait(60s)
  tab.click("Zoom in")
  expect figures(tab)[3] != "0" and figures(tab)[5] != "0" and not tab.is_visible(css(".gauge"))

  tab.click("Hunt")
  expect gauge_words(tab) == ["Strength 100", "0 of 6 loads", "0.0 s"]
  expect tab.is_visible("Give up") and tab.is_disabled("Zoom out")
  wait(100ms)
  expect figures(tab) == first_figures

  wait(29900ms)
  expect gauge_words(tab) == ["Strength 70", "0 of 6 loads", "30.0 s"]
  expect tab.has_text(css(".news"), "All is quiet") and hornet_is_at(tab, perch)
}

test "Space dives where the hornet is, and below 25 the gauge warns by a word and a sign" {
  set_time_limit(6m)
  tab = open_world()
  tab.press_in("Hunt", each("enter", "space"))
  tab.key_down("space")
  wait(10s)
  expect gauge_words(tab) == ["Strength 40", "0 of 6 loads", "10.0 s"]
  expect tab.attribute(css(".meter"), "aria-valuenow") == "40"
  (meter, filled) = (tab.bounding_box(css(".meter")), tab.bounding_box(css(".meter div")))
  expect (filled.width / meter.width - 0.4).abs() < 0.01
  expect hornet_is_at(tab, perch)

  tab.key_repeat("space")
  wait(2400ms)
  expect gauge_words(tab)[0] == "Strength 25" and not tab.is_visible(css(".gauge svg"))
  wait(200ms)
  expect gauge_words(tab)[0] == "Low 24" and tab.is_visible(css(".gauge svg"))
}

test "the keys steer from the perch, and from wherever the mouse left the hornet" {
  set_time_limit(6m)
  tab = open_world()
  tab.click("Hunt")
  for _ in 0..4 { tab.press("right") }
  for _ in 0..10 { tab.press("up") }
  wait(20s)
  expect hornet_is_at(tab, vec2(57, 32.5)) and not has_hornet(tab, perch)

  point_at(tab, vec2(-58, 20))
  wait(100ms)
  tab.hover("Guide")
  for _ in 0..10 { tab.press("down") }
  wait(3s)
  expect hornet_is_at(tab, vec2(-58, 40.5))
}

test "during a pinch and after it, the hornet hovers where it was last sent" {
  set_time_limit(6m)
  tab = open_world()
  tab.click("Hunt")
  at = pixel_of(vec2(-56, 35))
  tab.finger_down(css("canvas"), at.x, at.y)
  tab.finger_up()
  wait(2s)
  tab.finger_down(css("canvas"), 220.0, 120.0, finger: 1)
  tab.finger_down(css("canvas"), 260.0, 120.0, finger: 2)
  tab.finger_move(css("canvas"), 340.0, 120.0, finger: 2)
  wait(12s)
  expect not tab.is_disabled("Zoom out")
  tab.finger_up(finger: 1)
  tab.finger_up(finger: 2)
  tab.click("Show all")
  wait(100ms)
  expect hornet_is_at(tab, vec2(-56, 35))
}

test "Give up goes back to watching the same colony, and the hornet to its own raids" {
  set_time_limit(6m)
  tab = open_world()
  tab.click("Hunt")
  wait(15s)
  tab.click("Give up")
  expect tab.is_visible("Hunt") and not tab.is_visible(css(".gauge, dialog"))
  wait(30s)
  tab.press("p")
  wait(100ms)

  var twin = fresh_world()
  for _ in 0..15 * 60 { twin.step(Steering { target: perch }) }
  for _ in 0..30 * 60 { twin.step(none) }
  expect twin.trades > 0 and figures(tab) == figures_of(twin)
}

test "with reduced motion, a hunt waits for Play, and the hint gives its goal" {
  set_time_limit(6m)
  tab = open_world(wants_less_motion: true)
  tab.resize(320, 568)
  tab.click("Hunt")
  tab.click("Guide")
  tab.click("Back to the nest")
  wait(30s)
  expect tab.is_visible(flash_warning)
  expect gauge_words(tab) == ["Strength 100", "0 of 6 loads", "0.0 s"]
  expect figures(tab) == first_figures
  expect tab.texts(css(".hint")) == ["Steal 6 loads before your strength runs out."]
}

test "the same steering wins in the same way, whatever came before and however it was paused" {
  set_time_limit(12m)
  (moves, twin, _) = rehearse(_ => false)
  tally = twin.tally
  tab = open_world()
  is_disturbed = each(false, true)
  if is_disturbed {
    tab.click("Hunt")
    point_at(tab, vec2(0, 25))
    tab.key_down("space")
    wait(3s)
    tab.click("Give up")
    tab.click("Zoom in")
    tab.press("left")
    wait(1s)
  }

  tab.click("Hunt")
  perform(tab, moves, number => if is_disturbed and number % 8 == 3 {
    tab.press("p")
    wait(700ms)
    tab.press("p")
  })

  expect tab.texts(css("#verdict")) == ["The hunt is won"] and not tab.is_visible(css(".advice"))
  expect tab.texts(css(".score")) == ["6 of 6 loads in {seconds_of(tally.tenths())}"]
  expect tab.texts(css(".spent dd")) == Cost.all.map(cost => "{tally.points_spent(cost)}")
  wait(5s)
  expect gauge_words(tab)[0].ends_with(" {tally.points_left()}") and figures(tab)[5] == "6"
}

test "the ring round a held forager is drawn in a hunt, and not while watching" {
  set_time_limit(6m)
  (moves, _, twin) = rehearse(world => world.foragers.any(forager => forager.drained > 0.5))
  held = twin.foragers.first_where(forager => forager.drained > 0) else panic("it holds one")
  tab = open_world()
  tab.click("Hunt")
  perform(tab, moves, _ => {})
  tab.press("p")
  look(tab)
  (filled, unfilled) = (held.at + vec2(4.5, 0), held.at + vec2(-3.2, -3.2))
  expect is_pink(color_near(tab, filled, radius: 0.3))
  expect not is_pink(color_near(tab, unfilled, radius: 0.3))

  tab.click("Give up")
  look(tab)
  expect not is_pink(color_near(tab, filled, radius: 0.3))
}

fn is_pink(color: Rgb) -> Bool { color.r > 200 and color.b > 150 and color.b > color.g }
