// Where a hunt's hornet goes when it's sent, above all during a pause.
import random
import shading { Vec2, vec2 }
import test_tabs { BrowserTab, css, wait }
import ./playing { go_on_holding }
import ./reading { figures, gauge_words }
import ./viewing { has_hornet, look, open_world, pixel_of, tap_pixel }

with test_tabs

const nest = vec2(0, 25)

fn hunt_for_a_second(width: Int, height: Int, has_touch_screen: Bool = true) -> BrowserTab {
  tab = open_world(has_touch_screen: has_touch_screen)
  tab.resize(width, height)
  tab.tap("Hunt")
  wait(1s)
  tab
}

fn strength_after_playing(tab: BrowserTab) -> Text {
  tab.click("Play")
  wait(5s)
  gauge_words(tab)[0]
}

// The first finger has moved, and a frame has passed, by the time that the second lands.
fn pinch(tab: BrowserTab, at: Vec2) {
  tab.finger_down(css("canvas"), at.x, at.y, finger: 1)
  tab.finger_move(css("canvas"), at.x - 5, at.y, finger: 1)
  wait(100ms)
  tab.finger_down(css("canvas"), at.x + 40, at.y, finger: 2)
  tab.finger_move(css("canvas"), at.x + 80, at.y, finger: 2)
  tab.finger_up(finger: 1)
  tab.finger_up(finger: 2)
}

test "Show all doesn't move the place that was tapped" {
  set_time_limit(6m)
  tab = hunt_for_a_second(960, 600)
  for button in ["Zoom in", "Zoom in", "Pause"] { tab.tap(button) }
  tap_pixel(tab, vec2(480, 300))
  tab.tap("Show all")
  expect strength_after_playing(tab) == "Strength 94"
  tab.resize(480, 300)
  look(tab)
  expect has_hornet(tab, vec2(33, 46))
}

test "turning the phone doesn't move the place that was tapped" {
  set_time_limit(6m)
  tab = hunt_for_a_second(780, 390)
  tab.tap("Pause")
  tap_pixel(tab, vec2(80, 170))
  tab.resize(390, 780)
  expect strength_after_playing(tab) == "Strength 92"
}

test "a pinch doesn't cancel a tap" {
  set_time_limit(6m)
  tab = hunt_for_a_second(390, 780)
  tab.tap("Pause")
  tap_pixel(tab, pixel_of(nest, window: vec2(390, 780)))
  pinch(tab, vec2(100, 150))
  expect not tab.is_disabled("Zoom out")
  expect strength_after_playing(tab) == "Strength 82"
}

test "while a hunt plays, a pinch's first finger sends the hornet, unless both land at once" {
  set_time_limit(6m)
  (is_staggered, strength) = each((true, "Strength 82"), (false, "Strength 94"))
  tab = hunt_for_a_second(390, 780)
  at = pixel_of(nest, window: vec2(390, 780))
  tab.finger_down(css("canvas"), at.x, at.y, finger: 1)
  if is_staggered { wait(100ms) }
  tab.finger_down(css("canvas"), at.x + 40, at.y, finger: 2)
  if not is_staggered { wait(100ms) }
  for finger in 1..=2 { tab.finger_up(finger: finger) }
  wait(5s)
  expect gauge_words(tab)[0] == strength
}

test "with Space held, a mouse sends the hornet if P ends the pause, and not if it leaves for Play" {
  set_time_limit(6m)
  (is_clicked, strength) = each((true, "Strength 69"), (false, "Strength 63"))
  tab = hunt_for_a_second(960, 600, has_touch_screen: false)
  tab.click("Pause")
  tab.key_down("space")

  // A real mouse is at a whole pixel, and a third of one is enough to change the count of knocks.
  at = pixel_of(nest, window: vec2(960, 600)).map(shading.floor)
  tab.point_at(css("canvas"), at.x, at.y)
  if is_clicked { tab.click("Play") } else { tab.press("p") }
  go_on_holding(tab, 5)
  expect gauge_words(tab)[0] == strength
}

test "a mouse that leaves the picture before Play doesn't move the hornet" {
  set_time_limit(6m)
  tab = hunt_for_a_second(960, 600, has_touch_screen: false)
  tab.click("Pause")
  at = pixel_of(nest, window: vec2(960, 600))
  tab.point_at(css("canvas"), at.x, at.y)
  expect strength_after_playing(tab) == "Strength 94"
}

type Distraction =
  | zoom_in
  | zoom_out
  | show_all
  | wheel
  | pinch
  | pinch_onto_button
  | pinch_from_button
  | turn_phone
  | change_view
  | cross_with_mouse
  | click_and_leave

const spot = vec2(100, 130)

fn distract(tab: BrowserTab, distraction: Distraction) {
  canvas = css("canvas")
  match distraction {
    :zoom_in => tab.tap("Zoom in")
    :zoom_out => if tab.is_enabled("Zoom out") { tab.tap("Zoom out") }
    :show_all => if tab.is_enabled("Show all") { tab.tap("Show all") }
    :wheel => tab.scroll_by(canvas, 0.0, -60.0)
    :pinch => pinch(tab, spot)
    :pinch_onto_button | :pinch_from_button => {
      if distraction == :pinch_from_button { tab.finger_down("Curtain", 10.0, 10.0, finger: 2) }
      tab.finger_down(canvas, spot.x, spot.y, finger: 1)
      if distraction == :pinch_onto_button { tab.finger_down("Curtain", 10.0, 10.0, finger: 2) }
      tab.finger_move(canvas, spot.x, spot.y - 30, finger: 1)
      for finger in 1..=2 { tab.finger_up(finger: finger) }
    }
    :turn_phone => tab.resize(320, 568)
    :change_view => tab.tap("Energy")
    :cross_with_mouse | :click_and_leave => {
      tab.point_at(canvas, spot.x, spot.y)
      if distraction == :click_and_leave { tab.click(canvas) }
      tab.hover("Play")
    }
  }

  wait(100ms)
}

// A dive on the nest gives figures that tell one place from the next.
fn ending_after(tab: BrowserTab, is_tapped: Bool, distractions: [Distraction]) -> List<Text> {
  tab.resize(480, 300)
  for button in ["Hunt", "Pause", "Zoom in"] { tab.click(button) }
  if is_tapped {
    tap_pixel(tab, spot)
  } else {
    for _ in 0..16 { tab.press("left") }
    for _ in 0..10 { tab.press("up") }
  }

  for distraction in distractions { distract(tab, distraction) }
  tab.click("Play")
  tab.key_down("space")
  wait(4s)
  tab.key_up("space")
  ending = gauge_words(tab) + figures(tab)
  tab.click("Give up")
  ending
}

// Each hunt takes seconds, so this draws a few orders in place of a parameter's 200.
test "whatever else is done in the pause, a hunt ends up as if the hornet had only been sent" {
  set_time_limit(6m)
  is_tapped = each(false, true)
  tab = open_world(has_touch_screen: true)
  undisturbed = ending_after(tab, is_tapped, [])
  expect undisturbed[6] != "0"

  var rng = random.new(if is_tapped { 1 } else { 2 }), distractions = Distraction.all.list()
  for _ in 0..3 {
    rng.shuffle(edit distractions)
    expect ending_after(tab, is_tapped, distractions) == undisturbed
  }
}
