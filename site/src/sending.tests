// Where a hunt's hornet goes when it's sent during a pause.
import shading { Vec2, vec2 }
import test_tabs { BrowserTab, css, wait }
import ./hunting { gauge }
import ./viewing { has_hornet, look, open_world, pixel_in, tap_pixel }

with test_tabs

const nest = vec2(0, 25)

fn hunt_for_a_second(width: Int, height: Int, has_touch_screen: Bool = true) -> BrowserTab {
  tab = open_world(has_touch_screen: has_touch_screen)
  tab.resize(width, height)
  tab.tap("Hunt")
  wait(1s)
  tab
}

fn strength_after_playing(tab: BrowserTab) -> Text {
  tab.click("Play")
  wait(5s)
  gauge(tab)[0]
}

// The first finger has moved, and a frame has passed, by the time that the second lands.
fn pinch(tab: BrowserTab, at: Vec2) {
  tab.finger_down(css("canvas"), at.x, at.y, finger: 1)
  tab.finger_move(css("canvas"), at.x - 5, at.y, finger: 1)
  wait(100ms)
  tab.finger_down(css("canvas"), at.x + 40, at.y, finger: 2)
  tab.finger_move(css("canvas"), at.x + 80, at.y, finger: 2)
  tab.finger_up(finger: 1)
  tab.finger_up(finger: 2)
}

test "Show all doesn't move the place that was tapped" {
  set_time_limit(6m)
  tab = hunt_for_a_second(960, 600)
  for button in ["Zoom in", "Zoom in", "Pause"] { tab.tap(button) }
  tap_pixel(tab, vec2(480, 300))
  tab.tap("Show all")
  expect strength_after_playing(tab) == "Strength 94"
  tab.resize(480, 300)
  look(tab)
  expect has_hornet(tab, vec2(33, 46))
}

test "turning the phone doesn't move the place that was tapped" {
  set_time_limit(6m)
  tab = hunt_for_a_second(780, 390)
  tab.tap("Pause")
  tap_pixel(tab, vec2(80, 170))
  tab.resize(390, 780)
  expect strength_after_playing(tab) == "Strength 92"
}

test "a pinch doesn't cancel a tap" {
  set_time_limit(6m)
  tab = hunt_for_a_second(390, 780)
  tab.tap("Pause")
  tap_pixel(tab, pixel_in(tab, nest))
  pinch(tab, vec2(100, 150))
  expect not tab.is_disabled("Zoom out")
  expect strength_after_playing(tab) == "Strength 82"
}

test "a mouse that leaves the picture before Play doesn't move the hornet" {
  set_time_limit(6m)
  tab = hunt_for_a_second(960, 600, has_touch_screen: false)
  tab.click("Pause")
  at = pixel_in(tab, nest)
  tab.point_at(css("canvas"), at.x, at.y)
  expect strength_after_playing(tab) == "Strength 94"
}
