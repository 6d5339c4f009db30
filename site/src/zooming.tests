// How the buttons, the wheel and a pinch zoom the picture.
import shading { vec2 }
import test_tabs { css, wait }
import ./viewing { color_near, is_amber, is_hornet, look, open_world, shows_near }

with test_tabs

test "zooming in fills the window with bees, and a button shows the whole nest again" {
  set_time_limit(6m)
  tab = open_world()
  sky = vec2(-50, 20)
  tab.click("Zoom in")
  tab.click("Zoom in")
  look(tab)
  expect is_amber(color_near(tab, sky, radius: 4))

  tab.click("Show all")
  look(tab)
  expect not is_amber(color_near(tab, sky, radius: 4))
}

test "with the keys alone, a viewer can look closely at the rim" {
  set_time_limit(6m)
  tab = open_world()
  for _ in 0..15 { tab.press("left") }
  tab.press_in("Zoom in", "enter")
  tab.press("enter")
  look(tab)
  expect not is_amber(color_near(tab, vec2(-30, 10), radius: 4))
  expect is_amber(color_near(tab, vec2(30, 10), radius: 4))
}

test "wherever the keys have sent the hornet, zooming in and out leaves it at that spot on screen" {
  set_time_limit(6m)
  tab = open_world()
  (across, down, at) = each(("left", "down", vec2(-49, 49.5)), ("right", "up", vec2(49, 4.5)))
  for _ in 0..15 { tab.press(across) }
  for _ in 0..11 { tab.press(down) }
  wait(3s)
  for button in ["Zoom in", "Zoom in", "Zoom out"] {
    tab.press_in(button, "enter")
    look(tab)
    expect shows_near(tab, at, 12, is_hornet)
  }
}

test "the wheel and a pinch both zoom in" {
  set_time_limit(6m)
  tab = open_world()
  expect tab.is_disabled("Zoom out")
  tab.scroll_by(css("canvas"), 0.0, -200.0)
  expect not tab.is_disabled("Zoom out")

  tab.click("Show all")
  tab.finger_down(css("canvas"), 220.0, 100.0, finger: 1)
  tab.finger_down(css("canvas"), 260.0, 100.0, finger: 2)
  expect tab.is_disabled("Zoom out")
  tab.finger_move(css("canvas"), 340.0, 100.0, finger: 2)
  expect not tab.is_disabled("Zoom out")
}

test "Hunt keeps the view and shows the whole nest, and Give up keeps both the view and the zoom" {
  set_time_limit(6m)
  tab = open_world()
  for button in ["Energy", "Zoom in", "Hunt"] { tab.click(button) }
  expect tab.texts(css("[aria-pressed=true]")) == ["Energy"] and tab.is_disabled("Zoom out")
  for button in ["Zoom in", "Give up"] { tab.click(button) }
  expect tab.texts(css("[aria-pressed=true]")) == ["Energy"] and tab.is_enabled("Zoom out")
}

test "the wheel with Ctrl zooms in over the nest, and not over the Guide" {
  set_time_limit(6m)
  tab = open_world()
  tab.click("Guide")
  tab.key_down("ctrl")
  tab.scroll_by(css("dialog"), 0.0, -200.0)
  tab.key_up("ctrl")
  tab.click("Back to the nest")
  expect tab.is_disabled("Zoom out")

  tab.key_down("ctrl")
  tab.scroll_by(css("canvas"), 0.0, -200.0)
  expect tab.is_enabled("Zoom out")
}
