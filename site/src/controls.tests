import shading { vec2 }
import test_tabs { BrowserTab, becomes_true, css, wait }
import ./reading { is_guide_open, is_paused, tired_soon }
import ./viewing { open_world, pixel_of, point_at }

with test_tabs

// The keys first aim at the middle of the window, which shows this place.
const middle = vec2(0, 27)

test "a dive with Space goes on while the pointer moves" {
  set_time_limit(6m)
  tab = open_world()
  tab.key_down("space")
  point_at(tab, middle)
  expect tired_soon(tab) > 100
}

test "a dive with the pointer goes on when Space is tapped" {
  set_time_limit(6m)
  tab = open_world()
  point_at(tab, middle)
  tab.pointer_down()
  tab.press("space")
  expect tired_soon(tab) > 100
}

test "a dive ends when the pointer and Space are both let go" {
  set_time_limit(6m)
  tab = open_world()
  point_at(tab, middle)
  tab.pointer_down()
  tab.key_down("space")
  tab.pointer_up()
  tab.key_up("space")
  expect tired_soon(tab) == 0
}

test "a dive ends when the canvas loses the focus, and moving the pointer doesn't resume it" {
  set_time_limit(6m)
  tab = open_world()
  point_at(tab, middle + vec2(1, 0))
  tab.pointer_down()
  tab.key_down("space")
  tab.focus("Energy")
  point_at(tab, middle)
  expect tired_soon(tab) == 0
}

// A tab can't hold two buttons or open a menu, so this sends the one event that Chromium then does.
test "a dive ends when the main button comes up with another still down, or under a menu" {
  set_time_limit(6m)
  tab = open_world()
  point_at(tab, middle)
  tab.pointer_down()
  tab.fire_event(css("canvas"), each("mouseup", "lostpointercapture"))
  expect tired_soon(tab) == 0
  expect tab.has_text(css(".news"), "flip at the hornet")
}

test "a dive ends when the touch is interrupted" {
  set_time_limit(6m)
  tab = open_world()
  tab.finger_down(css("canvas"), pixel_of(middle).x, pixel_of(middle).y)
  is_interrupted = each(false, true)
  if is_interrupted { tab.cancel_touch() }
  tired = tired_soon(tab)
  expect if is_interrupted { tired == 0 } else { tired > 100 }
}

test "a tap sends the hornet there to hover" {
  set_time_limit(6m)
  tab = open_world()
  tab.finger_down(css("canvas"), pixel_of(middle).x, pixel_of(middle).y)
  wait(100ms)
  tab.finger_up()
  expect tired_soon(tab) == 0
  expect tab.has_text(css(".news"), "flip at the hornet")
}

test "the finger that's left from a pinch doesn't dive" {
  set_time_limit(6m)
  tab = open_world()
  at = pixel_of(middle)
  tab.finger_down(css("canvas"), at.x, at.y + 10, finger: 1)
  tab.finger_down(css("canvas"), at.x + 40, at.y, finger: 2)
  tab.finger_up(finger: 2)
  tab.finger_move(css("canvas"), at.x, at.y, finger: 1)
  expect tired_soon(tab) == 0
}

test "the hornet backs off when the pointer leaves the canvas" {
  set_time_limit(6m)
  tab = open_world()
  point_at(tab, middle)
  wait(2s)
  expect tab.has_text(css(".news"), "flip at the hornet")
  tab.hover("Guide")
  expect becomes_true(3s, () => tab.has_text(css(".news"), "has backed off"))
}

test "Space with Ctrl, Alt or Meta doesn't dive" {
  set_time_limit(6m)
  tab = open_world()
  point_at(tab, middle)
  tab.key_down(each("ctrl", "alt", "meta"))
  tab.key_down("space")
  expect tired_soon(tab) == 0
}

test "Space dives after a button has been clicked" {
  set_time_limit(6m)
  tab = open_world()
  tab.click(each("Energy", "Zoom in"))
  tab.key_down("space")
  expect tired_soon(tab) > 100
}

test "Space dives after a click on a button that's disabled" {
  set_time_limit(6m)
  tab = open_world()
  expect tab.is_disabled("Zoom out")
  tab.hover("Zoom out")
  tab.pointer_down()
  tab.pointer_up()
  tab.key_down("space")
  expect tired_soon(tab) > 100
}

test "Space dives after a press on a button that was let go elsewhere" {
  set_time_limit(6m)
  tab = open_world()
  tab.hover("Energy")
  tab.pointer_down()
  point_at(tab, middle)
  tab.pointer_up()
  tab.key_down("space")
  expect tired_soon(tab) > 100
}

type Closing = by_click | by_enter | by_escape

test "Space dives once the guide has closed, and doesn't open it again" {
  set_time_limit(6m)
  tab = open_world()
  tab.click("Guide")
  expect is_guide_open(tab)
  match each(Closing.by_click, :by_enter, :by_escape) {
    :by_click => tab.click("Back to the nest")
    :by_enter => tab.press_in("Back to the nest", "enter")
    :by_escape => tab.press("escape")
  }

  tab.key_down("space")
  expect tired_soon(tab) > 100
  tab.key_up("space")
  expect not is_guide_open(tab)
}

test "while the guide is open, the keys are its own" {
  set_time_limit(6m)
  tab = open_world()
  tab.click("Guide")
  tab.key_down("space")
  expect tired_soon(tab) == 0
  tab.key_up("space")
  expect not is_guide_open(tab)
}

test "Space presses a button that Tab has reached, until an arrow key goes back to the nest" {
  set_time_limit(6m)
  tab = open_world()
  tab.press("tab")
  tab.press("tab")
  tab.press("space")
  expect tab.texts(css("[aria-pressed=true]")) == ["Energy"] and tab.is_focused("Energy")
  tab.press_in("Zoom in", "space")
  expect not tab.is_disabled("Zoom out") and tab.is_focused("Zoom in")

  tab.press("left")
  expect tab.is_focused(css("canvas"))
  tab.key_down("space")
  expect tired_soon(tab) > 100
}

test "P pauses once however long it's held, and not with Ctrl, Alt or Meta" {
  set_time_limit(6m)
  tab = open_world()
  for chord in ["ctrl+p", "alt+p", "meta+p"] {
    tab.press(chord)
    expect not is_paused(tab)
  }

  tab.key_down("p")
  for _ in 0..3 {
    tab.key_repeat("p")
    expect is_paused(tab)
  }

  tab.key_up("p")
  expect is_paused(tab)
  tab.press("shift+p")
  expect not is_paused(tab)
}

test "P does nothing while the guide is open, wherever the focus has gone" {
  set_time_limit(6m)
  tab = open_world()
  tab.click("Guide")
  for key in ["tab", "tab", "tab", "shift+tab", "shift+tab"] {
    tab.press("p")
    expect tab.texts(css(".pause")) == ["Pause"]
    tab.press(key)
  }

  tab.click(css("h2"))
  tab.press("p")
  tab.press("escape")
  expect not is_paused(tab)
  tab.press("p")
  expect is_paused(tab)
}

test "Space pauses and plays from the Pause button, and doesn't dive" {
  set_time_limit(6m)
  tab = open_world()
  tab.press("left")
  for _ in 0..4 { tab.press("tab") }
  tab.press("space")
  expect is_paused(tab) and tab.is_focused("Play")
  tab.key_down("space")
  tab.key_repeat("space")
  expect tired_soon(tab) == 0
  tab.key_up("space")
  expect not is_paused(tab) and tired_soon(tab) == 0
  expect tab.has_text(css(".news"), "flip at the hornet")
}

test "a click or a tap on Pause and Play begins no dive, and doesn't end one that Space holds" {
  set_time_limit(6m)
  tab = open_world()
  (is_tapped, is_held) = (each(false, true), each(false, true))
  if is_held { tab.key_down("space") } else { tab.press("left") }
  for label in ["Pause", "Play"] {
    if is_tapped { tab.tap(label) } else { tab.click(label) }
  }

  tired = tired_soon(tab)
  expect if is_held { tired > 100 } else { tired == 0 }
}

test "the pointer dives after Play only if it's still down" {
  set_time_limit(6m)
  tab = open_world()
  point_at(tab, middle)
  tab.pointer_down()
  tab.press("p")
  is_lifted = each(false, true)
  if is_lifted { tab.pointer_up() }
  tab.press("p")
  tired = tired_soon(tab)
  expect if is_lifted { tired == 0 } else { tired > 100 }
}
