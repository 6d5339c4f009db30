// What begins a dive, and what ends one, whether it's held by the pointer or by Space.
import random
import shading { vec2 }
import test_tabs { BrowserTab, becomes_true, css, wait }
import ./playing { go_on_holding, middle }
import ./reading { gauge_words, is_paused, tired_soon }
import ./viewing { open_world, pixel_of, point_at }

with test_tabs

test "holding Space dives, which wears out the bees under the hornet" {
  set_time_limit(6m)
  tab = open_world()
  tab.key_down("space")
  expect becomes_true(25s, () => tab.has_text(css(".news"), "too tired to flip"))
  tab.key_up("space")
  expect becomes_true(20s, () => tab.has_text(css(".news"), "has backed off"))
}

test "a dive with Space goes on while the pointer moves" {
  set_time_limit(6m)
  tab = open_world()
  tab.key_down("space")
  point_at(tab, middle)
  expect tired_soon(tab) > 100
}

test "a dive with the pointer goes on when Space is tapped" {
  set_time_limit(6m)
  tab = open_world()
  point_at(tab, middle)
  tab.pointer_down()
  tab.press("space")
  expect tired_soon(tab) > 100
}

test "a dive ends when the pointer and Space are both let go" {
  set_time_limit(6m)
  tab = open_world()
  point_at(tab, middle)
  tab.pointer_down()
  tab.key_down("space")
  tab.pointer_up()
  tab.key_up("space")
  expect tired_soon(tab) == 0
}

test "a dive ends when the canvas loses the focus, and moving the pointer doesn't resume it" {
  set_time_limit(6m)
  tab = open_world()
  point_at(tab, middle + vec2(1, 0))
  tab.pointer_down()
  tab.key_down("space")
  tab.focus("Energy")
  point_at(tab, middle)
  expect tired_soon(tab) == 0
}

// A tab can't hold two buttons or open a menu, so this sends the one event that Chromium then does.
test "a dive ends when the main button comes up with another still down, or under a menu" {
  set_time_limit(6m)
  tab = open_world()
  point_at(tab, middle)
  tab.pointer_down()
  tab.fire_event(css("canvas"), each("mouseup", "lostpointercapture"))
  expect tired_soon(tab) == 0
  expect tab.has_text(css(".news"), "flip at the hornet")
}

test "a dive ends when the touch is interrupted" {
  set_time_limit(6m)
  tab = open_world()
  tab.finger_down(css("canvas"), pixel_of(middle).x, pixel_of(middle).y)
  is_interrupted = each(false, true)
  if is_interrupted { tab.cancel_touch() }
  tired = tired_soon(tab)
  expect if is_interrupted { tired == 0 } else { tired > 100 }
}

test "the finger that's left from a pinch doesn't dive" {
  set_time_limit(6m)
  tab = open_world()
  at = pixel_of(middle)
  tab.finger_down(css("canvas"), at.x, at.y + 10, finger: 1)
  tab.finger_down(css("canvas"), at.x + 40, at.y, finger: 2)
  tab.finger_up(finger: 2)
  tab.finger_move(css("canvas"), at.x, at.y, finger: 1)
  expect tired_soon(tab) == 0
}

test "Space with Ctrl, Alt or Meta doesn't dive" {
  set_time_limit(6m)
  tab = open_world()
  point_at(tab, middle)
  tab.key_down(each("ctrl", "alt", "meta"))
  tab.key_down("space")
  expect tired_soon(tab) == 0
}

test "Space dives after a button has been clicked" {
  set_time_limit(6m)
  tab = open_world()
  tab.click(each("Energy", "Zoom in"))
  tab.key_down("space")
  expect tired_soon(tab) > 100
}

test "Space dives after a click on a button that's disabled" {
  set_time_limit(6m)
  tab = open_world()
  expect tab.is_disabled("Zoom out")
  tab.hover("Zoom out")
  tab.pointer_down()
  tab.pointer_up()
  tab.key_down("space")
  expect tired_soon(tab) > 100
}

test "Space dives after a press on a button that was let go elsewhere" {
  set_time_limit(6m)
  tab = open_world()
  tab.hover("Energy")
  tab.pointer_down()
  point_at(tab, middle)
  tab.pointer_up()
  tab.key_down("space")
  expect tired_soon(tab) > 100
}

test "Space presses a button that Tab has reached, until an arrow key goes back to the nest" {
  set_time_limit(6m)
  tab = open_world()
  tab.press("tab")
  tab.press("tab")
  tab.press("space")
  expect tab.texts(css("[aria-pressed=true]")) == ["Energy"] and tab.is_focused("Energy")
  tab.press_in("Zoom in", "space")
  expect not tab.is_disabled("Zoom out") and tab.is_focused("Zoom in")

  tab.press("left")
  expect tab.is_focused(css("canvas"))
  tab.key_down("space")
  expect tired_soon(tab) > 100
}

test "Space pauses and plays from the Pause button, and doesn't dive" {
  set_time_limit(6m)
  tab = open_world()
  tab.press("left")
  for _ in 0..4 { tab.press("tab") }
  tab.press("space")
  expect is_paused(tab) and tab.is_focused("Play")
  tab.key_down("space")
  tab.key_repeat("space")
  expect tired_soon(tab) == 0
  tab.key_up("space")
  expect not is_paused(tab) and tired_soon(tab) == 0
  expect tab.has_text(css(".news"), "flip at the hornet")
}

test "a click or a tap on Pause and Play begins no dive, and doesn't end one that Space holds" {
  set_time_limit(6m)
  tab = open_world()
  (is_tapped, is_held) = (each(false, true), each(false, true))
  if is_held { tab.key_down("space") } else { tab.press("left") }
  for label in ["Pause", "Play"] {
    if is_tapped { tab.tap(label) } else { tab.click(label) }
  }

  tired = tired_soon(tab)
  expect if is_held { tired > 100 } else { tired == 0 }
}

test "the pointer dives after Play only if it's still down" {
  set_time_limit(6m)
  tab = open_world()
  point_at(tab, middle)
  tab.pointer_down()
  tab.press("p")
  is_lifted = each(false, true)
  if is_lifted { tab.pointer_up() }
  tab.press("p")
  tired = tired_soon(tab)
  expect if is_lifted { tired == 0 } else { tired > 100 }
}

test "a Space that's been held since before the hunt doesn't dive, even when it repeats" {
  set_time_limit(6m)
  tab = open_world()
  tab.key_down("space")
  tab.click("Hunt")
  tab.key_repeat("space")
  wait(2s)
  expect gauge_words(tab)[0] == "Strength 98"
}

// Unlike `click` and `tap`, this will press a button that's disabled.
fn press_button(tab: BrowserTab, button: Str, is_tapped: Bool) {
  if is_tapped { tab.finger_down(button, 14.0, 3.0) } else { tab.point_at(button, 14.0, 3.0) }
  if not is_tapped { tab.pointer_down() }
  tab.key_repeat("space")
  if is_tapped { tab.finger_up() } else { tab.pointer_up() }
}

test "a hunt's dive goes on through a view or zoom button, until Space is let go" {
  set_time_limit(6m)
  tab = open_world()
  tab.resize(960, 600)
  cases: List<(List<Text>, Bool)> = [
    (["Energy"], false),
    (["Energy"], true),
    (["Zoom in"], false),
    (["Zoom out"], false),
    (["Pause", "Beneath", "Play"], false),
  ]

  for (buttons, is_tapped) in cases {
    tab.click("Hunt")
    tab.key_down("space")
    go_on_holding(tab, 2)
    for button in buttons { press_button(tab, button, is_tapped) }
    go_on_holding(tab, 5)
    expect gauge_words(tab)[0] == "Strength 58"

    tab.key_up("space")
    wait(1s)
    expect gauge_words(tab)[0] == "Strength 57"
    tab.click("Give up")
  }
}

// Each button that's to leave a dive alone, and the strip round the panel's, where a press may
// miss.
fn harmless_targets(tab: BrowserTab) -> List<Text> {
  var buttons: List<Text> = [
    "Curtain", "Energy", "Beneath", "Zoom in", "Zoom out", "Show all", css(".pause"),
  ]

  if tab.is_visible("Revive") { buttons.push("Revive") }

  // The other two are Guide and Hunt.
  expect tab.count(css("button")) == buttons.size + 2
  buttons + [css(".buttons")]
}

// Presses them all, in a drawn order, and calls `check` with the world playing after each.
fn press_everything(tab: BrowserTab, seed: Int, check: fn()) {
  var rng = random.new(seed)
  for is_tapped in [false, true] {
    var targets = harmless_targets(tab)
    rng.shuffle(edit targets)
    for target in targets {
      if rng.below(2) == 0 { tab.press("p") }
      press_button(tab, target, is_tapped)
      if tab.is_visible("Play") { tab.press("p") }
      check()
    }
  }
}

test "no button but Guide and Hunt ends a dive, clicked or tapped, paused or not, in a hunt or not" {
  set_time_limit(6m)
  tab = open_world()
  tab.resize(960, 600)
  is_hunting = each(false, true)
  if is_hunting { tab.click("Hunt") }
  tab.key_down("space")
  var strength = 100
  press_everything(tab, if is_hunting { 1 } else { 2 }, () => if is_hunting {
    wait(500ms)
    strength -= 3
    expect gauge_words(tab)[0] == "Strength {strength}"
  })

  if not is_hunting { expect tired_soon(tab) > 100 }
}

type Ending = leave_window | open_guide | give_up

test "leaving the window, opening the Guide and leaving a hunt still end a dive" {
  set_time_limit(6m)
  tab = open_world()
  for ending in Ending.all {
    tab.click("Hunt")
    tab.key_down("space")
    go_on_holding(tab, 1)
    match ending {
      :leave_window => tab.fire_event(css("canvas"), "blur")
      :open_guide => for button in ["Guide", "Back to the nest", "Play"] { tab.click(button) }
      :give_up => for button in ["Give up", "Hunt"] { tab.click(button) }
    }

    go_on_holding(tab, 2)
    expect gauge_words(tab)[0] == if ending == :give_up { "Strength 98" } else { "Strength 92" }
    tab.key_up("space")
    tab.click("Give up")
  }
}
