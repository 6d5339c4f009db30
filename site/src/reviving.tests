import shading { vec2 }
import test_tabs { BrowserTab, css, wait }
import ./hunting { figures }
import ./viewing { open_world, point_at }

with test_tabs

const patch = vec2(-33, 26)

fn tired(tab: BrowserTab) -> Int {
  figures(tab)[2].replace(",", "").to_int() else panic("the panel shows a count")
}

// The pointer is still down at the end.
fn dive_at_patch(tab: BrowserTab) {
  point_at(tab, patch)
  tab.pointer_down()
  wait(20s)
}

// Presses a key, and waits for one frame.
fn press(tab: BrowserTab, key: Str) {
  tab.press(key)
  wait(100ms)
}

// A hornet that was left for 15 seconds would go back to its raids.
fn keep_away(tab: BrowserTab, seconds: Int) {
  for _ in 0..seconds {
    point_at(tab, vec2(60, 54))
    point_at(tab, vec2(60, 55))
    wait(1s)
  }
}

test "R revives the bees by the next frame, and starts no wave" {
  set_time_limit(6m)
  tab = open_world()
  dive_at_patch(tab)
  tab.pointer_up()
  keep_away(tab, 20)
  wait(100ms)
  expect tired(tab) > 300
  press(tab, "r")
  expect tired(tab) == 0

  // A flip in the last second would be in the news ahead of either of these.
  for _ in 0..10 {
    keep_away(tab, 1)
    expect tab.has_text(css(".news"), "rested ones") or tab.has_text(css(".news"), "All is quiet")
  }

  expect tab.has_text(css(".news"), "All is quiet")
}

test "with reduced motion, R starts nothing, and on a rested colony it changes nothing" {
  set_time_limit(6m)
  var endings = List<List<Text>>()
  for presses in [5, 0] {
    tab = open_world(wants_less_motion: true)
    wait(100ms)
    for _ in 0..presses { press(tab, "r") }
    expect tab.is_visible("Paused, because the waves flash. Play starts them.")
    expect figures(tab) == ["75%", "8,006", "0", "0", "0", "0"]
    tab.click("Play")
    wait(30s)
    endings.push(figures(tab))
    tab.close()
  }

  expect endings[0][3] != "0" and endings[0] == endings[1]
}

test "R works with Shift and once when it's held, but not with Ctrl, Alt, Meta or the Guide" {
  set_time_limit(6m)
  tab = open_world()
  dive_at_patch(tab)
  press(tab, "p")
  tab.pointer_up()
  before = figures(tab)
  expect tired(tab) > 400
  for chord in ["alt+r", "ctrl+r", "meta+r"] { press(tab, chord) }
  expect figures(tab) == before

  tab.click("Guide")
  for key in ["tab", "tab", "tab", "shift+tab", "shift+tab"] {
    press(tab, "r")
    tab.press(key)
  }

  tab.click(css("h2"))
  press(tab, "r")
  tab.click("Back to the nest")
  wait(100ms)
  expect figures(tab) == before
  press(tab, "shift+r")
  expect tired(tab) == 0 and tab.is_visible("Play")

  tab.click("Play")
  point_at(tab, patch)
  tab.pointer_down()
  tab.key_down("r")
  for _ in 0..40 {
    wait(500ms)
    tab.key_repeat("r")
  }

  wait(100ms)
  expect tired(tab) > 300
}
