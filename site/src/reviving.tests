import shading { Vec2, vec2 }
import test_tabs { BrowserTab, css, wait }
import ./hornet { Steering }
import ./reading { card_words, figures, figures_of, first_figures, flash_warning, tired }
import ./viewing { color_near, is_amber, look, look_away, open_world, pixel_of, place_of, point_at }
import ./world { World }

with test_tabs

const patch = vec2(-33, 26)

// The pointer is still down at the end.
fn dive_at_patch(tab: BrowserTab) {
  point_at(tab, patch)
  tab.pointer_down()
  wait(20s)
}

// Presses a key, and waits for one frame.
fn press(tab: BrowserTab, key: Str) {
  tab.press(key)
  wait(100ms)
}

// A hornet that was left for 15 seconds would go back to its raids.
fn keep_away(tab: BrowserTab, seconds: Int) {
  for _ in 0..seconds {
    point_at(tab, vec2(60, 54))
    point_at(tab, vec2(60, 55))
    wait(1s)
  }
}

test "R revives the bees by the next frame, and starts no wave" {
  set_time_limit(6m)
  tab = open_world()
  dive_at_patch(tab)
  tab.pointer_up()
  keep_away(tab, 20)
  wait(100ms)
  expect tired(tab) > 300
  press(tab, "r")
  expect tired(tab) == 0

  // A flip in the last second would be in the news ahead of either of these.
  for _ in 0..10 {
    keep_away(tab, 1)
    expect tab.has_text(css(".news"), "rested ones") or tab.has_text(css(".news"), "All is quiet")
  }

  expect tab.has_text(css(".news"), "All is quiet")
}

test "with reduced motion, R starts nothing, and on a rested colony it changes nothing" {
  set_time_limit(6m)
  var endings = List<List<Text>>()
  for presses in [5, 0] {
    tab = open_world(wants_less_motion: true)
    wait(100ms)
    for _ in 0..presses { press(tab, "r") }
    expect tab.is_visible(flash_warning)
    expect figures(tab) == first_figures
    tab.click("Play")
    wait(30s)
    endings.push(figures(tab))
    tab.close()
  }

  expect endings[0][3] != "0" and endings[0] == endings[1]
}

test "R works with Shift and once when it's held, but not with Ctrl, Alt, Meta or the Guide" {
  set_time_limit(6m)
  tab = open_world()
  dive_at_patch(tab)
  press(tab, "p")
  tab.pointer_up()
  before = figures(tab)
  expect tired(tab) > 400
  for chord in ["alt+r", "ctrl+r", "meta+r"] { press(tab, chord) }
  expect figures(tab) == before

  tab.click("Guide")
  for key in ["tab", "tab", "tab", "shift+tab", "shift+tab"] {
    press(tab, "r")
    tab.press(key)
  }

  tab.click(css("h2"))
  press(tab, "r")
  tab.click("Back to the nest")
  wait(100ms)
  expect figures(tab) == before
  press(tab, "shift+r")
  expect tired(tab) == 0 and tab.is_visible("Play")

  tab.click("Play")
  point_at(tab, patch)
  tab.pointer_down()
  tab.key_down("r")
  for _ in 0..40 {
    wait(500ms)
    tab.key_repeat("r")
  }

  wait(100ms)
  expect tired(tab) > 300
}

test "in a pause, Revive brings back the patch's color and the figures at once, and costs honey" {
  set_time_limit(6m)
  tab = open_world()
  dive_at_patch(tab)
  press(tab, "p")
  tab.pointer_up()
  before = figures(tab)
  look(tab)

  // The hornet hides the middle of the patch.
  gray = patch + vec2(2, -9)
  expect tired(tab) > 400 and not is_amber(color_near(tab, gray, radius: 2))

  tab.click("Revive")
  look(tab)
  expect is_amber(color_near(tab, gray, radius: 2)) and tab.is_visible("Play")
  expect before[0] == "83%" and figures(tab) == ["68%", "8,006", "0"] + before[3..]

  look_away(tab)
  tab.click("Energy")
  wait(500ms)
  look(tab)
  rested = color_near(tab, gray, radius: 2)
  expect rested.g > rested.r + 50 and rested.g > rested.b + 20 and tab.is_visible("Play")
}

// The mouse is at whole pixels, so that a twin of the page's world can be sent to the same place.
fn patch_pixel() -> Vec2 { pixel_of(patch).map(shading.floor) }

fn run_at_patch(edit twin: World, seconds: Int, is_diving: Bool) {
  target = place_of(patch_pixel())
  for _ in 0..seconds * 60 { twin.step(Steering { target, is_diving }) }
}

type Pressing = by_click | by_tap | by_key

test "a dive that Space holds goes on through Revive, and a wave knocks the hornet back" {
  set_time_limit(6m)
  tab = open_world()
  tab.point_at(css("canvas"), patch_pixel().x, patch_pixel().y)
  tab.key_down("space")
  wait(20s)
  match each(Pressing.by_click, :by_tap, :by_key) {
    :by_click => tab.click("Revive")
    :by_tap => tab.tap("Revive")
    :by_key => tab.press("r")
  }

  wait(2s)
  press(tab, "p")

  var twin = World.new(1)
  run_at_patch(edit twin, 20, true)
  knocks = twin.knocks
  twin.revive()
  run_at_patch(edit twin, 2, true)
  expect figures(tab) == figures_of(twin) and twin.knocks > knocks
}

test "Space presses Revive once Tab has reached it, and neither that nor a tap begins a dive" {
  set_time_limit(6m)
  tab = open_world()
  tab.point_at(css("canvas"), patch_pixel().x, patch_pixel().y)
  for _ in 0..6 { tab.press("tab") }
  expect tab.is_focused("Revive")
  tab.key_down("space")
  tab.key_repeat("space")
  wait(5s)
  tab.key_up("space")
  wait(4s)
  tab.tap("Revive")
  wait(4s)
  press(tab, "p")

  var twin = World.new(1)
  run_at_patch(edit twin, 5, false)
  for _ in 0..2 {
    twin.revive()
    run_at_patch(edit twin, 4, false)
  }

  expect figures(tab) == figures_of(twin)
}

test "in a hunt and behind its card there's no Revive, and R does nothing" {
  set_time_limit(6m)
  var endings = List<List<Text>>()
  for is_pressing in [false, true] {
    tab = open_world()
    if is_pressing { tab.press("r") }
    tab.click("Hunt")
    point_at(tab, vec2(0, 25))
    tab.pointer_down()
    while not tab.is_visible(css(".result")) {
      if is_pressing { tab.press("r") }
      wait(1s)
      expect tab.count(css(".revive")) == 0
    }

    tab.pointer_up()
    press(tab, "p")
    paused = figures(tab)
    endings.push(card_words(tab) + paused)
    if is_pressing { press(tab, "r") }
    expect figures(tab) == paused

    wait(1s)
    tab.click("Just watch")
    wait(100ms)
    expect figures(tab) == paused and tired(tab) > 0
    tab.click("Revive")
    wait(100ms)
    expect tired(tab) == 0
    tab.close()
  }

  expect endings[0][0] == "The hunt is lost" and endings[0] == endings[1]
}
