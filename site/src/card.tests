import random
import shading { vec2 }
import test_tabs { BrowserTab, css, wait }
import ./hunt { perch }
import ./playing { dive_until_lost, go_on_holding, lost_by_diving }
import ./reading { card_words, figures, first_figures, gauge_words, is_paused }
import ./viewing { has_hornet, look, open_world, pixel_of, point_at, tap_pixel }

with test_tabs

test "a hunt that's left alone is lost at 100 seconds, with advice about flying" {
  set_time_limit(6m)
  tab = open_world()
  tab.click("Hunt")
  wait(103s)
  expect card_words(tab)
    == ["The hunt is lost", "0 of 6 loads in 100.0 s", "Flying", "100", "Diving", "0", "Waves", "0"]
  expect tab.has_text(css(".advice"), "Flying took the most")
  expect gauge_words(tab) == ["Low 0", "0 of 6 loads", "100.0 s"]
  look(tab)
  expect not has_hornet(tab, perch)

  // A screen reader reads out an alert dialog's name and description as it opens.
  expect tab.attribute(css(".result"), "role") == "alertdialog"
  expect tab.name_of(css(".result")) == "The hunt is lost" and tab.is_focused(css("#verdict"))
  expect tab.attribute(css(".result"), "aria-describedby") == "account"
  expect tab.has_text(css("#account"), "100.0 s")
}

test "a Space that's still held presses neither button, even one that has the focus" {
  set_time_limit(6m)
  tab = open_world()
  tab.click("Hunt")
  dive_until_lost(tab)
  expect tab.has_text(css(".advice"), "Diving took the most")
  for _ in 0..each(0..3) { tab.press("tab") }
  for _ in 0..10 {
    tab.key_repeat("space")
    wait(500ms)
  }

  tab.key_up("space")
  expect card_words(tab) == lost_by_diving

  tab.press_in("Hunt again", "space")
  expect gauge_words(tab) == ["Strength 100", "0 of 6 loads", "0.0 s"]
  wait(2s)
  expect gauge_words(tab)[0] == "Strength 98" and not tab.is_visible(css(".result"))
  tab.key_down("space")
  wait(2s)
  expect gauge_words(tab)[0] == "Strength 86"
}

test "a Space that goes down on the heading doesn't press the button that Tab then reaches" {
  set_time_limit(6m)
  tab = open_world()
  tab.click("Hunt")
  dive_until_lost(tab)
  tab.key_up("space")
  tab.key_down("space")
  tab.press("tab")
  go_on_holding(tab, 2)
  tab.key_up("space")
  expect tab.is_focused("Hunt again") and card_words(tab) == lost_by_diving
}

test "keys work at once, so P, Tab and Enter start a hunt that waits for Play" {
  set_time_limit(6m)
  tab = open_world()
  tab.click("Hunt")
  dive_until_lost(tab)
  tab.key_up("space")
  for key in ["p", "tab", "enter"] { tab.press(key) }
  expect not tab.is_visible(css(".result")) and is_paused(tab)
  wait(3s)
  expect gauge_words(tab) == ["Strength 100", "0 of 6 loads", "0.0 s"]
  expect figures(tab) == first_figures
}

test "a mouse that's still held presses neither button when it's let go over one" {
  set_time_limit(6m)
  tab = open_world()
  tab.click("Hunt")
  point_at(tab, perch)
  tab.pointer_down()
  wait(18s)
  tab.point_at(each("Hunt again", "Just watch"), 20.0, 10.0)
  tab.pointer_up()
  expect card_words(tab) == lost_by_diving

  tab.click("Hunt again")
  wait(2s)
  expect gauge_words(tab) == ["Strength 98", "0 of 6 loads", "2.0 s"]
}

// A browser takes a short touch for a tap on whatever is under the finger as it's lifted.
test "a finger that came down just before the end doesn't press the button that comes up under it" {
  set_time_limit(6m)
  tab = open_world(has_touch_screen: true)
  tab.tap("Hunt")
  dive_until_lost(tab)
  tab.key_up("space")
  box = tab.bounding_box(each("Hunt again", "Just watch"))

  wait(1s)
  tab.tap("Hunt again")
  tab.key_down("space")
  wait(16600ms)
  tab.finger_down(css("canvas"), box.x + 20.0, box.y + 10.0)
  wait(100ms)
  tab.finger_up()
  expect card_words(tab) == lost_by_diving

  wait(1s)
  tab.tap("Just watch")
  expect not tab.is_visible(css(".result"))
}

test "a hunter who's still tapping doesn't dismiss the card in its first second, but Escape does" {
  set_time_limit(24m)
  tab = open_world(has_touch_screen: true)
  tab.resize(390, 780)
  tab.tap("Hunt")
  edge = pixel_of(vec2(-8, 46), window: vec2(390, 780))
  for _ in 0..100 {
    tap_pixel(tab, edge)
    wait(500ms)
    if tab.is_visible(css(".result")) { break }
  }

  expect tab.is_visible("The hunt is lost")
  for delay in [400ms, 1100ms] {
    tab.tap("Just watch")
    expect tab.is_visible(css(".result"))
    wait(delay)
  }

  tab.tap("Just watch")
  expect not tab.is_visible(css(".result"))

  // The second starts anew, and goes by the clock.
  tab.tap("Hunt")
  dive_until_lost(tab)
  tab.key_up("space")
  tab.press("p")
  for delay in [400ms, 1100ms] {
    tab.tap("Hunt again")
    expect card_words(tab) == lost_by_diving
    wait(delay)
  }

  tab.tap("Hunt again")
  tab.tap("Play")
  dive_until_lost(tab)
  tab.press("escape")
  expect not tab.is_visible(css(".result"))
}

// A `scramble` is a click with Space let go in the middle of it, and pressed again after it.
type Press = click | tap | scramble

fn press_for(tab: BrowserTab, button: Str, press: Press, time: Duration) {
  if press == :tap {
    tab.finger_down(button, 20.0, 10.0)
    wait(time)
    tab.finger_up()
    return
  }

  tab.hover(button)
  tab.pointer_down()
  if press == :scramble { tab.key_up("space") }
  wait(time)
  tab.pointer_up()
  if press == :scramble and tab.is_visible(css(".result")) { tab.key_down("space") }
}

// Each hunt takes seconds, so this draws a few in place of a parameter's 200.
test "a card's button heeds just the presses that begin after its first second, however they end" {
  set_time_limit(6m)
  var rng = random.new(1)
  tab = open_world(has_touch_screen: true)
  for _ in 0..5 {
    if tab.is_visible("Hunt") { tab.click("Hunt") }
    if tab.is_visible("Play") { tab.click("Play") }
    dive_until_lost(tab)
    if rng.below(2) == 0 { tab.press("p") }
    var age = 0s
    loop {
      (button, press) = (["Hunt again", "Just watch"][rng.below(2)], Press.all[rng.below(3)])
      time = 100ms * rng.below(4)
      press_for(tab, button, press, time)
      expect tab.is_visible(css(".result")) == (age < 1s)
      if age >= 1s {
        expect tab.is_visible("Give up") == (button == "Hunt again")
        if press != :scramble { tab.key_up("space") }
        break
      }

      age += time
    }
  }
}

test "Just watch and Escape go back to the same colony, and P still pauses it behind the card" {
  set_time_limit(6m)
  tab = open_world()
  tab.click("Hunt")
  dive_until_lost(tab)
  tab.key_up("space")
  at_the_end = figures(tab)
  wait(5s)
  tab.press("p")
  wait(100ms)
  paused = figures(tab)
  wait(3s)
  expect paused != at_the_end and figures(tab) == paused and card_words(tab) == lost_by_diving

  if each(false, true) { tab.press("escape") } else { tab.click("Just watch") }
  wait(100ms)
  expect not tab.is_visible(css(".result, .gauge")) and figures(tab) == paused
  expect tab.is_visible("Hunt") and tab.is_visible("Play") and tab.is_focused(css("canvas"))
}
