import random
import test_tabs { BrowserTab, css, wait }
import ./playing { go_on_holding }
import ./reading { gauge_words, is_guide_open, is_paused, tired_soon }
import ./viewing { open_world }

with test_tabs

test "the Guide opens, gives its tips, the hunt's rules and the keys, and closes" {
  set_time_limit(6m)
  tab = open_world()
  if each(false, true) { tab.click("Hunt") }
  tab.click("Guide")
  expect is_guide_open(tab) and tab.count(css(".tips li")) == 5
  for words in ["1 a second", "5 a second", "costs 2.", "Feint."] {
    expect tab.has_text(css(".rules"), words)
  }

  for words in ["P, or the Pause button", "R, or the Revive button", "as long as the honey lasts"] {
    expect tab.has_text(css("dialog"), words)
  }

  tab.click("Back to the nest")
  expect not is_guide_open(tab)
}

test "the Guide pauses a hunt until Play, and nothing else" {
  set_time_limit(6m)
  tab = open_world()
  tab.click("Hunt")
  wait(10s)
  tab.click("Guide")
  wait(60s)
  tab.click("Back to the nest")
  wait(1s)
  expect tab.is_visible("Play") and gauge_words(tab) == ["Strength 90", "0 of 6 loads", "10.0 s"]

  tab.click("Play")
  wait(5s)
  expect gauge_words(tab) == ["Strength 85", "0 of 6 loads", "15.0 s"]
  tab.click("Give up")
  tab.click("Guide")
  expect tab.texts(css(".pause")) == ["Pause"]
}

test "while the Guide is open, the keys are its own" {
  set_time_limit(6m)
  tab = open_world()
  tab.click("Guide")
  tab.key_down("space")
  expect tired_soon(tab) == 0
  tab.key_up("space")
  expect not is_guide_open(tab)
}

test "P does nothing while the Guide is open, wherever the focus has gone" {
  set_time_limit(6m)
  tab = open_world()
  tab.click("Guide")
  for key in ["tab", "tab", "tab", "shift+tab", "shift+tab"] {
    tab.press("p")
    expect tab.texts(css(".pause")) == ["Pause"]
    tab.press(key)
  }

  tab.click(css("h2"))
  tab.press("p")
  tab.press("escape")
  expect not is_paused(tab)
  tab.press("p")
  expect is_paused(tab)
}

type Closing = by_click | by_enter | by_escape

test "Space dives once the Guide has closed, and doesn't open it again" {
  set_time_limit(6m)
  tab = open_world()
  tab.click("Guide")
  expect is_guide_open(tab)
  match each(Closing.by_click, :by_enter, :by_escape) {
    :by_click => tab.click("Back to the nest")
    :by_enter => tab.press_in("Back to the nest", "enter")
    :by_escape => tab.press("escape")
  }

  tab.key_down("space")
  expect tired_soon(tab) > 100
  tab.key_up("space")
  expect not is_guide_open(tab)
}

test "the Guide stays open when a Space from before is let go, and closes for the next" {
  set_time_limit(6m)
  tab = open_world()
  is_hunting = each(false, true)
  if is_hunting { tab.click("Hunt") }
  tab.key_down("space")
  go_on_holding(tab, 1)
  tab.click("Guide")
  go_on_holding(tab, 1)
  tab.key_up("space")
  expect is_guide_open(tab)

  tab.key_down("space")
  go_on_holding(tab, 1)
  tab.key_up("space")
  expect not is_guide_open(tab)
  if is_hunting {
    tab.click("Play")
    wait(2s)
    expect gauge_words(tab) == ["Strength 92", "0 of 6 loads", "3.0 s"]
  }
}

type Hold = space | mouse | finger
type Opening = click | tap | enter

// The presses are brief, since a browser takes a short touch for a tap on what's under it by then.
test "no press that began on the nest closes the Guide, however that was opened" {
  set_time_limit(6m)
  var rng = random.new(1)
  tab = open_world()
  tab.resize(960, 600)
  for hold in Hold.all {
    // The pointer that's holding a dive can't also press Guide.
    for opening in Opening.all.filter(way => hold == :space or way == :enter) {
      for is_over_exit in [false, true] {
        at = if is_over_exit { guide_exit(tab) } else { (20.0, 200.0) }
        if hold == :mouse { tab.point_at(css("canvas"), at.0, at.1) }
        match hold {
          :space => tab.key_down("space")
          :mouse => tab.pointer_down()
          :finger => tab.finger_down(css("canvas"), at.0, at.1)
        }

        match opening {
          :click => tab.click("Guide")
          :tap => tab.tap("Guide")
          :enter => tab.press_in("Guide", "enter")
        }

        for _ in 0..rng.below(3) + 1 {
          if rng.below(3) == 0 { tab.press("tab") }
          if hold == :space { tab.key_repeat("space") }
        }

        match hold {
          :space => tab.key_up("space")
          :mouse => tab.pointer_up()
          :finger => tab.finger_up()
        }

        expect is_guide_open(tab)

        // A new press on that spot does close it.
        guide = tab.bounding_box(css("dialog"))
        tab.finger_down(css("dialog"), at.0 - guide.x, at.1 - guide.y)
        tab.finger_up()
        expect not is_guide_open(tab)
      }
    }
  }
}

// A point of the window where the Guide's button comes up.
fn guide_exit(tab: BrowserTab) -> (F64, F64) {
  tab.click("Guide")
  box = tab.bounding_box("Back to the nest")
  tab.press("escape")
  (box.x + 20.0, box.y + 10.0)
}

test "a Space that goes down on the Guide's words scrolls them for as long as it's held" {
  set_time_limit(6m)
  tab = open_world()
  tab.click("Guide")
  tab.click(css("h2"))
  tab.key_down("space")
  wait(1s)
  top = tab.bounding_box(css("h2")).y
  go_on_holding(tab, 2)
  expect tab.bounding_box(css("h2")).y < top
}
