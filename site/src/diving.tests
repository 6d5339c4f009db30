// What happens to a Space that's held while the buttons and the Guide are used.
import random
import test_tabs { BrowserTab, css, wait }
import ./playing { go_on_holding }
import ./reading { gauge_words, is_guide_open, tired_soon }
import ./viewing { open_world }

with test_tabs

// Unlike `click` and `tap`, this will press a button that's disabled.
fn press_button(tab: BrowserTab, button: Str, is_tapped: Bool) {
  if is_tapped { tab.finger_down(button, 14.0, 3.0) } else { tab.point_at(button, 14.0, 3.0) }
  if not is_tapped { tab.pointer_down() }
  tab.key_repeat("space")
  if is_tapped { tab.finger_up() } else { tab.pointer_up() }
}

test "a hunt's dive goes on through a view or zoom button, until Space is let go" {
  set_time_limit(6m)
  tab = open_world()
  tab.resize(960, 600)
  cases: List<(List<Text>, Bool)> = [
    (["Energy"], false),
    (["Energy"], true),
    (["Zoom in"], false),
    (["Zoom out"], false),
    (["Pause", "Beneath", "Play"], false),
  ]

  for (buttons, is_tapped) in cases {
    tab.click("Hunt")
    tab.key_down("space")
    go_on_holding(tab, 2)
    for button in buttons { press_button(tab, button, is_tapped) }
    go_on_holding(tab, 5)
    expect gauge_words(tab)[0] == "Strength 58"

    tab.key_up("space")
    wait(1s)
    expect gauge_words(tab)[0] == "Strength 57"
    tab.click("Give up")
  }
}

// Each button that's to leave a dive alone, and the strip round the panel's, where a press may
// miss.
fn harmless_targets(tab: BrowserTab) -> List<Text> {
  var buttons: List<Text> = [
    "Curtain", "Energy", "Beneath", "Zoom in", "Zoom out", "Show all", css(".pause"),
  ]

  if tab.is_visible("Revive") { buttons.push("Revive") }

  // The other two are Guide and Hunt.
  expect tab.count(css("button")) == buttons.size + 2
  buttons + [css(".buttons")]
}

// Presses them all, in a drawn order, and calls `check` with the world playing after each.
fn press_everything(tab: BrowserTab, seed: Int, check: fn()) {
  var rng = random.new(seed)
  for is_tapped in [false, true] {
    var targets = harmless_targets(tab)
    rng.shuffle(edit targets)
    for target in targets {
      if rng.below(2) == 0 { tab.press("p") }
      press_button(tab, target, is_tapped)
      if tab.is_visible("Play") { tab.press("p") }
      check()
    }
  }
}

test "no button but Guide and Hunt ends a dive, clicked or tapped, paused or not, in a hunt or not" {
  set_time_limit(6m)
  tab = open_world()
  tab.resize(960, 600)
  is_hunting = each(false, true)
  if is_hunting { tab.click("Hunt") }
  tab.key_down("space")
  var strength = 100
  press_everything(tab, if is_hunting { 1 } else { 2 }, () => if is_hunting {
    wait(500ms)
    strength -= 3
    expect gauge_words(tab)[0] == "Strength {strength}"
  })

  if not is_hunting { expect tired_soon(tab) > 100 }
}

type Ending = leave_window | open_guide | give_up

test "leaving the window, opening the Guide and leaving a hunt still end a dive" {
  set_time_limit(6m)
  tab = open_world()
  for ending in Ending.all {
    tab.click("Hunt")
    tab.key_down("space")
    go_on_holding(tab, 1)
    match ending {
      :leave_window => tab.fire_event(css("canvas"), "blur")
      :open_guide => for button in ["Guide", "Back to the nest", "Play"] { tab.click(button) }
      :give_up => for button in ["Give up", "Hunt"] { tab.click(button) }
    }

    go_on_holding(tab, 2)
    expect gauge_words(tab)[0] == if ending == :give_up { "Strength 98" } else { "Strength 92" }
    tab.key_up("space")
    tab.click("Give up")
  }
}

test "the Guide stays open when a Space from before is let go, and closes for the next" {
  set_time_limit(6m)
  tab = open_world()
  is_hunting = each(false, true)
  if is_hunting { tab.click("Hunt") }
  tab.key_down("space")
  go_on_holding(tab, 1)
  tab.click("Guide")
  go_on_holding(tab, 1)
  tab.key_up("space")
  expect is_guide_open(tab)

  tab.key_down("space")
  go_on_holding(tab, 1)
  tab.key_up("space")
  expect not is_guide_open(tab)
  if is_hunting {
    tab.click("Play")
    wait(2s)
    expect gauge_words(tab) == ["Strength 92", "0 of 6 loads", "3.0 s"]
  }
}

type Hold = space | mouse | finger
type Opening = click | tap | enter

// The presses are brief, since a browser takes a short touch for a tap on what's under it by then.
test "no press that began on the nest closes the Guide, however that was opened" {
  set_time_limit(6m)
  var rng = random.new(1)
  tab = open_world()
  tab.resize(960, 600)
  for hold in Hold.all {
    // The pointer that's holding a dive can't also press Guide.
    for opening in Opening.all.filter(way => hold == :space or way == :enter) {
      for is_over_exit in [false, true] {
        at = if is_over_exit { guide_exit(tab) } else { (20.0, 200.0) }
        if hold == :mouse { tab.point_at(css("canvas"), at.0, at.1) }
        match hold {
          :space => tab.key_down("space")
          :mouse => tab.pointer_down()
          :finger => tab.finger_down(css("canvas"), at.0, at.1)
        }

        match opening {
          :click => tab.click("Guide")
          :tap => tab.tap("Guide")
          :enter => tab.press_in("Guide", "enter")
        }

        for _ in 0..rng.below(3) + 1 {
          if rng.below(3) == 0 { tab.press("tab") }
          if hold == :space { tab.key_repeat("space") }
        }

        match hold {
          :space => tab.key_up("space")
          :mouse => tab.pointer_up()
          :finger => tab.finger_up()
        }

        expect is_guide_open(tab)

        // A new press on that spot does close it.
        guide = tab.bounding_box(css("dialog"))
        tab.finger_down(css("dialog"), at.0 - guide.x, at.1 - guide.y)
        tab.finger_up()
        expect not is_guide_open(tab)
      }
    }
  }
}

// A point of the window where the Guide's button comes up.
fn guide_exit(tab: BrowserTab) -> (F64, F64) {
  tab.click("Guide")
  box = tab.bounding_box("Back to the nest")
  tab.press("escape")
  (box.x + 20.0, box.y + 10.0)
}
