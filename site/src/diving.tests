// What happens to a Space that's held while the buttons and the Guide are used.
import test_tabs { BrowserTab, css, wait }
import ./hunting { gauge }
import ./viewing { open_world }

with test_tabs

// A held Space repeats, as on a real keyboard.
fn go_on_holding(tab: BrowserTab, seconds: Int) {
  for _ in 0..seconds {
    tab.key_repeat("space")
    wait(1s)
  }
}

// Unlike `click` and `tap`, this will press a button that's disabled.
fn press_button(tab: BrowserTab, button: Str, is_tapped: Bool) {
  if is_tapped { tab.finger_down(button, 10.0, 10.0) } else { tab.hover(button) }
  if not is_tapped { tab.pointer_down() }
  tab.key_repeat("space")
  if is_tapped { tab.finger_up() } else { tab.pointer_up() }
}

test "a hunt's dive goes on through a view or zoom button, until Space is let go" {
  set_time_limit(6m)
  tab = open_world()
  tab.resize(960, 600)
  cases: List<(List<Text>, Bool)> = [
    (["Energy"], false),
    (["Energy"], true),
    (["Zoom in"], false),
    (["Zoom out"], false),
    (["Pause", "Beneath", "Play"], false),
  ]

  for (buttons, is_tapped) in cases {
    tab.click("Hunt")
    tab.key_down("space")
    go_on_holding(tab, 2)
    for button in buttons { press_button(tab, button, is_tapped) }
    go_on_holding(tab, 5)
    expect gauge(tab)[0] == "Strength 58"

    tab.key_up("space")
    wait(1s)
    expect gauge(tab)[0] == "Strength 57"
    tab.click("Give up")
  }
}
