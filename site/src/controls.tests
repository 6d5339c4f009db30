import shading { vec2 }
import test_tabs { BrowserTab, css, wait }
import ./viewing { open_world, point_at }

with test_tabs

// The keys first aim at the middle of the window, which shows this place.
const middle = vec2(0, 27)

// In this long, a dive at the middle of a fresh curtain tires some 200 bees, and hovering tires
// none.
fn tired_soon(tab: BrowserTab) -> Int {
  wait(5600ms)
  tab.texts(css("dd"))[2].to_int() else panic("the panel shows a count")
}

test "a dive with Space goes on while the pointer moves" {
  set_time_limit(6m)
  tab = open_world()
  tab.key_down("space")
  point_at(tab, middle)
  expect tired_soon(tab) > 100
}

test "a dive with the pointer goes on when Space is tapped" {
  set_time_limit(6m)
  tab = open_world()
  point_at(tab, middle)
  tab.pointer_down()
  tab.press("space")
  expect tired_soon(tab) > 100
}

test "a dive ends when the pointer and Space are both let go" {
  set_time_limit(6m)
  tab = open_world()
  point_at(tab, middle)
  tab.pointer_down()
  tab.key_down("space")
  tab.pointer_up()
  tab.key_up("space")
  expect tired_soon(tab) == 0
}

test "a dive ends when the canvas loses the focus, and moving the pointer doesn't resume it" {
  set_time_limit(6m)
  tab = open_world()
  point_at(tab, middle + vec2(1, 0))
  tab.pointer_down()
  tab.key_down("space")
  tab.focus("Energy")
  point_at(tab, middle)
  expect tired_soon(tab) == 0
}

test "Space with Ctrl, Alt or Meta doesn't dive" {
  set_time_limit(6m)
  tab = open_world()
  point_at(tab, middle)
  tab.key_down(each("ctrl", "alt", "meta"))
  tab.key_down("space")
  expect tired_soon(tab) == 0
}
