// How the pointer, a finger and the keys send the hornet while the viewer is watching.
import test_tabs { becomes_true, css, wait }
import ./playing { middle }
import ./reading { tired_soon }
import ./viewing { has_hornet, look, look_away, open_world, pixel_of, point_at }

with test_tabs

test "a tap sends the hornet there to hover" {
  set_time_limit(6m)
  tab = open_world()
  tab.finger_down(css("canvas"), pixel_of(middle).x, pixel_of(middle).y)
  wait(100ms)
  tab.finger_up()
  expect tired_soon(tab) == 0
  expect tab.has_text(css(".news"), "flip at the hornet")
}

test "the hornet backs off when the pointer leaves the canvas" {
  set_time_limit(6m)
  tab = open_world()
  point_at(tab, middle)
  wait(2s)
  expect tab.has_text(css(".news"), "flip at the hornet")
  tab.hover("Guide")
  expect becomes_true(3s, () => tab.has_text(css(".news"), "has backed off"))
}

test "the hornet goes where the pointer is" {
  set_time_limit(6m)
  tab = open_world()
  (left, right) = (vec2(-50, 50), vec2(50, 50))
  point_at(tab, right)
  wait(2s)
  look(tab)
  expect has_hornet(tab, right) and not has_hornet(tab, left)

  look_away(tab)
  point_at(tab, left)
  wait(2s)
  look(tab)
  expect has_hornet(tab, left) and not has_hornet(tab, right)
}

test "the arrow keys steer the hornet, which goes back to its raids if it's left for long" {
  set_time_limit(6m)
  tab = open_world()
  for _ in 0..15 { tab.press("left") }
  for _ in 0..11 { tab.press("down") }
  wait(3s)
  look(tab)
  expect has_hornet(tab, vec2(-49, 49.5))

  look_away(tab)
  wait(15s)
  look(tab)
  expect not has_hornet(tab, vec2(-49, 49.5)) and has_hornet(tab, vec2(53, 46))
}
