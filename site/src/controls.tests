import test_tabs { becomes_true, css, wait }
import ./playing { middle }
import ./reading { tired_soon }
import ./viewing { open_world, pixel_of, point_at }

with test_tabs

test "a tap sends the hornet there to hover" {
  set_time_limit(6m)
  tab = open_world()
  tab.finger_down(css("canvas"), pixel_of(middle).x, pixel_of(middle).y)
  wait(100ms)
  tab.finger_up()
  expect tired_soon(tab) == 0
  expect tab.has_text(css(".news"), "flip at the hornet")
}

test "the hornet backs off when the pointer leaves the canvas" {
  set_time_limit(6m)
  tab = open_world()
  point_at(tab, middle)
  wait(2s)
  expect tab.has_text(css(".news"), "flip at the hornet")
  tab.hover("Guide")
  expect becomes_true(3s, () => tab.has_text(css(".news"), "has backed off"))
}
