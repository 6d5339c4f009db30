// The page as a whole: its GPU, and how it keeps time.
import shading { vec2 }
import test_tabs { open_tab, wait }
import ./reading { figures, loads_home }
import ./viewing { color_near, is_amber, look, open_world, point_at }

with test_tabs

test "a browser with no GPU is told so" {
  tab = open_tab("/")
  expect tab.is_visible("This page needs WebGPU.")
}

test "the world is drawn again after the GPU is lost, and carries on from where it was" {
  set_time_limit(6m)
  tab = open_world()
  point_at(tab, vec2(-60, 50))
  wait(8s)
  loads = loads_home(tab)
  tab.lose_gpu(missing_for: 1s)
  wait(3s)
  look(tab)
  expect is_amber(color_near(tab, vec2(0, 25), radius: 4))
  expect loads > 0 and loads_home(tab) >= loads
}

test "a minute ends with the same figures in a window of any shape" {
  set_time_limit(6m)
  var endings = List<List<Text>>()
  for (width, height) in [(1280, 760), (1920, 480), (400, 1200)] {
    tab = open_world()
    tab.resize(width, height)
    wait(60s)
    endings.push(figures(tab))
    tab.close()
  }

  expect endings[0][4] != "0" and endings[1] == endings[0] and endings[2] == endings[0]
}
