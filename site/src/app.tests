// The page as a whole: its GPU, and how it keeps time.
import shading { vec2 }
import test_tabs { open_tab, wait }
import ./reading { figures, gauge_words, loads_home }
import ./viewing { color_near, is_amber, look, open_world, point_at }

with test_tabs

test "a browser with no GPU is told so" {
  tab = open_tab("/")
  expect tab.is_visible("This page needs WebGPU.")
}

test "the world is drawn again after the GPU is lost, and carries on from where it was" {
  set_time_limit(6m)
  tab = open_world()
  point_at(tab, vec2(-60, 50))
  wait(8s)
  loads = loads_home(tab)
  tab.lose_gpu(missing_for: 1s)
  wait(3s)
  look(tab)
  expect is_amber(color_near(tab, vec2(0, 25), radius: 4))
  expect loads > 0 and loads_home(tab) >= loads
}

test "a minute ends with the same figures in a window of any shape" {
  set_time_limit(6m)
  for (width, height) in [(1280, 760), (1920, 480), (400, 1200)] {
    tab = open_world()
    tab.resize(width, height)
    wait(60s)
    expect figures(tab) == ["97%", "8,006", "472", "3,410", "167", "3"]
    tab.close()
  }
}

test "a hidden tab's time isn't made up" {
  set_time_limit(6m)
  tab = open_world()
  tab.click("Hunt")
  wait(5s)
  tab.hide()
  wait(60s)
  tab.show()
  wait(5s)
  expect gauge_words(tab)[0] == "Strength 90"
}
