import test_tabs { css, wait }
import ./reading { figures, figures_of, first_figures }
import ./viewing { open_world }
import ./world { World }

with test_tabs

test "the panel's figures and caption follow the hornet's first raid" {
  set_time_limit(6m)
  tab = open_world()
  wait(100ms)
  expect tab.texts(css("dt")) == ["Honey", "Bees", "Tired", "Trades", "Loads home", "Stolen"]
  expect figures(tab) == first_figures
  expect tab.texts(css(".news")) == ["All is quiet. Foragers bring nectar home, and dance."]

  wait(52s)

  // The panel is up to half a second behind, so it has to match the twin at one of these steps.
  var twin = World.new(1), recent = List<List<Text>>()
  for step in 0..53 * world.steps_per_second {
    twin.step(none)
    if step > 51 * world.steps_per_second {
      recent.push(figures_of(twin) + ["{Report.of(twin).news.caption}"])
    }
  }

  expect recent.has(figures(tab) + tab.texts(css(".news")))
  expect twin.loads_stolen > 0
}

test "the Energy view has a key from spent to rested, paused or not, and the others have none" {
  set_time_limit(6m)
  tab = open_world(has_touch_screen: each(false, true))
  tab.resize(320, 568)
  expect not tab.is_visible(css(".key"))
  for other_view in ["Beneath", "Curtain"] {
    tab.tap("Energy")
    expect tab.texts(css(".key span")) == ["Spent", "Rested"] and tab.is_visible(css(".scale"))
    tab.tap(other_view)
    expect not tab.is_visible(css(".key"))
    tab.press("p")
  }
}
