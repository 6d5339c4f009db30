import shading { vec2 }
import test_tabs { css, wait }
import ./playing { perform, rehearse }
import ./tally { Events }
import ./viewing { holds, open_world, pixel_of }

fn marks_after(edit tally: Tally, edit marks: List<Mark>, steps: Int, events: Events) -> List<Int> {
  for _ in 0..steps {
    before = copy tally
    tally.count(events)
    follow(edit marks, before, tally)
  }

  marks.map(mark => if mark.is_gain { mark.points } else { -mark.points })
}

test "each knock and load has a mark of what it cost or gave, for a second and a quarter" {
  var tally = Tally.new(), marks = List<Mark>()
  expect marks_after(edit tally, edit marks, 10 * 60, Events {}) == []
  expect marks_after(edit tally, edit marks, 1, Events { has_stolen: true }) == [10]
  expect marks_after(edit tally, edit marks, 74, Events { is_diving: true }) == [10]
  expect marks_after(edit tally, edit marks, 30 * 60, Events {}) == []

  both = Events { is_knocked: true, has_stolen: true }
  expect marks_after(edit tally, edit marks, 1, both) == [-2, 25]
  expect marks_after(edit tally, edit marks, 1, Events { is_knocked: true }) == [-2, 25, -2]
  expect marks_after(edit tally, edit marks, 74, Events {}) == [-2]
}

test "the first knock and the first load show beside the hornet, and stay through a pause"
    with test_tabs {
  set_time_limit(6m)
  is_load = each(false, true)
  (moves, _, twin) =
    rehearse(world => (if is_load { world.loads_stolen } else { world.knocks }) > 0)
  tab = open_world()
  tab.click("Hunt")
  perform(tab, moves, _ => {})
  tab.press("p")
  wait(5s)

  (mark, text) = if is_load { (css(".gain"), "+25") } else { (css(".cost"), "−2") }
  expect tab.texts(mark) == [text]
  box = tab.bounding_box(mark)
  middle = vec2(F32(box.x + box.width / 2.0), F32(box.y + box.height / 2.0))
  expect 15 < (middle - pixel_of(twin.hornet.at)).length() < 50

  // Now the hornet is outside the window.
  for _ in 0..5 { tab.scroll_by(css("canvas"), 0.0, -200.0) }
  wait(100ms)
  expect holds(tab.bounding_box(css("canvas")), tab.bounding_box(mark))

  tab.click("Give up")
  expect not tab.is_visible(mark)
}
