import shading { Vec2, vec2 }
import test_tabs { BoundingBox, BrowserTab, css, wait }
import ./comb
import ./hunt { perch }
import ./scene
import ./viewing { holds, open_world }

// A bee's head and her flicked wings, and the tip of her tail, are within these offsets of her
// place.
const bee_top_left = vec2(-1.7, -1.6)
const bee_size = vec2(3.4, 3.5)

// How many of the curtain's bees are under any part of the page that matches.
fn bees_under(tab: BrowserTab, parts: Str, places: [Vec2]) -> Int {
  window = tab.bounding_box(css("canvas"))
  camera = scene.whole_nest(F32(window.width / window.height))
  scale = F32(window.height) / camera.size.y
  boxes = tab.bounding_boxes(css(parts))
  places.count(place => {
    (at, size) = ((place + bee_top_left - camera.top_left) * scale, bee_size * scale)
    bee = BoundingBox { x: F64(at.x), y: F64(at.y), width: F64(size.x), height: F64(size.y) }
    boxes.any(box => box.overlaps(bee))
  })
}

fn curtain_places() -> List<Vec2> { comb.hang_curtain().points.map(comb.from_point) }

test "at 960 by 600, the news doesn't lie over the foot of the nest" with test_tabs {
  set_time_limit(6m)
  tab = open_world()
  tab.resize(960, 600)
  wait(3s)
  expect bees_under(tab, ".news", curtain_places()) == 0
}

// A minute of the hornet's raids has the longest news, and takes the trades into the thousands.
test "with the whole nest shown, no word or button covers a bee, playing or paused" with test_tabs {
  set_time_limit(6m)
  tab = open_world(has_touch_screen: each(false, true), wants_less_motion: true)
  places = curtain_places()
  wait(100ms)
  tab.click("Energy")
  var news = Set<Text>()
  for _ in 0..14 {
    news.add(tab.texts(css(".news"))[0])
    for (width, height) in [(960, 600), (1280, 760), (390, 780), (1024, 768), (1920, 1080)] {
      tab.resize(width, height)
      expect bees_under(tab, "h1, p, dt, dd, button, .key", places) == 0
    }

    tab.resize(480, 300)
    tab.press("p")
    if tab.is_visible("Pause") { wait(8500ms) }
  }

  expect news.size >= 4
}

test "the Energy view has a key from spent to rested, paused or not, and the others have none"
    with test_tabs {
  set_time_limit(6m)
  tab = open_world(has_touch_screen: each(false, true))
  tab.resize(320, 568)
  expect not tab.is_visible(css(".key"))
  for other_view in ["Beneath", "Curtain"] {
    tab.tap("Energy")
    expect tab.texts(css(".key span")) == ["Spent", "Rested"] and tab.is_visible(css(".scale"))
    key = tab.bounding_box(css(".key"))
    expect holds(tab.bounding_box(css("canvas")), key)
    expect not tab.bounding_boxes(css("button, footer")).any(box => box.overlaps(key))

    tab.tap(other_view)
    expect not tab.is_visible(css(".key"))
    tab.press("p")
  }
}

// The hunt is playing and then paused, first at full strength and then with the gauge's warning.
fn through_a_hunt(tab: BrowserTab, check: fn()) {
  tab.click("Energy")
  tab.click("Hunt")
  tab.key_down("space")
  for time in [100ms, 13s] {
    tab.resize(480, 300)
    wait(time)
    for _ in 0..2 {
      check()
      tab.press("p")
    }
  }

  expect tab.is_visible(css(".low"))
}

test "in a hunt too, no word, button or gauge covers a bee" with test_tabs {
  set_time_limit(6m)
  tab = open_world(has_touch_screen: each(false, true))
  places = curtain_places()
  through_a_hunt(tab, () => {
    for (width, height) in [(960, 600), (1280, 760), (390, 780), (1024, 768), (1920, 1080)] {
      tab.resize(width, height)
      expect bees_under(tab, "h1, p, dt, dd, button, .key, .gauge", places) == 0
    }
  })
}

test "on any screen, a hunt's gauge and buttons fit, stay apart, and leave the perch in view"
    with test_tabs {
  set_time_limit(6m)
  tab = open_world(has_touch_screen: true)
  places = curtain_places()
  through_a_hunt(tab, () => {
    for (width, height) in [
      (320, 568), (360, 640), (568, 320), (600, 500), (690, 360), (780, 390),
    ] {
      tab.resize(width, height)
      window = tab.bounding_box(css("canvas"))
      parts = tab.bounding_boxes(css(".gauge, .key, .goal, button"))
      for k, part in parts {
        expect holds(window, part)
        inside = BoundingBox { ..part, x: part.x + 1.0, width: part.width - 2.0 }
        expect not parts[..k].any(other => other.overlaps(inside))
      }

      expect not tab.overflows_horizontally(css(".gauge, .hunt"))
      expect bees_under(tab, ".gauge, .hunt", places) == 0
      expect bees_under(tab, ".panel, .story, .buttons", [perch]) == 0
    }
  })
}

test "on any screen, Revive and its neighbors fit and stay apart, and those in a row are level"
    with test_tabs {
  set_time_limit(6m)
  tab = open_world(has_touch_screen: each(false, true))
  places = curtain_places()
  tab.click("Energy")
  for (width, height) in [
    (320, 568), (360, 640), (480, 320), (560, 320), (561, 320), (568, 320), (600, 500), (690, 360),
    (780, 390), (932, 430), (960, 600),
  ] {
    tab.resize(width, height)
    window = tab.bounding_box(css("canvas"))
    parts = tab.bounding_boxes(css(".revive, .hunt, .zoom button, .key"))
    expect parts.size == 6
    for k, part in parts {
      expect holds(window, part) and not parts[..k].any(other => other.overlaps(part))
    }

    (revive, hunt) = (tab.bounding_box("Revive"), tab.bounding_box("Hunt"))
    expect revive.y == hunt.y and 0.0 < hunt.x - (revive.x + revive.width) < 8.0
    expect width <= 560 or parts.all(part => part.y == hunt.y)
    expect not tab.overflows_horizontally(css(".revive"))
    expect bees_under(tab, ".revive, .hunt", places) == 0
  }
}
