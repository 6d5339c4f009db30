// How the page's words, buttons and dialogs fit windows of many sizes.
import shading { Vec2, vec2 }
import test_tabs { BoundingBox, BrowserTab, css, wait }
import ./comb
import ./hunt { perch }
import ./playing { dive_until_lost }
import ./reading { flash_warning }
import ./scene
import ./viewing { holds, open_world }

with test_tabs

// A bee's head and her flicked wings, and the tip of her tail, are within these offsets of her
// place.
const bee_top_left = vec2(-1.7, -1.6)
const bee_size = vec2(3.4, 3.5)

// How many of the curtain's bees are under any part of the page that matches.
fn bees_under(tab: BrowserTab, parts: Str, places: [Vec2]) -> Int {
  window = tab.bounding_box(css("canvas"))
  camera = scene.whole_nest(F32(window.width / window.height))
  scale = F32(window.height) / camera.size.y
  boxes = tab.bounding_boxes(css(parts))
  places.count(place => {
    (at, size) = ((place + bee_top_left - camera.top_left) * scale, bee_size * scale)
    bee = BoundingBox { x: F64(at.x), y: F64(at.y), width: F64(size.x), height: F64(size.y) }
    boxes.any(box => box.overlaps(bee))
  })
}

fn curtain_places() -> List<Vec2> { comb.hang_curtain().points.map(comb.from_point) }

// A minute of the hornet's raids has the longest news, and takes the trades into the thousands.
test "with the whole nest shown, no word or button covers a bee, playing or paused" {
  set_time_limit(6m)
  tab = open_world(has_touch_screen: each(false, true), wants_less_motion: true)
  places = curtain_places()
  wait(100ms)
  tab.click("Energy")
  var news = Set<Text>()
  for _ in 0..14 {
    news.add(tab.texts(css(".news"))[0])
    for (width, height) in [(960, 600), (1280, 760), (390, 780), (1024, 768), (1920, 1080)] {
      tab.resize(width, height)
      expect bees_under(tab, "h1, p, dt, dd, button, .key", places) == 0
    }

    tab.resize(480, 300)
    tab.press("p")
    if tab.is_visible("Pause") { wait(8500ms) }
  }

  expect news.size >= 4
}

test "the panel fits a phone, and leaves the nest clear" {
  set_time_limit(6m)
  tab = open_world()
  tab.resize(360, 740)
  wait(600ms)
  for part in [".story", ".figures", ".buttons"] {
    box = tab.bounding_box(css(part))
    expect box.x >= 0.0
      and box.x + box.width <= 360.0
      and box.y > 485.0
      and box.y + box.height <= 740.0
  }
}

test "on any screen, all of the panel shows, its figures stay apart, and the guide opens at its top" {
  set_time_limit(6m)
  tab = open_world(has_touch_screen: true)

  // By then the trades are in the thousands.
  wait(60s)
  for (width, height) in [(320, 568), (360, 640), (412, 915), (568, 320), (740, 340), (1024, 768)] {
    tab.resize(width, height)
    window = tab.bounding_box(css("canvas"))
    expect tab.bounding_boxes(css("button, .news, dt, dd")).all(box => holds(window, box))

    amounts = tab.bounding_boxes(css("dd"))
    for k in 1..amounts.size {
      widened = BoundingBox { ..amounts[k - 1], width: amounts[k - 1].width + 6.0 }
      expect not widened.overlaps(amounts[k])
    }

    tab.tap("Guide")
    guide = tab.bounding_box(css("dialog"))
    expect holds(window, guide) and holds(guide, tab.bounding_box(css("h2")))
    expect holds(guide, tab.bounding_box("Back to the nest"))
    tab.tap("Back to the nest")
  }
}

test "on any screen, the line about flashing and the buttons are inside the window" {
  set_time_limit(6m)
  tab = open_world(has_touch_screen: each(false, true), wants_less_motion: true)
  wait(100ms)
  for (width, height) in [(320, 568), (780, 390), (568, 320), (390, 780), (1280, 760)] {
    tab.resize(width, height)
    window = tab.bounding_box(css("canvas"))
    expect tab.is_visible(flash_warning)
    expect [css(".notice"), "Play", "Guide"].all(part => holds(window, tab.bounding_box(part)))
  }
}

test "on the narrowest phone, the Energy key is clear of the buttons and the panel, paused or not" {
  set_time_limit(6m)
  tab = open_world(has_touch_screen: each(false, true))
  tab.resize(320, 568)
  tab.tap("Energy")
  for _ in 0..2 {
    key = tab.bounding_box(css(".key"))
    expect holds(tab.bounding_box(css("canvas")), key) and tab.is_visible(css(".scale"))
    expect not tab.bounding_boxes(css("button, footer")).any(box => box.overlaps(key))
    tab.press("p")
  }
}

test "on any screen, Revive and its neighbors fit and stay apart, and those in a row are level" {
  set_time_limit(6m)
  tab = open_world(has_touch_screen: each(false, true))
  places = curtain_places()
  tab.click("Energy")
  for (width, height) in [
    (320, 568), (360, 640), (480, 320), (560, 320), (561, 320), (568, 320), (600, 500), (690, 360),
    (780, 390), (932, 430), (960, 600),
  ] {
    tab.resize(width, height)
    window = tab.bounding_box(css("canvas"))
    parts = tab.bounding_boxes(css(".revive, .hunt, .zoom button, .key"))
    expect parts.size == 6
    for k, part in parts {
      expect holds(window, part) and not parts[..k].any(other => other.overlaps(part))
    }

    (revive, hunt) = (tab.bounding_box("Revive"), tab.bounding_box("Hunt"))
    expect revive.y == hunt.y and 0.0 < hunt.x - (revive.x + revive.width) < 8.0
    expect width <= 560 or parts.all(part => part.y == hunt.y)
    expect not tab.overflows_horizontally(css(".revive"))
    expect bees_under(tab, ".revive, .hunt", places) == 0
  }
}

// The hunt is playing and then paused, first at full strength and then with the gauge's warning.
fn through_a_hunt(tab: BrowserTab, check: fn()) {
  tab.click("Energy")
  tab.click("Hunt")
  tab.key_down("space")
  for time in [100ms, 13s] {
    tab.resize(480, 300)
    wait(time)
    for _ in 0..2 {
      check()
      tab.press("p")
    }
  }

  expect tab.is_visible(css(".low"))
}

test "in a hunt too, no word, button or gauge covers a bee" {
  set_time_limit(6m)
  tab = open_world(has_touch_screen: each(false, true))
  places = curtain_places()
  through_a_hunt(tab, () => {
    for (width, height) in [(960, 600), (1280, 760), (390, 780), (1024, 768), (1920, 1080)] {
      tab.resize(width, height)
      expect bees_under(tab, "h1, p, dt, dd, button, .key, .gauge", places) == 0
    }
  })
}

test "on any screen, a hunt's gauge and buttons fit, stay apart, and leave the perch in view" {
  set_time_limit(6m)
  tab = open_world(has_touch_screen: true)
  places = curtain_places()
  through_a_hunt(tab, () => {
    for (width, height) in [
      (320, 568), (360, 640), (568, 320), (600, 500), (690, 360), (780, 390),
    ] {
      tab.resize(width, height)
      window = tab.bounding_box(css("canvas"))
      parts = tab.bounding_boxes(css(".gauge, .key, .goal, button"))
      for k, part in parts {
        expect holds(window, part)
        inside = BoundingBox { ..part, x: part.x + 1.0, width: part.width - 2.0 }
        expect not parts[..k].any(other => other.overlaps(inside))
      }

      expect not tab.overflows_horizontally(css(".gauge, .hunt"))
      expect bees_under(tab, ".gauge, .hunt", places) == 0
      expect bees_under(tab, ".panel, .story, .buttons", [perch]) == 0
    }
  })
}

test "on the narrowest phone, a hunt that waits for Play shows its gauge and its buttons" {
  set_time_limit(6m)
  tab = open_world(wants_less_motion: true)
  tab.resize(320, 568)
  tab.click("Hunt")
  wait(100ms)
  window = tab.bounding_box(css("canvas"))
  for part in [css(".gauge"), "Play", "Give up", "Guide"] {
    expect holds(window, tab.bounding_box(part))
  }
}

test "all of the longest card is inside the window, on a phone that's upright or on its side" {
  set_time_limit(6m)
  tab = open_world(has_touch_screen: true, wants_less_motion: true)
  tab.store(:local, "best-hunt", `{"tenths":1234}`)
  tab.resize(320, 568)
  tab.tap("Hunt")
  tab.tap("Play")
  dive_until_lost(tab)
  expect tab.is_visible("Best win: 123.4 s")
  for (width, height) in [(320, 568), (568, 320)] {
    tab.resize(width, height)
    whole = tab.bounding_box(css(".result"))
    expect holds(tab.bounding_box(css("canvas")), whole)
    expect tab.bounding_boxes(css(".result :is(h2, p, dt, dd, button)"))
      .all(box => holds(whole, box))
  }
}

test "a hunt's title, button and news give way at just the sizes that are too small for them" {
  set_time_limit(6m)
  tab = open_world()
  tab.click("Hunt")
  wait(100ms)
  for (width, height, has_title) in [
    (761, 700, true), (761, 451, true), (760, 700, false), (761, 450, false),
  ] {
    tab.resize(width, height)
    expect tab.is_visible(css("h1")) == has_title
  }

  for (width, top) in [(560, 4.0), (561, 24.0)] {
    tab.resize(width, 700)
    expect tab.bounding_box("Give up").y == top
  }

  tab.resize(600, 650)
  expect tab.is_visible(css(".news"))
  tab.press("p")
  expect not tab.is_visible(css(".news"))
  tab.resize(600, 651)
  expect tab.is_visible(css(".news"))
}
