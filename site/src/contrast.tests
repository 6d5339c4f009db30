// Takes the screenshots whose contrast test/contrast.py measures, and says where their words are.
import test_tabs { BrowserTab, css, wait }
import ./viewing { look, look_away, open_world }

const panel_words = "h1, p:not(:empty), dt, dd, .buttons button"
const top_words = ".key span, .gauge > span, .revive span, .hunt:not(.primary) span"

// For each word, this gives the picture's name, the word's box, whether its ink is light or dark,
// and how green the canvas is behind it.
fn locate(tab: BrowserTab, picture: Str, selector: Str, ink: Str) -> Text {
  var words = ""
  for box in tab.bounding_boxes(css(selector)) {
    behind = tab.color_at(css("canvas"), box.x + box.width / 2.0, box.y + box.height / 2.0)
    words.add("<{picture} {box.x} {box.y} {box.width} {box.height} {ink} {behind.g}>")
  }

  words
}

// Saves tmp/screenshots/contrast-PICTURE.png, and locates its words. Only Hunt is dark on light.
fn shoot(tab: BrowserTab, picture: Str) -> Text {
  look(tab)
  tab.screenshot("contrast-{picture}")
  look_away(tab)
  var words = locate(tab, picture, "{panel_words}, {top_words}", "light")
  if tab.is_visible("Hunt") { words += locate(tab, picture, ".hunt.primary span", "dark") }
  words
}

// Zoomed in this far, the waves pass behind every word.
fn zoom_in(tab: BrowserTab) {
  for _ in 0..3 { tab.click("Zoom in") }
}

fn open_on_waves() -> BrowserTab {
  tab = open_world()
  tab.resize(960, 600)
  zoom_in(tab)
  wait(8s)
  tab
}

// A hunt begins with a quiet nest, so this dives at its middle.
fn raise_waves(tab: BrowserTab) {
  tab.point_at(css("canvas"), 480.0, 300.0)
  wait(100ms)
  zoom_in(tab)
  tab.key_down("space")
  wait(2s)
}

pub fn shoot_watching_and_hunting() -> Text {
  tab = open_on_waves()
  watching = shoot(tab, "watching")
  tab.click("Hunt")
  raise_waves(tab)
  watching + shoot(tab, "hunting")
}

pub fn shoot_each_layout() -> Text {
  tab = open_on_waves()
  var words = shoot(tab, "watching")
  wait(100ms)
  words += shoot(tab, "next-wave")

  tab.click("Pause")
  tab.resize(780, 390)
  tab.hover("Revive")
  words += shoot(tab, "paused-on-its-side")

  tab.resize(320, 568)
  tab.click("Energy")
  wait(500ms)
  words += shoot(tab, "energy-on-a-phone")

  tab.resize(960, 600)
  for button in ["Curtain", "Hunt"] { tab.click(button) }
  tab.press("p")
  raise_waves(tab)
  words += shoot(tab, "hunting")

  wait(9s)
  tab.resize(320, 568)
  expect tab.is_visible(css(".low"))
  words + shoot(tab, "low-on-a-phone")
}
