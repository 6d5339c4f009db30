// Helpers for the tests that look at the page. The GPU is drawn in software, so they use a small
// window and only draw when they look.
import shading { Rgb, Vec2, vec2 }
import test_tabs { BoundingBox, BrowserTab, css, open_blank_tab, wait }
import ./scene

const width = 480
const height = 300
const small_window = vec2(width, height)

pub fn open_world(has_touch_screen: Bool = false, wants_less_motion: Bool = false) -> BrowserTab {
  tab = open_blank_tab()
  if has_touch_screen { tab.add_touch_screen() }
  tab.set_reduced_motion(wants_less_motion)
  tab.add_gpu()
  tab.resize(width, height)
  tab.visit("/")
  tab.set_gpu_drawing(false)
  tab.set_frame_rate(10)
  tab
}

// The pixel that shows a place in the world, with the whole nest shown.
pub fn pixel_of(at: Vec2, window: Vec2 = small_window) -> Vec2 {
  camera = scene.whole_nest(window.x / window.y)
  (at - camera.top_left) / camera.size * window
}

// The place in the world that a pixel of the small window shows, which is where a twin is sent.
pub fn place_of(pixel: Vec2) -> Vec2 {
  camera = scene.whole_nest(small_window.x / small_window.y)
  camera.top_left + pixel / small_window * camera.size
}

pub fn point_at(tab: BrowserTab, at: Vec2) {
  tab.point_at(css("canvas"), pixel_of(at).x, pixel_of(at).y)
}

pub fn tap_pixel(tab: BrowserTab, pixel: Vec2) {
  tab.finger_down(css("canvas"), pixel.x, pixel.y)
  tab.finger_up()
}

// Draws one frame, which stays on the canvas for `color_near` to read.
pub fn look(tab: BrowserTab) {
  tab.set_gpu_drawing(true)
  wait(100ms)
}

pub fn look_away(tab: BrowserTab) { tab.set_gpu_drawing(false) }

// The color at a place in the world, with channels from 0 to 255.
pub fn color_of(tab: BrowserTab, at: Vec2) -> Rgb {
  color = tab.color_at(css("canvas"), pixel_of(at).x, pixel_of(at).y)
  shading.rgb(F32(color.r), F32(color.g), F32(color.b))
}

// The average color round a place. A wider circle gets more samples, so no one bee can sway it.
pub fn color_near(tab: BrowserTab, at: Vec2, radius: F32 = 1.5) -> Rgb {
  count = (radius * radius * 5).to_int_clamped(8, 100)
  var sum = shading.black
  for k in 0..count { sum += color_of(tab, scattered(at, radius, k, count)) }
  sum / F32(count)
}

// The k-th of some points that are spread evenly over a circle.
pub fn scattered(center: Vec2, radius: F32, k: Int, count: Int) -> Vec2 {
  center + shading.direction(F32(k) * 2.4) * (shading.sqrt(F32(k) / F32(count)) * radius)
}

// Whether any of a scattering of pixels round a place has this kind of color.
pub fn shows_near(tab: BrowserTab, at: Vec2, radius: F32, matches: fn(Rgb) -> Bool) -> Bool {
  for k in 0..100 {
    if matches(color_of(tab, scattered(at, radius, k, 100))) { return true }
  }

  false
}

// The hornet's head and bands are a purer orange and yellow than any bee's.
pub fn is_hornet(color: Rgb) -> Bool { color.r > 170 and color.b < 20 }

pub fn has_hornet(tab: BrowserTab, at: Vec2) -> Bool { shows_near(tab, at, 5, is_hornet) }

pub fn is_amber(color: Rgb) -> Bool {
  color.r > 60 and color.r > color.g * 1.15 and color.g > color.b * 1.3
}

pub fn holds(outer: BoundingBox, inner: BoundingBox) -> Bool {
  outer.x <= inner.x
    and inner.x + inner.width <= outer.x + outer.width
    and outer.y <= inner.y
    and inner.y + inner.height <= outer.y + outer.height
}
