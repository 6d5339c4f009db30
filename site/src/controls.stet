// What the viewer is doing: where they're sending the hornet, which view they've chosen, how
// closely they're looking, and whether they've paused or asked to revive the bees.
import browser
import shading { Camera2d, Vec2, vec2 }
import extra/gestures { Motion }
import extra/zoomable/zoom { Extent, Zoom }
import ./helm { Helm }
import ./hornet { Steering }
import ./hunting
import ./lens { Lens }
import ./playback { Playback, is_pause_key, is_plain_press }
import ./scene

pub const closest_zoom = 6.0
pub const canvas_id = "nest"

var helm = Helm.for_watching()
pub var lens = Lens.curtain
pub var magnified = Zoom.new()
pub var playback = Playback.new(Window.matches_media("(prefers-reduced-motion: reduce)"))
var is_revival_due = false

pub fn choose_lens(chosen: Lens) { @lens = chosen }

pub fn toggle_pause() {
  claim identical(@helm, old @helm)

  @playback = @playback.toggled()
}

pub fn pause() { @playback = @playback.stopped() }

// The next frame does the reviving. A hunt allows none until its card has been left.
pub fn ask_to_revive() {
  claim @is_revival_due == (old @is_revival_due or hunting.stage is :watching)
  claim identical(@helm, old @helm) and identical(@magnified, old @magnified)
  claim @playback == old @playback

  if hunting.stage is :watching { @is_revival_due = true }
}

// One that was asked for just before a hunt began is dropped.
pub fn take_revival() -> Bool {
  claim result == (old @is_revival_due and hunting.stage is :watching) and not @is_revival_due

  replace(edit @is_revival_due, false) and hunting.stage is :watching
}

// Nothing that the viewer did before a hunt carries over into it, except a pause and the view.
pub fn start_hunt() {
  hunting.start()
  (@helm, @magnified) = (Helm.for_hunt(), Zoom.new())
  focus_nest()
}

pub fn leave_hunt() {
  hunting.leave()
  @helm = Helm.for_watching()
  focus_nest()
}

// What a picture of this shape shows, as far as the viewer has zoomed in.
pub fn camera(width: F64, height: F64) -> Camera2d {
  whole = scene.whole_nest(F32(max(width, 1.0)) / F32(max(height, 1.0)))
  size = whole.size / F32(@magnified.scale)
  middle = whole.top_left + vec2(F32(@magnified.x), F32(@magnified.y)) * whole.size
  Camera2d { top_left: middle - size / 2, size }
}

fn window_camera() -> Camera2d {
  (width, height) = Window.size()
  camera(F64(width), F64(height))
}

pub fn steering(camera: Camera2d) -> Steering? { @helm.steering(camera) }

pub fn pass_time(seconds: F32) { @helm.pass_time(seconds) }

pub fn press(event: PointerEvent) { @helm.press(event, camera(event.width, event.height)) }

// In a paused hunt, a pinch doesn't send the hornet even if one of its fingers is on a button.
pub fn catch_pinch_in_paused_hunt(event: PointerEvent) {
  if hunting.stage is :watching or @playback == :playing { return }
  pointer = browser.event_of(event.handle)?.as<browser.PointerEvent>() else return
  if event.touch and not pointer.is_primary { @helm.add_finger() }
}

pub fn move(event: PointerEvent) {
  pinch = @helm.move(event, camera(event.width, event.height)) else return
  magnify(pinch, event.width, event.height)
}

pub fn lift(event: PointerEvent) { @helm.lift(event) }

pub fn lift_button(event: PointerEvent) { @helm.lift_button(event) }

pub fn lose_pointer(event: PointerEvent) { @helm.lose_pointer(event) }

pub fn leave(event: PointerEvent) { @helm.leave(event) }

pub fn press_key(event: KeyEvent) {
  spec is_plain = not (event.ctrl or event.alt or event.meta or event.repeat)
  claim toggle_pause.calls.size == if is_plain and event.key is "p" | "P" { 1 } else { 0 }
  claim ask_to_revive.calls.size == if is_plain and event.key is "r" | "R" { 1 } else { 0 }

  if is_pause_key(event) {
    event.prevent_default()
    toggle_pause()
  } else if event.key is "r" | "R" and is_plain_press(event) {
    event.prevent_default()
    ask_to_revive()
  } else {
    key_use = @helm.press_key(event, window_camera())
    if key_use != :left_to_browser { event.prevent_default() }
    if key_use == :steered { focus_nest() }
  }
}

// A button that kept the focus would take Space for itself.
pub fn focus_nest() { Window.focus(canvas_id) }

pub fn lift_key(event: KeyEvent) { @helm.lift_key(event) }

pub fn lose_focus() { @helm.lose_focus() }

pub fn turn_wheel(event: PointerEvent) {
  event.prevent_default()
  magnify(gestures.wheel(event, always_zooms: true), event.width, event.height)
}

// Zooms about the place where the hornet has been sent, so that the keys can look closely anywhere.
pub fn zoom_by(scale: F64) {
  claim identical(@helm, old @helm)

  at = @helm.spot(window_camera()) * 1000
  magnify(Motion { x: F64(at.x), y: F64(at.y), scale }, 1000.0, 1000.0)
}

fn magnify(motion: Motion, width: F64, height: F64) {
  claim identical(@helm, old @helm)

  @magnified.follow(motion, Extent.new(width, width), Extent.new(height, height), closest_zoom)
}
