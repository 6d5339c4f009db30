// What the viewer is doing: where they're sending the hornet, and how closely they're looking.
import shading { Camera2d, Vec2, saturate, vec2 }
import extra/gestures { Motion }
import extra/zoomable/zoom { Extent, Zoom }
import ./hornet { Steering }

pub const closest_zoom = 6.0

// A hornet that's left hovering for this long goes back to its own raids.
const idle_seconds: F32 = 15

// `at` runs from (0, 0) to (1, 1) across the window.
data Aim { at: Vec2, is_diving: Bool, idle_for: F32 = 0 }

var aim: Aim? = none
var pointers = gestures.Pointers.new()
pub var magnified = Zoom.new()

// The part of the whole view that the viewer has zoomed in on.
pub fn camera(whole: Camera2d) -> Camera2d {
  size = whole.size / F32(@magnified.scale)
  middle = whole.top_left + vec2(F32(@magnified.x), F32(@magnified.y)) * whole.size
  Camera2d { top_left: middle - size / 2, size }
}

pub fn steering(camera: Camera2d) -> Steering? {
  @aim.map(held => Steering {
    target: camera.top_left + held.at * camera.size,
    is_diving: held.is_diving,
  })
}

pub fn pass_time(seconds: F32) {
  if edit @aim is some(held) and not held.is_diving { held.idle_for += seconds }
  if @aim is some(held) and held.idle_for > idle_seconds { @aim = none }
}

pub fn press(event: PointerEvent) {
  if event.button != 0 { return }
  @pointers.press(event)
  follow(event)
}

pub fn move(event: PointerEvent) {
  if @pointers.move(event) is some(motion) and motion.pointer_count > 1 {
    magnify(motion, event.width, event.height)
  }

  follow(event)
}

pub fn lift(event: PointerEvent) {
  @pointers.lift(event)
  follow(event)
}

pub fn leave(event: PointerEvent) {
  @pointers.cancel(event)
  @aim = none
}

// One pointer steers the hornet. Two are a pinch, which leaves it alone.
fn follow(event: PointerEvent) {
  at = vec2(F32(event.x / max(event.width, 1.0)), F32(event.y / max(event.height, 1.0)))
  @aim = if @pointers.count() > 1 { none } else { Aim { at, is_diving: @pointers.count() == 1 } }
}

// The arrow keys nudge the hornet, and it dives while Space is held.
pub fn press_key(event: KeyEvent) {
  if event.ctrl or event.alt or event.meta { return }
  held = @aim else Aim { at: vec2(0.5, 0.5), is_diving: false }
  nudge = match event.key {
    "ArrowLeft" => vec2(-1, 0)
    "ArrowRight" => vec2(1, 0)
    "ArrowUp" => vec2(0, -1)
    "ArrowDown" => vec2(0, 1)
    " " => Vec2.zero()
    else => return
  }

  event.prevent_default()
  @aim = Aim {
    at: (held.at + nudge * 0.025).map(saturate),
    is_diving: held.is_diving or event.key == " ",
  }
}

pub fn stop_diving() {
  if edit @aim is some(held) { held.is_diving = false }
}

pub fn turn_wheel(event: PointerEvent) {
  event.prevent_default()
  magnify(gestures.wheel(event, always_zooms: true), event.width, event.height)
}

// Zooms about the middle of the window.
pub fn zoom_by(scale: F64) {
  magnify(Motion { x: 500.0, y: 500.0, scale }, 1000.0, 1000.0)
}

fn magnify(motion: Motion, width: F64, height: F64) {
  @magnified.follow(motion, Extent.new(width, width), Extent.new(height, height), closest_zoom)
}
