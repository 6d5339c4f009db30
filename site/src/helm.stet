// How the viewer's pointer and keys steer the hornet.
import shading { Camera2d, Vec2, saturate, vec2 }
import extra/gestures { Motion, Pointers }
import ./hornet { Steering }

// A hornet that's left hovering for this long goes back to its own raids.
const idle_seconds: F32 = 15

// An arrow key moves the aim across this much of the window.
const nudge: F32 = 0.025

// One pointer that's down holds the hornet in a dive. A second makes a pinch, which lasts until the
// last of them is up.
type Grip = loose | holding | pinching

// `aim` runs from (0, 0) to (1, 1) across the window, and is none while nobody is steering. The
// pointer and Space are kept apart, so that neither can end a dive that the other is holding.
// `is_aim_new` says that the viewer has moved the aim since a hunt last heard of it.
pub type Helm {
  aim: Vec2? = none,
  is_aim_new: Bool = false,
  pointers: Pointers = Pointers.new(),
  grip: Grip = :loose,
  is_space_held: Bool = false,
  idle_for: F32 = 0,
}
  // The hornet is never left to itself while the viewer is holding it in a dive.
  claim if @grip == :holding or @is_space_held { @aim is not none }

pub fn Helm.new() -> Helm {
  claim result.aim is none and result.grip == :loose and not result.is_space_held

  Helm {}
}

fn Helm.is_diving(self) -> Bool { @grip == :holding or @is_space_held }

pub fn Helm.aim_or_middle(self) -> Vec2 { @aim else vec2(0.5, 0.5) }

pub fn Helm.steering(self, camera: Camera2d) -> Steering? {
  claim (result is none) == (@aim is none)
  claim if result is some(asked) { asked.is_diving == (@grip == :holding or @is_space_held) }

  Steering { target: camera.top_left + (try @aim) * camera.size, is_diving: @is_diving() }
}

// In a hunt, the hornet keeps to the place in the world where it was last sent, however long it's
// left and wherever the view goes.
pub fn Helm.hunt_steering(edit self, camera: Camera2d, last_sent: Vec2) -> Steering {
  claim result.is_diving == (@grip == :holding or @is_space_held)
  claim if not old @is_aim_new or @aim is none { identical(result.target, last_sent) }
  claim identical(self, Helm { ..old self, is_aim_new: false })

  asked = if replace(edit @is_aim_new, false) { @steering(camera) } else { none }
  Steering { target: asked?.target else last_sent, is_diving: @is_diving() }
}

// Puts the aim where a hunt's hornet was last sent, so that the keys and the zoom go on from there.
pub fn Helm.recall(edit self, camera: Camera2d, last_sent: Vec2) {
  claim @grip == old @grip and @is_space_held == old @is_space_held

  if @is_aim_new and @aim is not none { return }
  @aim = ((last_sent - camera.top_left) / camera.size).map(saturate)
  @is_aim_new = false
}

pub fn Helm.pass_time(edit self, seconds: F32) {
  claim @grip == old @grip and @is_space_held == old @is_space_held
  claim if @grip == :holding or @is_space_held { identical(self, old self) }

  if @is_diving() { return }
  @idle_for += seconds
  if @idle_for > idle_seconds { @aim = none }
}

pub fn Helm.press(edit self, event: PointerEvent) {
  claim if event.button != 0 { identical(self, old self) }
  claim @is_space_held == old @is_space_held

  if event.button != 0 { return }
  @pointers.press(event)
  if @pointers.count() > 1 {
    @grip = :pinching
    @let_go()
  } else {
    @aim_at(event)
    @grip = :holding
  }
}

// Returns the motion of a pinch, if this move is part of one.
pub fn Helm.move(edit self, event: PointerEvent) -> Motion? {
  claim @grip == old @grip and @is_space_held == old @is_space_held

  moved = @pointers.move(event)
  if @grip != :pinching { @aim_at(event) }
  if moved is some(motion) and motion.pointer_count > 1 { motion } else { none }
}

pub fn Helm.lift(edit self, event: PointerEvent) {
  claim if @grip == :holding { old @grip == :holding }
  claim @is_space_held == old @is_space_held

  @pointers.lift(event)
  if @grip != :pinching { @aim_at(event) }
  if @pointers.count() == 0 { @grip = :loose }
}

// While another button of the mouse is down, this is all that the page hears of one coming up.
pub fn Helm.lift_button(edit self, event: PointerEvent) {
  claim if event.button == 0 { @grip != :holding } else { identical(self, old self) }
  claim identical(@aim, old @aim) and @is_space_held == old @is_space_held

  if event.button == 0 { @lose_pointer(event) }
}

// The page won't hear this pointer lifted, as when a menu has opened over it.
pub fn Helm.lose_pointer(edit self, event: PointerEvent) {
  claim @grip != :holding
  claim identical(@aim, old @aim) and @is_space_held == old @is_space_held

  @pointers.cancel(event)
  if @grip == :holding or @pointers.count() == 0 { @grip = :loose }
}

// A finger or a pen leaves whenever it's lifted, so the hornet stays where one of those sent it.
pub fn Helm.leave(edit self, event: PointerEvent) {
  claim @grip != :holding and @is_space_held == old @is_space_held
  claim if event.touch or event.pen { identical(@aim, old @aim) }
  claim if not (event.touch or event.pen or @is_space_held) { @aim is none }

  @lose_pointer(event)
  if not (event.touch or event.pen) { @let_go() }
}

fn Helm.aim_at(edit self, event: PointerEvent) {
  @aim = vec2(F32(event.x / max(event.width, 1.0)), F32(event.y / max(event.height, 1.0)))
  @is_aim_new = true
  @idle_for = 0
}

// Leaves the hornet to itself, unless it's being held in a dive.
fn Helm.let_go(edit self) {
  if not @is_diving() { @aim = none }
}

// The arrow keys nudge the hornet, and it dives while Space is held. Returns whether the key was
// one of those. With Ctrl, Alt or Meta, a key is the browser's.
pub fn Helm.press_key(edit self, event: KeyEvent) -> Bool {
  claim if event.ctrl or event.alt or event.meta { not result } else if event.key == " " { result }
  claim if result { @aim is not none } else { identical(self, old self) }
  claim @is_space_held == (old @is_space_held or (result and event.key == " "))
  claim @grip == old @grip

  if event.ctrl or event.alt or event.meta { return false }
  heading = match event.key {
    "ArrowLeft" => vec2(-1, 0)
    "ArrowRight" => vec2(1, 0)
    "ArrowUp" => vec2(0, -1)
    "ArrowDown" => vec2(0, 1)
    " " => Vec2.zero()
    else => return false
  }

  @aim = (@aim_or_middle() + heading * nudge).map(saturate)
  @is_aim_new = @is_aim_new or event.key != " "
  @is_space_held = @is_space_held or event.key == " "
  @idle_for = 0
  true
}

pub fn Helm.lift_key(edit self, event: KeyEvent) {
  claim identical(self, Helm { ..old self, is_space_held: old @is_space_held and event.key != " " })

  if event.key == " " { @is_space_held = false }
}

// The page may never hear the release of what was held when it lost the focus.
pub fn Helm.lose_focus(edit self) {
  claim @grip == :loose and not @is_space_held

  (@pointers, @grip, @is_space_held) = (Pointers.new(), :loose, false)
}
