// How the viewer's pointer and keys steer the hornet.
import shading { Camera2d, Vec2, saturate, vec2 }
import extra/gestures { Motion, Pointers }
import ./hornet { Steering }
import ./hunt { perch }

// A hornet that's left hovering for this long goes back to its own raids.
const idle_seconds: F32 = 15

// An arrow key moves the aim across this much of the window.
const nudge: F32 = 0.025

// One pointer that's down holds the hornet in a dive. A second makes a pinch, which lasts until the
// last of them is up.
type Grip = loose | holding | pinching

// `aim` runs from (0, 0) to (1, 1) across the window, and is none while nobody is steering. The
// pointer and Space are kept apart, so that neither can end a dive that the other is holding.
//
// A hunt goes by places in the world instead, which no change of view can move. `sent_to` is where
// its hornet was last sent. Until the hunt's next step, `mouse_at` is dropped if the mouse leaves,
// and `finger_at` if that finger turns out to be the first of a pinch.
pub type Helm {
  aim: Vec2? = none,
  sent_to: Vec2 = perch,
  mouse_at: Vec2? = none,
  finger_at: Vec2? = none,
  pointers: Pointers = Pointers.new(),
  grip: Grip = :loose,
  is_space_held: Bool = false,
  idle_for: F32 = 0,
}
  // The hornet is never left to itself while the viewer is holding it in a dive.
  claim if @grip == :holding or @is_space_held { @aim is not none }
  // No finger of a pinch sends the hornet anywhere.
  claim if @grip == :pinching { @finger_at is none }

pub fn Helm.new() -> Helm {
  claim result.aim is none and result.grip == :loose and not result.is_space_held

  Helm {}
}

pub fn Helm.is_diving(self) -> Bool { @grip == :holding or @is_space_held }

// A pen counts as a finger.
fn is_finger(event: PointerEvent) -> Bool { event.touch or event.pen }

fn place_of(aim: Vec2, camera: Camera2d) -> Vec2 { camera.top_left + aim * camera.size }

pub fn Helm.aim_or_middle(self) -> Vec2 { @aim else vec2(0.5, 0.5) }

pub fn Helm.steering(self, camera: Camera2d) -> Steering? {
  claim (result is none) == (@aim is none)
  claim if result is some(asked) { asked.is_diving == (@grip == :holding or @is_space_held) }

  Steering { target: place_of(try @aim, camera), is_diving: @is_diving() }
}

// Where a hunt's hornet would go if the hunt took a step now.
pub fn Helm.destination(self) -> Vec2 { @finger_at else @mouse_at else @sent_to }

// All that decides the destination is as it was.
spec fn keeps_course(now: Helm, before: Helm) -> Bool {
  identical(
    (now.sent_to, now.mouse_at, now.finger_at),
    (before.sent_to, before.mouse_at, before.finger_at),
  )
}

fn Helm.send_to(edit self, place: Vec2) { (@sent_to, @mouse_at, @finger_at) = (place, none, none) }

// In a hunt, the hornet keeps to the place in the world where it was last sent, however long it's
// left and wherever the view goes.
pub fn Helm.hunt_steering(edit self) -> Steering {
  claim result.is_diving == (@grip == :holding or @is_space_held)
  claim identical(result.target, old @destination())
  claim identical(self, Helm {
    ..old self,
    sent_to: result.target,
    mouse_at: none,
    finger_at: none,
  })

  @send_to(@destination())
  Steering { target: @sent_to, is_diving: @is_diving() }
}

// Puts the aim where a hunt's hornet was last sent, so that the keys and the zoom go on from there.
pub fn Helm.recall(edit self, camera: Camera2d) {
  claim identical(self, Helm { ..old self, aim: @aim })

  @aim = ((@destination() - camera.top_left) / camera.size).map(saturate)
}

pub fn Helm.pass_time(edit self, seconds: F32) {
  claim @grip == old @grip and @is_space_held == old @is_space_held
  claim if @grip == :holding or @is_space_held { identical(self, old self) }
  claim keeps_course(self, old self)

  if @is_diving() { return }
  @idle_for += seconds
  if @idle_for > idle_seconds { @aim = none }
}

pub fn Helm.press(edit self, event: PointerEvent, camera: Camera2d) {
  claim if event.button != 0 { identical(self, old self) }
  claim @is_space_held == old @is_space_held and identical(@sent_to, old @sent_to)
  claim if event.touch or event.pen { identical(@mouse_at, old @mouse_at) }

  if event.button != 0 { return }
  @pointers.press(event)
  if @pointers.count() > 1 {
    @begin_pinch()
  } else {
    @aim_at(event)
    @grip = :holding
    @note_place(event, camera)
  }
}

// Another finger has come down somewhere, though perhaps not on the picture.
pub fn Helm.add_finger(edit self) {
  claim @grip == if old @grip == :holding { :pinching } else { old @grip }
  claim identical(self, Helm { ..old self, grip: @grip, aim: @aim, finger_at: @finger_at })

  if @grip == :holding { @begin_pinch() }
}

fn Helm.begin_pinch(edit self) {
  (@grip, @finger_at) = (:pinching, none)
  @let_go()
}

// Returns the motion of a pinch, if this move is part of one.
pub fn Helm.move(edit self, event: PointerEvent, camera: Camera2d) -> Motion? {
  claim @grip == old @grip and @is_space_held == old @is_space_held
  claim identical(@sent_to, old @sent_to)
  claim if event.touch or event.pen { identical(@mouse_at, old @mouse_at) }

  moved = @pointers.move(event)
  if @grip != :pinching {
    @aim_at(event)
    @note_place(event, camera)
  }

  if moved is some(motion) and motion.pointer_count > 1 { motion } else { none }
}

pub fn Helm.lift(edit self, event: PointerEvent) {
  claim if @grip == :holding { old @grip == :holding }
  claim @is_space_held == old @is_space_held and identical(@destination(), old @destination())

  // A tap is for keeps, and a click or a pinch isn't.
  claim if (event.touch or event.pen) and old @finger_at is some(tapped) {
    identical(@sent_to, tapped) and @mouse_at is none and @finger_at is none
  } else {
    keeps_course(self, old self)
  }

  @pointers.lift(event)
  if @grip != :pinching { @aim_at(event) }
  if is_finger(event) { @settle_finger() }
  if @pointers.count() == 0 { @grip = :loose }
}

// While another button of the mouse is down, this is all that the page hears of one coming up.
pub fn Helm.lift_button(edit self, event: PointerEvent) {
  claim if event.button == 0 { @grip != :holding } else { identical(self, old self) }
  claim identical(@aim, old @aim) and @is_space_held == old @is_space_held
  claim keeps_course(self, old self)

  if event.button == 0 { @lose_pointer(event) }
}

// The page won't hear this pointer lifted, as when a menu has opened over it.
pub fn Helm.lose_pointer(edit self, event: PointerEvent) {
  claim @grip != :holding
  claim identical(@aim, old @aim) and @is_space_held == old @is_space_held
  claim keeps_course(self, old self)

  @pointers.cancel(event)
  if @grip == :holding or @pointers.count() == 0 { @grip = :loose }
}

// A finger or a pen leaves whenever it's lifted, so the hornet stays where one of those sent it.
pub fn Helm.leave(edit self, event: PointerEvent) {
  claim @grip != :holding and @is_space_held == old @is_space_held
  claim if event.touch or event.pen { identical(@aim, old @aim) }
  claim if not (event.touch or event.pen or @is_space_held) { @aim is none }
  claim if event.touch or event.pen {
    identical(@destination(), old @destination())
  } else {
    keeps_course(self, Helm { ..old self, mouse_at: none })
  }

  @lose_pointer(event)
  if is_finger(event) {
    @settle_finger()
  } else {
    @mouse_at = none
    @let_go()
  }
}

fn Helm.settle_finger(edit self) {
  if @finger_at is some(place) { @send_to(place) }
}

fn Helm.note_place(edit self, event: PointerEvent, camera: Camera2d) {
  proved require @grip != :pinching

  place = place_of(@aim_or_middle(), camera)
  if is_finger(event) { @finger_at = place } else { @mouse_at = place }
}

fn Helm.aim_at(edit self, event: PointerEvent) {
  @aim = vec2(F32(event.x / max(event.width, 1.0)), F32(event.y / max(event.height, 1.0)))
  @idle_for = 0
}

// Leaves the hornet to itself, unless it's being held in a dive.
fn Helm.let_go(edit self) {
  if not @is_diving() { @aim = none }
}

// The arrow keys nudge the hornet, and it dives while Space is held. Returns whether the key was
// one of those. With Ctrl, Alt or Meta, a key is the browser's.
pub fn Helm.press_key(edit self, event: KeyEvent, camera: Camera2d) -> Bool {
  claim if event.ctrl or event.alt or event.meta { not result } else if event.key == " " { result }
  claim if result { @aim is not none } else { identical(self, old self) }
  claim @is_space_held == (old @is_space_held or (result and event.key == " "))
  claim @grip == old @grip
  claim if event.key == " " { keeps_course(self, old self) }
  claim if result and event.key != " " { @mouse_at is none and @finger_at is none }

  if event.ctrl or event.alt or event.meta { return false }
  heading = match event.key {
    "ArrowLeft" => vec2(-1, 0)
    "ArrowRight" => vec2(1, 0)
    "ArrowUp" => vec2(0, -1)
    "ArrowDown" => vec2(0, 1)
    " " => Vec2.zero()
    else => return false
  }

  @aim = (@aim_or_middle() + heading * nudge).map(saturate)
  if event.key == " " {
    @is_space_held = true
  } else {
    @send_to(place_of(@aim_or_middle(), camera))
  }

  @idle_for = 0
  true
}

pub fn Helm.lift_key(edit self, event: KeyEvent) {
  claim identical(self, Helm { ..old self, is_space_held: old @is_space_held and event.key != " " })

  if event.key == " " { @is_space_held = false }
}

// The page may never hear the release of what was held when it lost the focus.
pub fn Helm.lose_focus(edit self) {
  claim @grip == :loose and not @is_space_held and keeps_course(self, old self)

  (@pointers, @grip, @is_space_held) = (Pointers.new(), :loose, false)
}
