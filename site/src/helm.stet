// How the viewer's pointer and keys steer the hornet.
import shading { Camera2d, Vec2, saturate, vec2 }
import extra/gestures { Motion, Pointers }
import ./course { Course }
import ./hornet { Steering }
import ./hunt { perch }

// A hornet that's left hovering for this long goes back to its own raids.
const idle_seconds: F32 = 15

// An arrow key moves the hornet across this much of the window.
const nudge: F32 = 0.025

// Where the hornet has been sent. While the viewer is watching, that's `nowhere` or a spot
// `on_window`, which runs from (0, 0) to (1, 1). A hunt's hornet is always sent `in_world`.
type Target = nowhere | on_window(spot: Vec2, idle_for: F32) | in_world(Course)

// One pointer that's down holds the hornet in a dive. A second makes a pinch, which lasts until the
// last of them is up.
type Grip = loose | holding | pinching

// The pointer and Space are kept apart, so that neither can end a dive that the other is holding.
pub type Helm {
  target: Target,
  pointers: Pointers = Pointers.new(),
  grip: Grip = :loose,
  is_space_held: Bool = false,
}
  // The hornet is never left to itself while the viewer is holding it in a dive.
  claim if @grip == :holding or @is_space_held { @target is not :nowhere }
  // No finger of a pinch sends the hornet anywhere.
  claim if @grip == :pinching and @target is :in_world(course) { course.finger_at is none }

// It's none while the viewer is watching.
spec fn Helm.course(self) -> Course? {
  if @target is :in_world(course) { course } else { none }
}

pub fn Helm.for_watching() -> Helm {
  claim result.target is :nowhere and result.grip == :loose and not result.is_space_held

  Helm { target: :nowhere }
}

pub fn Helm.for_hunt() -> Helm {
  claim identical(result.course(), some(Course { sent_to: perch }))
  claim result.grip == :loose and not result.is_space_held

  Helm { target: :in_world(Course { sent_to: perch }) }
}

fn Helm.is_diving(self) -> Bool { @grip == :holding or @is_space_held }

// A pen counts as a finger.
fn is_finger(event: PointerEvent) -> Bool { event.touch or event.pen }

fn spot_of(event: PointerEvent) -> Vec2 {
  vec2(F32(event.x / max(event.width, 1.0)), F32(event.y / max(event.height, 1.0)))
}

fn place_of(spot: Vec2, camera: Camera2d) -> Vec2 { camera.top_left + spot * camera.size }

fn Target.follow(edit self, event: PointerEvent, camera: Camera2d) {
  if edit self is :in_world(course) {
    place = place_of(spot_of(event), camera)
    if is_finger(event) { course.finger_at = place } else { course.mouse_at = place }
  } else {
    self = :on_window(spot_of(event), 0)
  }
}

// The spot on the window that the arrow keys and the zoom buttons start from.
pub fn Helm.spot(self, camera: Camera2d) -> Vec2 {
  match @target {
    :nowhere => vec2(0.5, 0.5)
    :on_window(spot, _) => spot
    :in_world(course) => ((course.destination() - camera.top_left) / camera.size).map(saturate)
  }
}

// It's none while the hornet is left to itself.
pub fn Helm.steering(self, camera: Camera2d) -> Steering? {
  claim (result is none) == (@target is :nowhere)
  claim if result is some(asked) { asked.is_diving == (@grip == :holding or @is_space_held) }
  claim if @target is :in_world(course) { identical(result?.target, some(course.destination())) }

  target = match @target {
    :nowhere => return none
    :on_window(spot, _) => place_of(spot, camera)
    :in_world(course) => course.destination()
  }

  Steering { target, is_diving: @is_diving() }
}

// The world has taken a step. In a hunt, the place that it went by can no longer be taken back.
pub fn Helm.pass_time(edit self, seconds: F32) {
  claim identical(self, Helm { ..old self, target: @target })
  claim if old @target is :in_world(before) {
    identical(@course(), some(Course { sent_to: before.destination() }))
  } else {
    @course() is none and (if @grip == :holding or @is_space_held { identical(self, old self) })
  }

  match @target {
    :in_world(course) => @target = :in_world(Course { sent_to: course.destination() })
    :on_window(spot, idle_for) if not @is_diving() => {
      waited = idle_for + seconds
      @target = if waited > idle_seconds { :nowhere } else { :on_window(spot, waited) }
    }
    else => {}
  }
}

pub fn Helm.press(edit self, event: PointerEvent, camera: Camera2d) {
  claim if event.button != 0 { identical(self, old self) }
  claim @is_space_held == old @is_space_held
  claim identical(@course()?.sent_to, (old self).course()?.sent_to)
  claim if event.touch or event.pen {
    identical(@course()?.mouse_at, (old self).course()?.mouse_at)
  }

  if event.button != 0 { return }
  @pointers.press(event)
  if @pointers.count() > 1 {
    @begin_pinch()
  } else {
    @target.follow(event, camera)
    @grip = :holding
  }
}

// Another finger has come down somewhere, though perhaps not on the picture.
pub fn Helm.add_finger(edit self) {
  claim @grip == if old @grip == :holding { :pinching } else { old @grip }
  claim identical(self, Helm { ..old self, grip: @grip, target: @target })
  claim identical(@course()?.sent_to, (old self).course()?.sent_to)
  claim identical(@course()?.mouse_at, (old self).course()?.mouse_at)
  claim if @target is :on_window(_, _) { identical(@target, old @target) }

  if @grip == :holding { @begin_pinch() }
}

fn Helm.begin_pinch(edit self) {
  if edit @target is :in_world(course) { course.finger_at = none }
  @grip = :pinching
  @let_go()
}

// Returns the motion of a pinch, if this move is part of one.
pub fn Helm.move(edit self, event: PointerEvent, camera: Camera2d) -> Motion? {
  claim @grip == old @grip and @is_space_held == old @is_space_held
  claim identical(@course()?.sent_to, (old self).course()?.sent_to)
  claim if event.touch or event.pen {
    identical(@course()?.mouse_at, (old self).course()?.mouse_at)
  }

  moved = @pointers.move(event)
  if @grip != :pinching { @target.follow(event, camera) }
  if moved is some(motion) and motion.pointer_count > 1 { motion } else { none }
}

pub fn Helm.lift(edit self, event: PointerEvent) {
  claim if @grip == :holding { old @grip == :holding }
  claim @is_space_held == old @is_space_held
  claim identical(@course()?.destination(), (old self).course()?.destination())

  // A tap is for keeps, and a click or a pinch isn't.
  claim if (event.touch or event.pen) and (old self).course()?.finger_at is some(tapped) {
    identical(@course(), some(Course { sent_to: tapped }))
  } else {
    identical(@course(), (old self).course())
  }

  @pointers.lift(event)
  if edit @target is :in_world(course) {
    if is_finger(event) { course.lift_finger() }
  } else if @grip != :pinching {
    @target = :on_window(spot_of(event), 0)
  }

  if @pointers.count() == 0 { @grip = :loose }
}

// While another button of the mouse is down, this is all that the page hears of one coming up.
pub fn Helm.lift_button(edit self, event: PointerEvent) {
  claim if event.button == 0 { @grip != :holding } else { identical(self, old self) }
  claim identical(@target, old @target) and @is_space_held == old @is_space_held

  if event.button == 0 { @lose_pointer(event) }
}

// The page won't hear this pointer lifted, as when a menu has opened over it.
pub fn Helm.lose_pointer(edit self, event: PointerEvent) {
  claim @grip != :holding
  claim identical(@target, old @target) and @is_space_held == old @is_space_held

  @pointers.cancel(event)
  if @grip == :holding or @pointers.count() == 0 { @grip = :loose }
}

// A finger or a pen leaves whenever it's lifted, so the hornet stays where one of those sent it.
pub fn Helm.leave(edit self, event: PointerEvent) {
  claim @grip != :holding and @is_space_held == old @is_space_held
  claim if old @target is :in_world(before) {
    if event.touch or event.pen {
      identical(@course()?.destination(), some(before.destination()))
    } else {
      identical(@course(), some(Course { ..before, mouse_at: none }))
    }
  } else if event.touch or event.pen or @is_space_held {
    identical(@target, old @target)
  } else {
    @target is :nowhere
  }

  @lose_pointer(event)
  if edit @target is :in_world(course) {
    if is_finger(event) { course.lift_finger() } else { course.mouse_at = none }
  } else if not is_finger(event) {
    @let_go()
  }
}

// Outside a hunt, this leaves the hornet to itself, unless it's being held in a dive.
fn Helm.let_go(edit self) {
  if @target is :on_window(_, _) and not @is_diving() { @target = :nowhere }
}

// A key that's `swallowed` does nothing, and isn't left to the browser either.
pub type KeyUse = steered | swallowed | left_to_browser

// The arrow keys nudge the hornet, and it dives while Space is held.
pub fn Helm.press_key(edit self, event: KeyEvent, camera: Camera2d) -> KeyUse {
  claim (result == :swallowed) == (event.key == " " and event.repeat and @target is :in_world(_))
  claim if event.ctrl or event.alt or event.meta {
    result != :steered
  } else if event.key == " " {
    result != :left_to_browser
  }

  claim if result == :steered { @target is not :nowhere } else { identical(self, old self) }
  claim @is_space_held == (old @is_space_held or (result == :steered and event.key == " "))
  claim @grip == old @grip and (@course() is none) == ((old self).course() is none)
  claim if event.key == " " { identical(@course(), (old self).course()) }
  claim if result == :steered and event.key != " " and @target is :in_world(course) {
    course.mouse_at is none and course.finger_at is none
  }

  // A Space that repeats may have been down since before the hunt, which begins with no dive held.
  is_space = event.key == " "
  if is_space and event.repeat and @target is :in_world(_) { return :swallowed }
  if event.ctrl or event.alt or event.meta { return :left_to_browser }
  heading = match event.key {
    "ArrowLeft" => vec2(-1, 0)
    "ArrowRight" => vec2(1, 0)
    "ArrowUp" => vec2(0, -1)
    "ArrowDown" => vec2(0, 1)
    " " => Vec2.zero()
    else => return :left_to_browser
  }

  spot = (@spot(camera) + heading * nudge).map(saturate)
  if edit @target is :in_world(course) {
    if not is_space { course.send_to(place_of(spot, camera)) }
  } else {
    @target = :on_window(spot, 0)
  }

  if is_space { @is_space_held = true }
  :steered
}

pub fn Helm.lift_key(edit self, event: KeyEvent) {
  claim identical(self, Helm { ..old self, is_space_held: old @is_space_held and event.key != " " })

  if event.key == " " { @is_space_held = false }
}

// The page may never hear the release of what was held when it lost the focus.
pub fn Helm.lose_focus(edit self) {
  claim @grip == :loose and not @is_space_held and identical(@target, old @target)

  (@pointers, @grip, @is_space_held) = (Pointers.new(), :loose, false)
}
