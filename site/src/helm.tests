// In this window and this view, a pixel is one unit of the world.
const whole = Camera2d { top_left: vec2(0, 0), size: vec2(400, 200) }
const closer = Camera2d { top_left: vec2(-30, 10), size: vec2(40, 20) }

fn pointer(x: F64, y: F64, button: Int = 0, id: Int = 1) -> PointerEvent {
  PointerEvent { x, y, client_x: x, client_y: y, width: 400.0, height: 200.0, button, id }
}

const space = KeyEvent { key: " " }

fn is_diving(helm: Helm) -> Bool { helm.steering(whole)?.is_diving else false }

fn aims_at(helm: Helm, at: Vec2) -> Bool {
  helm.steering(whole) is some(asked) and (asked.target - at).length() < 0.01
}

test "the hornet follows the pointer, dives while it's down, and is let go when it leaves" {
  var helm = Helm.for_watching()
  expect helm.steering(whole) is none
  _ = helm.move(pointer(100.0, 150.0), whole)
  expect aims_at(helm, vec2(100, 150)) and not is_diving(helm)
  helm.press(pointer(100.0, 150.0), whole)
  expect helm.move(pointer(300.0, 50.0), whole) is none
  expect aims_at(helm, vec2(300, 50)) and is_diving(helm)
  helm.lift(pointer(300.0, 50.0))
  expect aims_at(helm, vec2(300, 50)) and not is_diving(helm)
  helm.leave(pointer(400.0, 50.0))
  expect helm.steering(whole) is none
}

test "in a view that's zoomed in, the hornet goes to what's under the pointer" {
  var helm = Helm.for_watching()
  _ = helm.move(pointer(100.0, 150.0), whole)
  expect helm.steering(closer)?.target == vec2(-20, 25)
}

test "only the main button dives" {
  button = each(0..5)
  var helm = Helm.for_watching()
  helm.press(pointer(100.0, 150.0, button: button), whole)
  _ = helm.move(pointer(110.0, 150.0), whole)
  expect is_diving(helm) == (button == 0)
}

test "two fingers are a pinch, which lets the hornet go" {
  var helm = Helm.for_watching()
  helm.press(pointer(100.0, 100.0, id: 1), whole)
  helm.press(pointer(200.0, 100.0, id: 2), whole)
  expect helm.move(pointer(300.0, 100.0, id: 2), whole)?.scale == 2.0
  expect helm.steering(whole) is none
}

test "a pinch doesn't end a dive with Space" {
  var helm = Helm.for_watching()
  _ = helm.press_key(space, whole)
  helm.press(pointer(100.0, 100.0, id: 1), whole)
  helm.press(pointer(200.0, 100.0, id: 2), whole)
  expect is_diving(helm)
}

test "each arrow key nudges the hornet its own way, as far as the window's edge" {
  (key, first, last) = each(
    ("ArrowLeft", vec2(190, 100), vec2(0, 100)),
    ("ArrowRight", vec2(210, 100), vec2(400, 100)),
    ("ArrowUp", vec2(200, 95), vec2(200, 0)),
    ("ArrowDown", vec2(200, 105), vec2(200, 200)),
  )
  var helm = Helm.for_watching()
  expect helm.press_key(KeyEvent { key }, whole) == :steered and aims_at(helm, first)
  for _ in 0..30 { _ = helm.press_key(KeyEvent { key }, whole) }
  expect aims_at(helm, last) and not is_diving(helm)
}

test "other keys, and keys with Ctrl, Alt or Meta, are left to the browser" {
  key = each(" ", "ArrowLeft")
  event = each(
    KeyEvent { key, ctrl: true },
    KeyEvent { key, alt: true },
    KeyEvent { key, meta: true },
    KeyEvent { key: "Tab" },
  )
  var helm = Helm.for_watching()
  expect helm.press_key(event, whole) == :left_to_browser and helm.steering(whole) is none
}

test "a hornet that hovers for 15 seconds is let go, but one that's diving never is" {
  var helm = Helm.for_watching()
  _ = helm.press_key(space, whole)
  helm.pass_time(100)
  helm.lift_key(space)
  helm.pass_time(14)
  _ = helm.move(pointer(100.0, 150.0), whole)
  helm.pass_time(14)
  _ = helm.press_key(KeyEvent { key: "ArrowUp" }, whole)
  helm.pass_time(14)
  expect aims_at(helm, vec2(100, 145))
  helm.pass_time(2)
  expect helm.steering(whole) is none
}

type Act =
  | press
  | press_other
  | move
  | lift
  | lift_main_of_two
  | lift_other_of_two
  | lose_pointer
  | leave
  | press_space
  | lift_space
  | tap_arrow
  | lose_focus
  | wait

test "it dives just while the main button or Space is held, however they're mixed" (
  acts: List<Act>,
) {
  var helm = Helm.for_watching(), has_button = false, has_space = false
  (here, arrow) = (pointer(100.0, 150.0), KeyEvent { key: "ArrowLeft" })
  for act in acts {
    match act {
      :press => helm.press(here, whole)
      :press_other => helm.press(PointerEvent { ..here, button: 2 }, whole)
      :move => _ = helm.move(pointer(200.0, 50.0), whole)
      :lift => helm.lift(here)
      :lift_main_of_two => helm.lift_button(here)
      :lift_other_of_two => helm.lift_button(PointerEvent { ..here, button: 2 })
      :lose_pointer => helm.lose_pointer(here)
      :leave => helm.leave(here)
      :press_space => _ = helm.press_key(space, whole)
      :lift_space => helm.lift_key(KeyEvent { ..space, ctrl: true })
      :tap_arrow => {
        _ = helm.press_key(arrow, whole)
        helm.lift_key(arrow)
      }
      :lose_focus => helm.lose_focus()
      :wait => helm.pass_time(20)
    }

    is_release = act is :lift | :lift_main_of_two | :lose_pointer | :leave | :lose_focus
    has_button = act == :press or (has_button and not is_release)
    has_space = act == :press_space or (has_space and act is not (:lift_space | :lose_focus))
    expect is_diving(helm) == (has_button or has_space)
  }
}

type Finger = Int where 1 <= it <= 3
type Touch = put(Finger) | slide(Finger) | raise(Finger)

fn finger(id: Int, x: F64 = 100.0) -> PointerEvent {
  PointerEvent { ..pointer(x, 150.0, id: id), touch: true }
}

// A browser says that a finger is lost, and has left, as soon as it's lifted.
fn raise(edit helm: Helm, id: Int, x: F64 = 100.0) {
  helm.lift(finger(id, x: x))
  helm.lose_pointer(finger(id, x: x))
  helm.leave(finger(id, x: x))
}

test "a finger steers and dives only if no other has joined it, however they come and go" (
  touches: List<Touch>,
) {
  var helm = Helm.for_watching(), down = Set<Int>(), has_pinched = false
  for k, touch in touches {
    x = F64(k % 20) * 20.0
    match touch {
      :put(id) if not down.has(id) => {
        has_pinched = down.size > 0
        down.add(id)
        helm.press(finger(id, x: x), whole)
      }
      :slide(id) if down.has(id) => _ = helm.move(finger(id, x: x), whole)
      :raise(id) if down.has(id) => {
        _ = down.swap_remove(id)
        raise(edit helm, id, x: x)
      }
      else => continue
    }

    expect is_diving(helm) == (down.size == 1 and not has_pinched)
    expect if has_pinched { helm.steering(whole) is none } else { aims_at(helm, vec2(F32(x), 150)) }
  }
}

const sent = vec2(300, 150)

// The steering that a step of a hunt goes by.
fn take_step(edit helm: Helm, camera: Camera2d) -> Steering {
  asked = helm.steering(camera) else panic("a hunt's hornet is never left to itself")
  helm.pass_time(1.0 / 60.0)
  asked
}

test "in a hunt, the keys steer from where the hornet was sent, and Space dives there" {
  var helm = Helm { target: :in_world(Course { sent_to: sent }) }
  for _ in 0..2 { _ = helm.press_key(KeyEvent { key: "ArrowLeft" }, whole) }

  target = take_step(edit helm, whole).target
  expect (target - vec2(280, 150)).length() < 0.01

  // This view doesn't show the hornet.
  _ = helm.press_key(space, closer)
  expect take_step(edit helm, closer) == Steering { target, is_diving: true }
}

test "a Space that repeats begins a dive while the viewer is watching, and never in a hunt" {
  is_hunting = each(false, true)
  var helm = if is_hunting { Helm.for_hunt() } else { Helm.for_watching() }
  key_use = helm.press_key(KeyEvent { ..space, repeat: true }, whole)
  expect (key_use, is_diving(helm))
    == if is_hunting { (:swallowed, false) } else { (:steered, true) }
}

type Neglect = mouse_leaves | long_wait | pinch | nothing

test "in a hunt, a hornet that's left alone stays where it was sent, wherever the view goes" {
  var helm = Helm.for_hunt()
  _ = helm.move(pointer(300.0, 150.0), whole)
  expect take_step(edit helm, whole) == Steering { target: sent }

  match each(Neglect.mouse_leaves, :long_wait, :pinch, :nothing) {
    :mouse_leaves => helm.leave(pointer(400.0, 50.0))
    :long_wait => helm.pass_time(20)
    :pinch => {
      helm.press(finger(1, x: 100.0), whole)
      helm.press(finger(2, x: 200.0), whole)
      _ = helm.move(finger(2, x: 300.0), whole)
    }
    :nothing => {}
  }

  expect take_step(edit helm, closer) == Steering { target: sent }
}

type Gesture = tap | pinch | arrow | mouse_enters | mouse_clicks | mouse_leaves | space | step

test "in a hunt, the hornet goes to the last tap or arrow, unless a mouse has come and is still there" (
  gestures: List<(Gesture, Bool)>,
) {
  var helm = Helm.for_hunt(), kept = perch, pointed: Vec2? = none
  for k, (gesture, is_zoomed) in gestures {
    (camera, x) = (if is_zoomed { closer } else { whole }, F64(k % 20) * 20.0)
    there = if is_zoomed { vec2(F32(x) / 10 - 30, 25) } else { vec2(F32(x), 150) }
    match gesture {
      :tap => {
        helm.press(finger(1, x: x), camera)
        raise(edit helm, 1, x: x)
        (kept, pointed) = (there, none)
      }
      :pinch => {
        for id in 1..=2 {
          helm.press(finger(id, x: x), camera)
          _ = helm.move(finger(id, x: x + 50.0), camera)
        }

        for id in 1..=2 { raise(edit helm, id) }
      }
      :arrow => {
        _ = helm.press_key(KeyEvent { key: "ArrowDown" }, whole)
        from = pointed else kept
        (kept, pointed) = (vec2(max(from.x, 0), min(from.y + 5, 200)), none)
      }
      :mouse_enters => {
        _ = helm.move(pointer(x, 150.0), camera)
        pointed = there
      }
      :mouse_clicks => {
        helm.press(pointer(x, 150.0), camera)
        helm.lift(pointer(x, 150.0))
        pointed = there
      }
      :mouse_leaves => {
        helm.leave(pointer(x, 150.0))
        pointed = none
      }
      :space => { _ = helm.press_key(space, camera) }
      :step => {
        _ = take_step(edit helm, camera)
        (kept, pointed) = (pointed else kept, none)
      }
    }

    expect aims_at(helm, pointed else kept)
  }
}
