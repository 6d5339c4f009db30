// Tells a press that's meant for a dialog from one that was meant for the hornet.

const deaf_ms = 1000.0

// A click that's made by a key has a count of 0.
pub fn is_by_key(click: PointerEvent) -> Bool { click.click_count == 0 }

// What a dialog has heard since it opened. It heeds nothing that was already down by then.
// `unasked_at` is when it opened, if it did so by itself.
pub type Presses {
  unasked_at: F64?,
  pub readonly is_pointer_heeded: Bool = false,
  has_had_space: Bool = false,
}

// For a dialog that the viewer has opened.
pub fn Presses.asked_for() -> Presses { Presses { unasked_at: none } }

// For one that comes up while the viewer may still be pressing. It also ignores a click or a tap
// that begins in its first second, and the repeats of a new Space.
pub fn Presses.unasked(now: F64) -> Presses { Presses { unasked_at: now } }

pub fn Presses.hear_pointer(edit self, press: PointerEvent) {
  is_too_soon = @unasked_at is some(opened) and press.time_stamp - opened < deaf_ms
  @is_pointer_heeded = not is_too_soon
}

// A Space that repeats on a button would press it when it's let go.
pub fn Presses.hear_key(edit self, press: KeyEvent) {
  if press.key != " " { return }
  if not press.repeat {
    @has_had_space = true
  } else if not @has_had_space or @unasked_at is not none {
    press.prevent_default()
  }
}

pub fn Presses.is_meant(self, click: PointerEvent) -> Bool {
  @is_pointer_heeded or is_by_key(click)
}

test "a click counts if its press began on the dialog, and not in an unasked one's first second" {
  (opened, pressed_at, is_heeded) = each(
    (Presses.asked_for(), 5000.0, true),
    (Presses.unasked(5000.0), 5999.0, false),
    (Presses.unasked(5000.0), 6000.0, true),
  )
  var presses = copy opened
  click = PointerEvent { click_count: 1, time_stamp: 9000.0 }
  expect not presses.is_meant(click) and presses.is_meant(PointerEvent { click_count: 0 })
  presses.hear_pointer(PointerEvent { time_stamp: pressed_at })
  expect presses.is_meant(click) == is_heeded
}
