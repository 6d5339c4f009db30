// Whether the world is running, and what starts and stops it.

// `waiting` is the pause in which the page opens for a viewer who has asked for reduced motion.
pub type Playback = playing | paused | waiting

pub fn Playback.new(wants_less_motion: Bool) -> Playback {
  claim (result == :playing) == not wants_less_motion

  if wants_less_motion { :waiting } else { :playing }
}

pub fn Playback.toggled(self) -> Playback {
  claim (result == :playing) == (self != :playing)

  if self == :playing { :paused } else { :playing }
}

pub fn Playback.stopped(self) -> Playback {
  claim result != :playing and (self == :playing or result == self)

  if self == :playing { :paused } else { self }
}

// A key that's held down counts once. With Ctrl, Alt or Meta, a key is the browser's.
pub fn is_plain_press(event: KeyEvent) -> Bool {
  not (event.repeat or event.ctrl or event.alt or event.meta)
}

pub fn is_pause_key(event: KeyEvent) -> Bool { event.key is "p" | "P" and is_plain_press(event) }

test "P is the pause key, with or without Shift, but not when it repeats or has Ctrl, Alt or Meta" {
  press = each(KeyEvent { key: "p" }, KeyEvent { key: "P" }, KeyEvent { key: "P", shift: true })
  expect is_pause_key(press)
  expect not is_pause_key(
    each(
      KeyEvent { ..press, repeat: true },
      KeyEvent { ..press, ctrl: true },
      KeyEvent { ..press, alt: true },
      KeyEvent { ..press, meta: true },
      KeyEvent { ..press, key: "PageUp" },
    )
  )
}
