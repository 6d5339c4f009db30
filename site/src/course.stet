// Where a hunt's hornet has been sent. It's a place in the world, which no change of view can move.
import shading { Vec2 }

// Pointing can be taken back until the hunt's next step. So `mouse_at` is dropped if the mouse
// leaves, and `finger_at` if that finger turns out to be the first of a pinch.
pub data Course { sent_to: Vec2, mouse_at: Vec2? = none, finger_at: Vec2? = none }

// Where the hornet would go if the hunt took a step now.
pub fn Course.destination(self) -> Vec2 { @finger_at else @mouse_at else @sent_to }

pub fn Course.send_to(edit self, place: Vec2) { self = Course { sent_to: place } }

// A finger that's lifted has made a tap, which can't be taken back.
pub fn Course.lift_finger(edit self) {
  if @finger_at is some(place) { @send_to(place) }
}
