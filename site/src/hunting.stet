// The page's hunt, if there is one.
import ./hornet { Steering }
import ./hunt { Hunt, fresh_world }
import ./world { World }

// It's none while the viewer is just watching.
pub var current: Hunt? = none

var is_world_due = false

pub fn start() { (@current, @is_world_due) = (Hunt.new(), true) }

pub fn leave() { @current = none }

// A new world for the page to take up, once for each hunt that's started.
pub fn take_fresh_world() -> World? {
  if replace(edit @is_world_due, false) { fresh_world() } else { none }
}

pub fn step(edit world: World, steering: Steering) {
  if edit @current is some(hunt) { hunt.step(edit world, steering) }
}
