// The page's hunt, if there is one, and the fastest win so far.
import storage
import ./best { Best }
import ./hornet { Steering }
import ./hunt { Hunt, fresh_world }
import ./world { World }

// It's none while the viewer is just watching.
pub var current: Hunt? = none

var is_world_due = false
var is_recorded = false

// A hunt doesn't need this, so the viewer isn't bothered if it can't be saved.
live saved = storage.slot("best-hunt", Best.new(), shows_notice: false)
pub live best_tenths: Int? = @saved.value.tenths

// Whether the last hunt that ended became the best.
pub var is_new_best = false

pub fn start() {
  (@current, @is_world_due, @is_recorded) = (Hunt.new(), true, false)
}

pub fn leave() { @current = none }

// A new world for the page to take up, once for each hunt that's started.
pub fn take_fresh_world() -> World? {
  if replace(edit @is_world_due, false) { fresh_world() } else { none }
}

pub fn step(edit world: World, steering: Steering?) {
  if edit @current is some(hunt) {
    hunt.step(edit world, steering else panic("a hunt's helm always steers"))
  } else {
    world.step(steering)
  }
}

// Enters a hunt for the best time, once, when it has ended.
pub fn record_result() {
  if @current is some(hunt) and hunt.is_over() and not replace(edit @is_recorded, true) {
    tally = copy hunt.tally
    @is_new_best = tally.outcome() == :won and @saved.change(best => best.enter(tally))
  }
}
