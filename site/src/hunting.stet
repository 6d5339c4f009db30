// The page's hunt, if there is one, and the fastest win so far.
import storage
import ./best { Best }
import ./hornet { Steering }
import ./hunt { Hunt, fresh_world }
import ./tally { Tally }
import ./world { World }

// It's none while the viewer is just watching.
pub var current: Hunt? = none

var is_world_due = false

// A hunt doesn't need this, so the viewer isn't bothered if it can't be saved.
live saved = storage.slot("best-hunt", Best.new(), shows_notice: false)
pub live best_tenths: Int? = @saved.value.tenths

// Whether the last hunt that ended became the best.
pub var is_new_best = false

pub fn start() { (@current, @is_world_due) = (Hunt.new(), true) }

pub fn leave() { @current = none }

// A new world for the page to take up, once for each hunt that's started.
pub fn take_fresh_world() -> World? {
  if replace(edit @is_world_due, false) { fresh_world() } else { none }
}

pub fn step(edit world: World, steering: Steering) {
  if edit @current is some(hunt) {
    was_over = hunt.is_over()
    hunt.step(edit world, steering)
    if hunt.is_over() and not was_over { finish(copy hunt.tally) }
  }
}

fn finish(tally: Tally) {
  @is_new_best = tally.outcome() == :won and @saved.change(best => best.enter(tally))
}
