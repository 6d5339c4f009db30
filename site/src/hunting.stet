// Whether the viewer is watching, hunting or at a hunt's card, and the fastest win so far.
import storage
import ./best { Best }
import ./hornet { Steering }
import ./hunt { Hunt, fresh_world }
import ./world { World }

// A hunt goes to its card in the frame in which it ends, and stays there until the viewer leaves.
pub type Stage = watching | hunting(Hunt) | at_card(hunt: Hunt, is_new_best: Bool)

pub var stage = Stage.watching
var is_world_due = false

// A hunt doesn't need this, so the viewer isn't bothered if it can't be saved.
live saved = storage.slot("best-hunt", Best.new(), shows_notice: false)
pub live best_tenths: Int? = @saved.value.tenths

pub fn start() { (@stage, @is_world_due) = (:hunting(Hunt.new()), true) }

pub fn leave() { @stage = :watching }

// A new world for the page to take up, once for each hunt that's started.
pub fn take_fresh_world() -> World? {
  if replace(edit @is_world_due, false) { fresh_world() } else { none }
}

pub fn step(edit world: World, steering: Steering) {
  if edit @stage is :hunting(hunt) | :at_card(hunt, _) { hunt.step(edit world, steering) }
}

// A hunt that has ended is entered for the best time, and goes to its card.
pub fn finish_if_over() {
  if @stage is :hunting(hunt) and hunt.is_over() {
    ended = copy hunt
    is_new_best = ended.tally.outcome() == :won and @saved.change(best => best.enter(ended.tally))
    @stage = :at_card(ended, is_new_best)
  }
}
