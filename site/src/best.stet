// The fastest win, which the browser keeps.
import json { Json }
import ./tally { Tally }

// Times are compared as they're shown, so two that read the same are a tie.
type Tenths = Int where it > 0

pub type Best { pub readonly tenths: Tenths? = none }
pub Best is Json

pub fn Best.new() -> Best { Best {} }

// Returns whether this hunt is the new best.
pub fn Best.enter(edit self, tally: Tally) -> Bool {
  claim if result {
    tally.loads == 6 and @tenths == tally.tenths()
  } else {
    identical(self, old self)
  }

  claim if old @tenths is some(before) {
    if result { tally.tenths() < before }
  }

  claim if tally.loads == 6 and tally.tenths() > 0 {
    @tenths is some(after) and after <= tally.tenths()
  }

  time = Tenths.of(tally.tenths()) else return false
  if tally.outcome() != :won or (@tenths is some(fastest) and fastest <= time) { return false }
  @tenths = time
  true
}
