import ./bee { Alarm }
import ./sighting { Sighting }

fn menace(edit colony: Colony, at: Vec2, menace: Alarm, ticks: Int) {
  for _ in 0..ticks { colony.tick(Sighting { at: comb.to_point(at), menace }) }
}

// Leaves the colony alone for a while, and returns whether it's still flipping by then.
fn outlasts(edit colony: Colony, seconds: Int) -> Bool {
  for _ in 0..seconds * bee.ticks_per_second { colony.tick(none) }
  colony.surface.any(bee => bee.flipped_at == colony.now)
}

test "one glimpse of the hornet sends one ring over the whole nest" {
  var colony = found_colony()
  menace(edit colony, comb.center, 600, 1)
  expect not outlasts(edit colony, 3)
  expect colony.surface.all(bee => bee.flipped_at > 0)
  expect colony.surface.all(bee => bee.fatigue() < 70)
}

test "a close attack often leaves spirals, which turn long after a ring would have left the nest" {
  fresh = found_colony()
  lasting = [-24, -12, 0, 12, 24].count(x => {
    var colony = copy fresh
    menace(edit colony, vec2(F32(x), 26), 1000, 50)
    outlasts(edit colony, 6)
  })

  expect lasting >= 2
}
