import math
import ./bee { Alarm }
import ./sighting { Sighting }

fn menace(edit colony: Colony, at: Vec2, menace: Alarm, ticks: Int) {
  for _ in 0..ticks { colony.tick(Sighting { at: comb.to_point(at), menace }) }
}

// Leaves the colony alone for a while, and returns whether it's still flipping by then.
fn outlasts(edit colony: Colony, seconds: Int) -> Bool {
  for _ in 0..seconds * bee.ticks_per_second { colony.tick(none) }
  colony.surface.any(bee => bee.flipped_at == colony.now)
}

test "one glimpse of the hornet sends one ring over the whole nest" {
  var colony = found_colony()
  menace(edit colony, comb.center, 600, 1)
  expect not outlasts(edit colony, 3)
  expect colony.surface.all(bee => bee.flipped_at > 0)
  expect colony.surface.all(bee => bee.fatigue() < 70)
}

test "a close attack often leaves spirals, which turn long after a ring would have left the nest" {
  fresh = found_colony()
  lasting = [-24, -12, 0, 12, 24].count(x => {
    var colony = copy fresh
    menace(edit colony, vec2(F32(x), 26), 1000, 50)
    outlasts(edit colony, 6)
  })

  expect lasting >= 2
}

// Walks round a circle, and counts the wave fronts that it crosses, with a sign for their heading.
// A ring that goes into the circle also comes out, so only a wave that ends inside leaves a count.
fn net_fronts(colony: Colony, middle: Vec2) -> Int {
  flips = List.filled_by(40, k => {
    at = comb.to_point(middle + shading.direction(F32(k) * math.tau / 40) * 7)
    var nearest = 0
    for place, point in colony.layout.points {
      if point.distance_squared(at) < colony.layout.points[nearest].distance_squared(at) {
        nearest = place
      }
    }

    colony.surface[nearest].flipped_at
  })

  var net = 0
  for k, flip in flips {
    jump = flips[(k + 1) % flips.size] - flip
    if jump > 5 { net += 1 } else if jump < -5 { net -= 1 }
  }

  net
}

// Whether one wave's end stays inside the same circle for three seconds, turning the same way.
fn has_spiral(edit colony: Colony) -> Bool {
  middles = List.filled_by(45, k => vec2(F32(k % 9) * 6 - 24, F32(k / 9) * 6 + 14))
  var turns = List.filled(middles.size, 0)
  for _ in 0..6 {
    for _ in 0..bee.ticks_per_second / 2 { colony.tick(none) }
    if not colony.surface.any(bee => bee.flipped_at == colony.now) { return false }
    for k, middle in middles { turns[k] += net_fronts(colony, middle).clamp(-1, 1) }
  }

  turns.any(turn => turn.abs() == 6)
}

test "the waves that a close attack leaves turn about a loose end, and a ring has none" {
  fresh = found_colony()
  spirals = [-24, -12, 0, 12, 24].count(x => {
    var colony = copy fresh
    menace(edit colony, vec2(F32(x), 26), 1000, 50)
    outlasts(edit colony, 3) and has_spiral(edit colony)
  })

  expect spirals >= 2

  var colony = copy fresh
  menace(edit colony, comb.center, 600, 1)
  for _ in 0..20 {
    colony.tick(none)
    expect net_fronts(colony, comb.center + vec2(12, 0)) == 0
  }
}
