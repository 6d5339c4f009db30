// The hornet, as the bees see it.
import ./bee { Alarm }
import ./layout { Point }

// No bee can make out the hornet from this far away.
pub const sight_range = 17 * layout.units_per_gap

// `menace` is how threatening the hornet looks to a bee directly under it.
pub data Sighting { at: Point, menace: Alarm }

pub spec fn is_seen(hornet: Sighting?, from: Point) -> Bool {
  hornet is some(seen) and seen.at.distance_squared(from) < sight_range * sight_range
}

// A bee right under the hornet feels all its menace, and one within eight gaps three quarters of
// it.
pub spec fn least_threat(seen: Sighting, from: Point) -> Int {
  if seen.at == from { return seen.menace }
  if seen.at.distance_squared(from) <= 800 * 800 { seen.menace * 3 / 4 } else { 0 }
}

// How threatening the hornet looks from a point. That fades to nothing at the edge of sight.
pub fn threat(hornet: Sighting?, from: Point) -> Alarm {
  claim if result > 0 { is_seen(hornet, from) }
  claim if hornet is some(seen) and seen.at == from { result == seen.menace }
  claim if hornet is some(seen) { result >= least_threat(seen, from) }

  seen = hornet else return 0
  nearness = max(sight_range * sight_range - seen.at.distance_squared(from), 0)
  seen.menace * nearness / (sight_range * sight_range)
}

test "the hornet looks less threatening from farther away" {
  hornet = Sighting { at: Point { x: 100, y: 200 }, menace: 800 }
  threats = [0, 850, 1700, 5000].map(gap => threat(hornet, Point { x: 100, y: 200 + gap }))
  expect threats == [800, 600, 0, 0]
}
