import ./nest

fn fly_for(edit hornet: Hornet, steering: Steering, steps: Int) {
  for k in 0..steps { hornet.fly(steering, F32(k) / 60, 1.0 / 60.0) }
}

test "the hornet flies to its target, and looks worse when it dives" {
  var hornet = Hornet.new(vec2(-60, 0))
  fly_for(edit hornet, Steering { target: vec2(20, 30) }, 120)
  expect (hornet.at - vec2(20, 30)).length() < 1.5
  expect hornet.sighting()?.menace == 720

  fly_for(edit hornet, Steering { target: vec2(20, 30), is_diving: true }, 60)
  expect hornet.sighting() is some(seen) and seen.menace > 990
}

test "it can seize what's close by, from soon after a dive begins until soon after it ends" {
  var hornet = Hornet.new(vec2(20, 30))
  fly_for(edit hornet, Steering { target: vec2(20, 30) }, 60)
  expect not hornet.can_seize(hornet.at)

  fly_for(edit hornet, Steering { target: vec2(20, 30), is_diving: true }, 12)
  expect hornet.can_seize(hornet.at + vec2(4.9, 0))
  expect not hornet.can_seize(hornet.at + vec2(0, 5.1))

  fly_for(edit hornet, Steering { target: vec2(20, 30), is_diving: true }, 60)
  fly_for(edit hornet, Steering { target: vec2(20, 30) }, 3)
  expect not hornet.can_seize(hornet.at)
}

test "after a fright it can't seize anything for about a second" {
  var hornet = Hornet { at: vec2(20, 30), dive: 1, fright: 1 }
  dive = Steering { target: hornet.at, is_diving: true }
  fly_for(edit hornet, dive, 57)
  expect not hornet.can_seize(hornet.at)
  fly_for(edit hornet, dive, 9)
  expect hornet.can_seize(hornet.at)
}

test "a wave startles the hornet as it passes under it, and not before" {
  var colony = nest.found_colony(), hornet = Hornet.new(vec2(30, 20))
  colony.tick(Hornet.new(vec2(-30, 20)).sighting())
  var startled_at: Int? = none
  while startled_at is none and colony.now < 100 {
    colony.tick(none)
    hornet.watch(colony)
    if hornet.fright > 0 { startled_at = colony.now }
  }

  expect startled_at is some(tick) and 20 < tick < 45
  expect hornet.velocity.x > 10
}

// A glimpse of the hornet at the middle sends just one ring, as nest.tests shows.
test "one wave is one knock, though it takes several ticks to pass" {
  var colony = nest.found_colony(), hornet = Hornet.new(vec2(30, 20))
  colony.tick(Sighting { at: comb.to_point(comb.center), menace: 600 })
  var knocks = 0, frightening_ticks = 0
  for _ in 0..100 {
    colony.tick(none)
    fly_for(edit hornet, Steering { target: vec2(30, 20) }, 3)
    if hornet.watch(colony) { knocks += 1 }
    if hornet.fright == 1 { frightening_ticks += 1 }
  }

  expect knocks == 1 and frightening_ticks > 2
}

test "a hornet that's left out of the colony's tick is one that no bee could have seen" {
  points = comb.hang_curtain().points
  for k in 0..2000 {
    at = vec2(F32(k % 50) * 3 - 75, F32(k / 50) * 3 - 35)
    if Hornet.new(at).sighting() is not none { continue }
    unseen = Sighting { at: comb.to_point(at), menace: bee.full_alarm }
    expect points.all(point => sighting.threat(unseen, point) == 0)
  }
}

test "a hornet at the very edge of any bee's sight isn't left out" {
  range = F32(sighting.sight_range) / layout.units_per_gap
  for point in comb.hang_curtain().points {
    for k in 0..63 {
      at = comb.from_point(point) + shading.direction(F32(k) / 10) * range
      expect Hornet.new(at).sighting()?.at == comb.to_point(at)
    }
  }
}
