// How the hornet flies, and how the waves drive it off.
import shading { Vec2, mix, sin, vec2 }
import ./bee
import ./colony { Colony }
import ./comb
import ./layout
import ./sighting { Sighting, sight_range }

const top_speed: F32 = 90
const hovering_menace: F32 = 720

// A wave startles the hornet once this many bees are flipping within this distance of it.
const startling_flips = 14
const startle_range = 6 * layout.units_per_gap
const fright_seconds: F32 = 1.3

// One wave takes several ticks to pass, and only its arrival knocks the hornet back. So the fright
// has to have fallen below this before there's another knock.
const knockable_fright: F32 = 0.8

// To seize a forager, it has to be this far into a dive, this calm and this close.
const seizing_dive: F32 = 0.7
const seizing_fright: F32 = 0.2
const seizing_range: F32 = 5

// No bee can see a hornet that's this far outside the rim. It's a bee's sight and three gaps more,
// since `comb.inset` only gives a rough distance.
const unseen_beyond: F32 = F32(sight_range) / layout.units_per_gap + 3

// Where the hornet is asked to go, and whether to dive at the curtain.
pub data Steering { target: Vec2, is_diving: Bool = false }

// `dive` and `fright` run from 0 to 1, and `facing` is a direction.
pub type Hornet {
  pub readonly at: Vec2,
  pub readonly velocity: Vec2 = Vec2.zero(),
  pub readonly facing: Vec2 = vec2(0, -1),
  pub readonly dive: F32 = 0,
  pub readonly fright: F32 = 0,
}
  claim 0 <= @dive <= 1

pub fn Hornet.new(at: Vec2) -> Hornet {
  claim not is_in_dive(result)

  Hornet { at }
}

// It has dropped most of the way to the curtain.
pub spec fn is_in_dive(hornet: Hornet) -> Bool { hornet.dive > 0.7 }

pub fn Hornet.fly(edit self, steering: Steering, time: F32, seconds: F32) {
  proved require 0.001 <= seconds <= 0.1

  // It never begins a dive unless it's asked to.
  claim if is_in_dive(self) { steering.is_diving or is_in_dive(old self) }

  hover = vec2(sin(time * 2.3), sin(time * 3.1)) * (0.7 - @dive * 0.4)
  to_target = steering.target + hover - @at
  wanted = to_target.normalize_or_zero() * min(to_target.length() * 6, top_speed)
  @velocity = @velocity.mix(wanted, seconds * mix(14, 4, @fright))
  @at += @velocity * seconds
  @dive = mix(@dive, if steering.is_diving { 1 } else { 0 }, seconds * 8)
  @fright = max(@fright - seconds / fright_seconds, 0)

  // It looks where it's going, and otherwise hangs head up and leans toward the nest.
  interest =
    @velocity * 0.05 * (1 - @fright) + (comb.center - @at).normalize_or_zero() * 0.6 + vec2(0, -0.8)
  @facing = (@facing + interest * (seconds * 7)).normalize_or_zero()
}

// It's none while the hornet is too far from the nest for any bee to see.
pub fn Hornet.sighting(self) -> Sighting? {
  claim if result is some(seen) { seen.at == comb.to_point(@at) }

  // Over the nest, it looks bad enough to move any watchful bee who's ready and within eight gaps.
  claim if comb.covers(@at) { result is some(seen) and seen.menace >= 720 }

  if comb.inset(@at) < -unseen_beyond { return none }
  menace = mix(hovering_menace, bee.full_alarm, @dive)
  Sighting { at: comb.to_point(@at), menace: menace.to_int_clamped(0, bee.full_alarm) }
}

// It can only get at something on the curtain while it's diving, and has got over the last wave.
pub fn Hornet.can_seize(self, prey: Vec2) -> Bool {
  claim if result {
    is_in_dive(self) and @fright < 0.2 and (prey - @at).length() < 5
  }

  @dive > seizing_dive and @fright < seizing_fright and (prey - @at).length() < seizing_range
}

pub fn Hornet.jaws(self) -> Vec2 { @at + @facing * (3.6 - @dive * 0.8) }

// Recoils if a wave is passing under it. Returns whether that has just knocked it back.
pub fn Hornet.watch(edit self, colony: Colony) -> ignorable Bool {
  claim identical(self, Hornet { ..old self, velocity: @velocity, fright: @fright })
  claim if result {
    old @fright < 0.8 and @fright == 1
  } else {
    identical(@velocity, old @velocity)
  }

  here = comb.to_point(@at)
  var flips = 0, away = Vec2.zero()
  for place, point in colony.layout.points {
    is_flipping = colony.now - colony.surface[place].flipped_at <= 2
    if is_flipping and point.distance_squared(here) < startle_range * startle_range {
      flips += 1
      away += @at - comb.from_point(point)
    }
  }

  if flips < startling_flips { return false }

  is_knocked = @fright < knockable_fright
  if is_knocked {
    @velocity += (away + (@at - comb.center)).normalize_or_zero() * (16 + @dive * 16)
  }

  @fright = 1
  is_knocked
}
