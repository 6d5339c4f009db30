// A forager, who brings a load of nectar home, dances on the curtain, and then hands it over.
import math { tau }
import random { Rng }
import shading { Vec2, direction, mix, sin, smoothstep, vec2 }
import ./comb

pub const honey_per_load = 17_500

pub const dance_seconds: F32 = 4.5
const robbery_seconds: F32 = 0.6
const cruising_speed: F32 = 30

// The flowers are this far off, and she has reached them once she's within their radius.
const flower_distance: F32 = 125
const flower_radius: F32 = 5

// A wide or a tall window shows the flowers, so she fades over the last second of her way there.
const fading_distance = cruising_speed

pub type Errand = at_flowers(seconds_left: F32) | returning | dancing(seconds: F32) | leaving

// `spot` is where she lands on the curtain, and `flowers` is where she flies to. `drained` is how
// near the hornet is to taking her load, from 0 to 1.
pub type Forager {
  pub readonly errand: Errand,
  pub readonly at: Vec2,
  pub readonly velocity: Vec2 = Vec2.zero(),
  pub readonly spot: Vec2,
  pub readonly seed: F32,
  pub readonly drained: F32 = 0,
  flowers: Vec2,
}

// She begins somewhere in her round, so that the foragers don't all come home together.
pub fn Forager.new(edit rng: Rng) -> Forager {
  (spot, flowers) = (pick_spot(edit rng), pick_flowers(edit rng))
  seed = F32(rng.float())
  if rng.chance(0.5) {
    return Forager { errand: :at_flowers(seed * 12), at: flowers, spot, seed, flowers }
  }

  Forager { errand: :returning, at: spot.mix(flowers, F32(rng.float())), spot, seed, flowers }
}

// Most foragers land near the rim.
fn pick_spot(edit rng: Rng) -> Vec2 {
  loop {
    spot = vec2((F32(rng.float()) * 2 - 1) * comb.half_width, 4 + F32(rng.float()) * comb.height)
    if comb.inset(spot) > 3 and (comb.inset(spot) < 16 or rng.chance(0.3)) { return spot }
  }
}

// The flowers are to either side or below, and never above the branch.
fn pick_flowers(edit rng: Rng) -> Vec2 {
  comb.center + direction(F32(rng.float()) * tau / 2) * flower_distance
}

pub fn Forager.is_laden(self) -> Bool { @errand is :returning | :dancing(_) }

// How much of her can be seen, from 0 at the flowers to 1 for most of her round.
pub fn Forager.opacity(self) -> F32 {
  smoothstep(0, fading_distance, (@at - @flowers).length() - flower_radius)
}

// Returns whether she has just handed over her load. Flowers are slower to find by night.
pub fn Forager.step(edit self, edit rng: Rng, night: F32, time: F32, seconds: F32) -> Bool {
  // She hands over a load just as her dance ends, and only gets another at the flowers.
  claim result == (old @errand is :dancing(_) and @errand is :leaving)
  claim if @errand is :dancing(_) { old @errand is :returning | :dancing(_) }
  claim if @errand is :returning { old @errand is :at_flowers(_) | :returning }
  claim if @errand is :leaving { old @errand is :dancing(_) | :leaving }
  claim if @errand is :at_flowers(_) { old @errand is :leaving | :at_flowers(_) }

  match @errand {
    :at_flowers(left) if left > 0 => @errand = :at_flowers(left - seconds * (1 - night * 0.7))
    :at_flowers(_) => (@errand, @spot) = (:returning, pick_spot(edit rng))
    :returning => if @fly_to(@spot, time, seconds) < 0.5 { @errand = :dancing(0) }
    :dancing(danced) if danced < dance_seconds => @dance(danced + seconds, seconds)
    :dancing(_) => {
      @leave(edit rng)
      return true
    }
    :leaving => if @fly_to(@flowers, time, seconds) < flower_radius {
      @errand = :at_flowers(1 + F32(rng.float()) * 6)
    }
  }

  false
}

// Returns whether the hornet has just taken her load. She's too quick for it in the air, and on the
// curtain it has to keep hold of her for a moment.
pub fn Forager.struggle(edit self, edit rng: Rng, is_seized: Bool, seconds: F32) -> Bool {
  claim if result {
    is_seized and old @errand is :dancing(_) and @errand is :leaving
  }

  claim if not result { identical(@errand, old @errand) }

  @drained = if is_seized and @errand is :dancing(_) {
    @drained + seconds / robbery_seconds
  } else {
    0
  }

  if @drained < 1 { return false }
  @leave(edit rng)
  true
}

fn Forager.leave(edit self, edit rng: Rng) {
  (@errand, @flowers, @drained) = (:leaving, pick_flowers(edit rng), 0)
}

// She weaves on her way, and slows as she arrives. Returns the distance that's left.
fn Forager.fly_to(edit self, goal: Vec2, time: F32, seconds: F32) -> F32 {
  distance = (goal - @at).length()
  weave = sin(time * mix(1.6, 3, @seed) + @seed * 60) * 0.55
  wanted = (goal - @at).normalize_or_zero().rotate(direction(weave))
    * min(2 + distance * 1.8, cruising_speed)
  @velocity = @velocity.mix(wanted, seconds * 7)
  @at += @velocity * seconds
  distance
}

// The waggle dance is a figure of eight.
fn Forager.dance(edit self, danced: F32, seconds: F32) {
  eight = vec2(sin(danced * 2.4) * 1.3, sin(danced * 4.8) * 0.8).rotate(direction(@seed * tau))
  @velocity = (@spot + eight - @at) * 10
  @at += @velocity * seconds
  @errand = :dancing(danced)
}
