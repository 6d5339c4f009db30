// Everything that moves, stepped together. Drawing it is left to picture.stet.
import random { Rng }
import shading { Vec2 }
import ./bee
import ./colony { Colony }
import ./comb
import ./nest
import ./sighting { Sighting }

pub const steps_per_second = 60
const steps_per_tick = steps_per_second / bee.ticks_per_second

// Trades are offered at this many random places in each tick, so that relief comes a bee at a time.
const offers_per_tick = 130

pub type World { pub readonly colony: Colony, rng: Rng, steps: Int = 0 }

pub fn World.new(seed: Int) -> World {
  World { colony: nest.found_colony(), rng: random.new(seed) }
}

pub fn World.time(self) -> F32 { F32(@steps) / steps_per_second }

// How much of the colony's current tick has passed, from 0 to 1.
pub fn World.into_tick(self) -> F32 { F32(@steps % steps_per_tick) / steps_per_tick }

pub fn World.step(edit self, pointer: Vec2?) {
  @steps += 1
  if @steps % steps_per_tick != 0 { return }

  @colony.tick(pointer.map(at => Sighting { at: comb.to_point(at), menace: 600 }))
  for _ in 0..offers_per_tick { _ = @colony.trade(@rng.below(@colony.size())) }
}
