// Everything that moves, stepped together. Drawing it is left to picture.stet.
import random { Rng }
import shading { Vec2 }
import ./bee
import ./colony { Colony }
import ./comb
import ./daylight { Daylight }
import ./forager { Forager, honey_per_load }
import ./hornet { Hornet, Steering, is_in_dive }
import ./instinct { Instinct, offstage }
import ./layout
import ./nest
import ./sighting

pub const steps_per_second = 60
pub const step_seconds: F32 = 1.0 / steps_per_second
const steps_per_tick = steps_per_second / bee.ticks_per_second

// Trades are offered at this many random places in each tick, so that relief comes a bee at a time.
const offers_per_tick = 130

const forager_count = 56
pub const drinking_seconds: F32 = 2.5

// No other forager can break the hornet's hold on one who's this close to it.
const grip_slack = 2 * layout.units_per_gap

pub data Robbery { at: Vec2, time: F32 }

// `traded_at` is the tick of each place's last trade, and `knocks` counts the times that a wave has
// knocked the hornet back.
pub type World {
  pub readonly colony: Colony,
  pub readonly hornet: Hornet,
  pub readonly foragers: List<Forager>,
  pub readonly traded_at: List<Int?>,
  pub readonly trades: Int = 0,
  pub readonly loads_delivered: Int = 0,
  pub readonly loads_stolen: Int = 0,
  pub readonly knocks: Int = 0,
  pub readonly last_robbery: Robbery? = none,
  instinct: Instinct = Instinct.new(),
  rng: Rng,
  steps: Int = 0,
}

// The colony's clock agrees with the world's, so its rules about seconds hold in both.
spec fn keeps_time(world: World) -> Bool {
  world.steps >= 0 and world.colony.now == world.steps * bee.ticks_per_second / steps_per_second
}

pub fn World.new(seed: Int, hornet_at: Vec2 = offstage) -> World {
  claim keeps_time(result)

  colony = nest.found_colony()
  traded_at = List<Int?>.filled(colony.size(), none)
  var rng = random.new(seed)
  foragers = List.filled_by(forager_count, _ => Forager.new(edit rng))
  World { colony, hornet: Hornet.new(hornet_at), foragers, traded_at, rng }
}

pub fn World.time(self) -> F32 { F32(@steps) / steps_per_second }

// How long ago a tick began, which includes the part of the current one that has passed.
pub fn World.ticks_since(self, tick: Int) -> F32 {
  F32(@colony.now - tick) + F32(@steps % steps_per_tick) / steps_per_tick
}

// The average energy of the surface bees within five gaps of a point, or 0 if there are none.
pub fn World.energy_near(self, at: Vec2) -> Int {
  (here, range) = (comb.to_point(at), 5 * layout.units_per_gap)
  var total = 0, count = 0
  for place, point in @colony.layout.points {
    if point.distance_squared(here) > range * range { continue }
    total += @colony.surface[place].energy
    count += 1
  }

  total / max(count, 1)
}

pub fn World.revive(edit self) {
  claim Colony.revive.calls.size == 1
  claim identical(self, World { ..old self, colony: @colony })
  claim if keeps_time(old self) { keeps_time(self) }

  @colony.revive()
}

// `steering` is none while the viewer leaves the hornet to itself.
pub fn World.step(edit self, steering: Steering?, may_rob: Bool = true) {
  claim @steps == old @steps + 1 and identical(@colony.layout, old @colony.layout)
  claim if keeps_time(old self) { keeps_time(self) }

  // The colony is told just what can be seen of the hornet, and sees none that's out of sight.
  claim before Colony.tick(_, seen) { last Hornet.sighting returned seen }
  claim @colony.hornet_last_seen == old @colony.hornet_last_seen
    or any point in @colony.layout.points { sighting.is_seen(@hornet.sighting(), point) }

  // The comb gains only the loads that come home, and gains all of them if it has room.
  spec room = max(old @colony.capacity() - old @colony.honey, 0)
  claim @colony.gathered - old @colony.gathered
    == min((@loads_delivered - old @loads_delivered) * honey_per_load, room)

  // Only a diving hornet robs, and one that the viewer steers doesn't dive until they say so.
  claim @loads_stolen == old @loads_stolen or is_in_dive(@hornet)
  claim if steering is some(asked) and not asked.is_diving and not is_in_dive(old @hornet) {
    not is_in_dive(@hornet) and @loads_stolen == old @loads_stolen
  }

  claim 0 <= @loads_stolen - old @loads_stolen <= if may_rob { 1 } else { 0 }
  claim 0 <= @knocks - old @knocks <= 1

  @steps += 1
  if steering is not none { @instinct.interrupt() }
  @hornet.fly(steering else @instinct.steer(@foragers, step_seconds), @time(), step_seconds)
  @move_foragers()
  @let_hornet_rob(may_rob: may_rob)
  if @steps % steps_per_tick == 0 { @tick() }
}

fn World.move_foragers(edit self) {
  // A load comes home for each forager whose dance has just ended, and for no other.
  claim @foragers.size == old @foragers.size
  claim @loads_delivered - old @loads_delivered
    == range_list(0, @foragers.size).count(k => has_left((old @foragers)[k], @foragers[k]))

  time = @time()
  night = Daylight.at(time).night
  for edit forager in @foragers {
    if forager.step(edit @rng, night, time, step_seconds) {
      @colony.store(honey_per_load)
      @loads_delivered += 1
    }
  }
}

spec fn has_left(before: Forager, after: Forager) -> Bool {
  before.errand is :dancing(_) and after.errand is :leaving
}

// The hornet holds one forager at a time, and has to drink her load before it takes another.
fn World.let_hornet_rob(edit self, may_rob: Bool = true) {
  claim may_rob or @loads_stolen == old @loads_stolen
  claim @loads_stolen == old @loads_stolen
    or (@loads_stolen == old @loads_stolen + 1
      and any prey in old @foragers { prey.errand is :dancing(_) and @hornet.can_seize(prey.at) })

  // The one who's robbed is in its reach, and it passes over none who's much nearer.
  claim every k, before in old @foragers {
    if has_left(before, @foragers[k]) {
      @hornet.can_seize(before.at)
        and every other in old @foragers { not is_passed_over(other, before, @hornet) }
    }
  }

  // No forager loses her load without its being counted as stolen.
  claim every k, before in old @foragers {
    identical(@foragers[k].errand, before.errand)
      or (has_left(before, @foragers[k]) and @loads_stolen > old @loads_stolen)
  }

  time = @time()
  is_drinking = @last_robbery is some(robbery) and time - robbery.time < drinking_seconds
  seized = if may_rob { prey_of(@hornet, @foragers) } else { none }
  for k, edit forager in @foragers {
    invariant @loads_stolen == old @loads_stolen
      or (@loads_stolen == old @loads_stolen + 1 and seized is some(prey) and prey < k)

    if forager.struggle(edit @rng, seized == k and not is_drinking, step_seconds) {
      @loads_stolen += 1
      @last_robbery = Robbery { at: forager.at, time }
    }
  }
}

// The nearest dancer in the hornet's reach. One whom it already holds gets some slack, or two who
// danced side by side would keep freeing each other.
fn prey_of(hornet: Hornet, foragers: [Forager]) -> Int? {
  claim (result is none) == not foragers.any(forager => is_in_reach(forager, hornet))
  claim if result is some(k) {
    0 <= k < foragers.size
      and is_in_reach(foragers[k], hornet)
      and every other in foragers { not is_passed_over(other, foragers[k], hornet) }
  }

  here = comb.to_point(hornet.at)
  var nearest: Int? = none, least = 0
  for k, forager in foragers {
    invariant (nearest is none) == not foragers[..k].any(other => is_in_reach(other, hornet))
    invariant if nearest is some(best) {
      0 <= best < k
        and is_in_reach(foragers[best], hornet)
        and comb.to_point(foragers[best].at).distance_squared(here)
          <= least + grip_slack * grip_slack
    }

    invariant every j in 0..k {
      if is_in_reach(foragers[j], hornet) {
        least <= comb.to_point(foragers[j].at).distance_squared(here)
      }
    }

    if not is_in_reach(forager, hornet) { continue }
    slack = if forager.drained > 0 { grip_slack * grip_slack } else { 0 }
    remoteness = comb.to_point(forager.at).distance_squared(here) - slack
    if nearest is none or remoteness < least { (nearest, least) = (k, remoteness) }
  }

  nearest
}

fn is_in_reach(forager: Forager, hornet: Hornet) -> Bool {
  forager.errand is :dancing(_) and hornet.can_seize(forager.at)
}

// Comparing the squares like this allows at most two gaps between the distances themselves.
spec fn is_passed_over(other: Forager, robbed: Forager, hornet: Hornet) -> Bool {
  here = comb.to_point(hornet.at)
  other.errand is :dancing(_)
    and hornet.can_seize(other.at)
    and comb.to_point(robbed.at).distance_squared(here)
      > comb.to_point(other.at).distance_squared(here) + 200 * 200
}

fn World.tick(edit self) {
  claim before Colony.tick(_, seen) { seen == old @hornet.sighting() }

  @colony.tick(@hornet.sighting())
  if @hornet.watch(@colony) { @knocks += 1 }
  for _ in 0..offers_per_tick {
    place = @rng.below(@colony.size())
    if @colony.trade(place) {
      @traded_at[place] = @colony.now
      @trades += 1
    }
  }
}
