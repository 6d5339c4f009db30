// One bee: what she signals to her neighbors, and how she weighs a threat against her fatigue.
// Time is counted in ticks of the colony's clock.

pub const ticks_per_second = 30

pub const full_energy = 1000
pub const full_alarm = 1000

// After a flip, a bee can't flip again for this many ticks.
pub const recovery_pause = 15

// Her neighbors can copy a flip for this many ticks after it begins.
pub const flip_visible_for = 2

// Each tick that an alarm spends in passing from bee to bee takes this much off it.
pub const alarm_fade = 3

// A bee flips harder, and so spends more, the more plainly she sees the hornet.
pub const least_flip_cost = 8
const greatest_extra_cost = 90

// A bee gives up her place in the thick of an attack only when she's exhausted. In a lull, she goes
// as soon as she's peckish. Either way, the one who relieves her has to be rested.
const exhausted_energy = 300
const peckish_energy = 850
const rested_energy = 900
const lull = 6 * ticks_per_second

const long_ago = -1000

pub type Energy = Int where 0 <= it <= full_energy
pub type Alarm = Int where 0 <= it <= full_alarm

// What a bee notices in one tick: how threatening the hornet looks from where she hangs, and the
// strongest alarm among her neighbors' flips. Each is 0 if there's nothing to see.
pub data Senses { hornet: Alarm, neighbors: Alarm }

// `alarm` is how alarmed she was at her last flip.
pub type Bee {
  pub readonly id: Int,
  pub readonly is_watchful: Bool,
  pub readonly energy: Energy = 0,
  pub readonly alarm: Alarm = 0,
  pub readonly flipped_at: Int = long_ago,
}

// A new bee has no energy, so all that she ever spends is what she has eaten.
pub fn Bee.new(id: Int, is_watchful: Bool) -> Bee {
  claim result.id == id and result.energy == 0 and result.alarm == 0 and result.flipped_at < 0

  Bee { id, is_watchful }
}

pub fn Bee.fatigue(self) -> Energy { full_energy - @energy }

// Eats as much of what's offered as she has room for, and returns how much that was.
pub fn Bee.eat(edit self, offered: Size) -> Energy {
  claim result == min(offered, full_energy - old @energy)
  claim identical(self, Bee { ..old self, energy: old @energy + result })

  eaten = min(offered, @fatigue())
  @energy += eaten
  eaten
}

// The alarm that her neighbors can pick up from her.
pub fn Bee.signal(self, now: Int) -> Alarm {
  age = now - @flipped_at
  if 1 <= age <= flip_visible_for { max(@alarm - alarm_fade * age, 0) } else { 0 }
}

pub fn Bee.is_recovering(self, now: Int) -> Bool { now - @flipped_at < recovery_pause }

// Only a watchful bee starts a wave. The others pay the hornet no heed until a neighbor flips.
pub fn Bee.threat(self, senses: Senses) -> Alarm {
  if @is_watchful or senses.neighbors > 0 { max(senses.hornet, senses.neighbors) } else { 0 }
}

// The threat that it takes to move her. It grows with her fatigue, and is higher for a moment after
// her pause. So a wave that follows too closely on another breaks, and its loose ends curl into
// spirals.
pub fn Bee.reluctance(self, now: Int) -> Int {
  claim result >= 0

  stiffness = max(recovery_pause + 12 - (now - @flipped_at), 0) * 60
  @fatigue() * 2 / 3 + stiffness
}

pub fn flip_cost(senses: Senses) -> Energy {
  claim result >= least_flip_cost

  least_flip_cost + senses.hornet * greatest_extra_cost / full_alarm
}

pub fn Bee.will_flip(self, senses: Senses, now: Int) -> Bool {
  not @is_recovering(now) and @energy >= flip_cost(senses) and @threat(senses) > @reluctance(now)
}

// Flips if she's able and willing, and returns the energy that it cost her.
pub fn Bee.react(edit self, senses: Senses, now: Int) -> Energy {
  claim @energy == old @energy - result
  claim if (old self).will_flip(senses, now) {
    result == flip_cost(senses) and @flipped_at == now and @alarm == @threat(senses)
  } else {
    result == 0 and identical(self, old self)
  }

  claim @id == old @id and @is_watchful == old @is_watchful

  if not @will_flip(senses, now) { return 0 }
  cost = flip_cost(senses)
  @energy -= cost
  @alarm = @threat(senses)
  @flipped_at = now
  cost
}

pub fn Bee.wants_relief(self, now: Int) -> Bool {
  @energy < (if now - @flipped_at > lull { peckish_energy } else { exhausted_energy })
}

pub fn Bee.is_rested(self) -> Bool { @energy >= rested_energy }
