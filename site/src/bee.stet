// One bee: what she signals to her neighbors, and how she weighs a threat against her fatigue.
// Time is counted in ticks of the colony's clock.

pub const ticks_per_second = 20

pub const full_energy = 1000
pub const full_alarm = 1000

// After a flip, a bee can't flip again for this many ticks. It's never under half a second.
pub type Pause = Int where ticks_per_second / 2 <= it <= ticks_per_second

// What sets one bee apart from another.
pub data Temper { is_watchful: Bool, pause: Pause }

// Her neighbors can copy a flip for this many ticks after it begins.
pub const flip_visible_for = 2

// Each tick that an alarm spends in passing from bee to bee takes this much off it.
pub const alarm_fade = 3

// A bee flips harder, and so spends more, the more plainly she sees the hornet.
pub const least_flip_cost = 5
const greatest_extra_cost = 115

// A bee gives up her place in the thick of an attack only when she's exhausted. In a lull, she goes
// as soon as she's peckish. Either way, the one who relieves her has to be rested.
const exhausted_energy = 300
const peckish_energy = 850
const rested_energy = 900
const lull = 6 * ticks_per_second

// Each time that a bee's fatigue grows by this much, her pause grows by a tick, up to four. It's
// tuned so that waves break into a few long spirals, and not into many fragments.
const fatigue_per_extra_tick = 210

// A watchful bee who sees a threat this great flips again as soon as she can. She waits a tick
// longer for each step by which it falls short.
const urgent_threat = 800
const threat_step = 25

pub const long_ago = -1000

pub type Energy = Int where 0 <= it <= full_energy
pub type Alarm = Int where 0 <= it <= full_alarm

// What a bee notices in one tick: how threatening the hornet looks from where she hangs, and the
// strongest alarm among her neighbors' flips. Each is 0 if there's nothing to see.
pub data Senses { hornet: Alarm, neighbors: Alarm }

// `alarm` is how alarmed she was at her last flip.
pub type Bee {
  pub readonly id: Int,
  pub readonly temper: Temper,
  pub readonly energy: Energy = 0,
  pub readonly alarm: Alarm = 0,
  pub readonly flipped_at: Int = long_ago,
}

// A new bee has no energy, so all that she ever spends is what she has eaten.
pub fn Bee.new(id: Int, temper: Temper) -> Bee {
  claim result.id == id and result.energy == 0 and result.alarm == 0
  claim result.temper == temper and result.flipped_at == long_ago

  Bee { id, temper }
}

pub fn Bee.fatigue(self) -> Energy { full_energy - @energy }

// Eats as much of what's offered as she has room for, and returns how much that was.
pub fn Bee.eat(edit self, offered: Size) -> Energy {
  claim result == min(offered, full_energy - old @energy)
  claim identical(self, Bee { ..old self, energy: old @energy + result })

  eaten = min(offered, @fatigue())
  @energy += eaten
  eaten
}

// The alarm that her neighbors can pick up from her.
pub fn Bee.signal(self, now: Int) -> Alarm {
  age = now - @flipped_at
  if 1 <= age <= flip_visible_for { max(@alarm - alarm_fade * age, 0) } else { 0 }
}

// A tired bee needs longer than her temper's pause.
fn Bee.pause(self) -> Int { @temper.pause + @fatigue() / fatigue_per_extra_tick }

pub fn Bee.is_recovering(self, now: Int) -> Bool { now - @flipped_at < @pause() }

// Only a watchful bee starts a wave, and the others pay the hornet no heed until a neighbor flips.
// She lets the last wave get clear first, for less time the worse the hornet looks.
pub fn Bee.threat(self, senses: Senses, now: Int) -> Alarm {
  if senses.neighbors > 0 { return max(senses.hornet, senses.neighbors) }
  patience = @pause() + max(urgent_threat - senses.hornet, 0) / threat_step
  if @temper.is_watchful and now - @flipped_at >= patience { senses.hornet } else { 0 }
}

// The threat that it takes to move her.
pub fn Bee.reluctance(self) -> Alarm { @fatigue() * 2 / 3 }

pub fn flip_cost(senses: Senses) -> Energy {
  claim result >= least_flip_cost

  least_flip_cost + senses.hornet * greatest_extra_cost / full_alarm
}

pub fn Bee.will_flip(self, senses: Senses, now: Int) -> Bool {
  // The more tired she is, the more it takes to move her.
  claim if result { outweighs(max(senses.hornet, senses.neighbors), self) }

  not @is_recovering(now) and @energy >= flip_cost(senses) and @threat(senses, now) > @reluctance()
}

// Whatever moves a tired bee would have moved her when she had more energy.
pub proof fn fatigue_never_emboldens(tired: Bee, fresher: Bee, senses: Senses, now: Size) {
  require tired.temper == fresher.temper and long_ago <= tired.flipped_at == fresher.flipped_at
  require tired.energy <= fresher.energy
  claim if tired.will_flip(senses, now) { fresher.will_flip(senses, now) }
}

// She has at least a fifth of her energy, and has been still for three seconds.
pub spec fn is_ready(bee: Bee, now: Int) -> Bool {
  5 * bee.energy >= full_energy and now - bee.flipped_at >= 3 * ticks_per_second
}

// The alarm is more than two thirds of her fatigue.
pub spec fn outweighs(alarm: Int, bee: Bee) -> Bool { 3 * alarm > 2 * (full_energy - bee.energy) }

// She's ready, and has noticed something that she heeds.
pub spec fn must_flip(bee: Bee, senses: Senses, now: Int) -> Bool {
  is_ready(bee, now)
    and (outweighs(senses.neighbors, bee)
      or (bee.temper.is_watchful and outweighs(senses.hornet, bee)))
}

// Flips if she's able and willing, and returns the energy that it cost her.
pub fn Bee.react(edit self, senses: Senses, now: Int) -> Energy {
  claim @energy == old @energy - result
  claim if (old self).will_flip(senses, now) {
    result == flip_cost(senses) and @flipped_at == now and @alarm == (old self).threat(senses, now)
  } else {
    result == 0 and identical(self, old self)
  }

  claim @id == old @id and @temper == old @temper
  claim if must_flip(old self, senses, now) { @flipped_at == now }

  if not @will_flip(senses, now) { return 0 }
  cost = flip_cost(senses)
  @alarm = @threat(senses, now)
  @energy -= cost
  @flipped_at = now
  cost
}

pub fn Bee.wants_relief(self, now: Int) -> Bool {
  @energy < (if now - @flipped_at > lull { peckish_energy } else { exhausted_energy })
}

pub fn Bee.is_rested(self) -> Bool { @energy >= rested_energy }
