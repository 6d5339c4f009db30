// What's done to a whole layer of bees at once, whether it's the surface or the one beneath it.
import ./bee { Bee, Senses, Temper, must_flip }

pub spec fn count_of(bees: [Bee], id: Int) -> Int { bees.count(bee => bee.id == id) }

pub fn energy_of(bees: [Bee]) -> Int { bees.sum(bee => bee.energy) }

pub fn hatch(first_id: Size, count: Size, temper_at: fn(Size) -> Temper) -> List<Bee> {
  claim result.size == count and energy_of(result) == 0
  claim every new in result { new.flipped_at == bee.long_ago }
  claim every id: Int {
    count_of(result, id) == (if first_id <= id < first_id + count { 1 } else { 0 })
  }

  var bees = List<Bee>()
  for place in 0..count { bees.push(Bee.new(first_id + place, temper_at(place))) }
  bees
}

// Returns the energy that the flips cost.
pub fn react(edit bees: [Bee], senses: [Senses], now: Int) -> Int {
  require senses.size == bees.size
  claim result >= 0 and result == energy_of(old bees) - energy_of(bees)
  claim every k, before in old bees {
    if must_flip(before, senses[k], now) { bees[k].flipped_at == now }
  }

  claim every k, before in old bees {
    if before.will_flip(senses[k], now) {
      is_fair_flip(before, bees[k], now) and bees[k].alarm == before.threat(senses[k], now)
    } else {
      identical(bees[k], before)
    }
  }

  var cost = 0
  for k, edit bee in bees { cost += bee.react(senses[k], now) }
  cost
}

// If the honey runs short, it goes to the first bees, who hang nearest to it at the top.
pub fn feed(edit bees: [Bee], edit honey: Int, portion: Size) {
  require honey >= 0
  claim honey >= 0 and honey + energy_of(bees) == old honey + energy_of(old bees)
  claim every k, before in old bees { has_only_eaten(before, bees[k]) }
  claim if honey > 0 {
    every k, before in old bees {
      bees[k].energy == min(before.energy + portion, bee.full_energy)
    }
  }

  for edit bee in bees { honey -= bee.eat(min(portion, honey)) }
}

// She waited out her pause, which is at least half a second, and paid for the flip.
pub spec fn is_fair_flip(before: Bee, after: Bee, now: Int) -> Bool {
  after.id == before.id
    and after.temper == before.temper
    and after.flipped_at == now
    and not before.is_recovering(now)
    and now - before.flipped_at >= before.temper.pause >= bee.ticks_per_second / 2
    and after.energy < before.energy
}

pub spec fn has_only_eaten(before: Bee, after: Bee) -> Bool {
  after.id == before.id
    and after.temper == before.temper
    and after.flipped_at == before.flipped_at
    and after.alarm == before.alarm
    and after.energy >= before.energy
}
