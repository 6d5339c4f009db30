// The colony: a curtain of bees, two deep, and the honey that feeds them. Other modules can only
// change it through these methods, so its rules hold whatever they do.
import ./bee { Alarm, Bee, Senses, Temper }
import ./layer { count_of, energy_of, feed, has_only_eaten, hatch, is_fair_flip, react }
import ./layout { Layout }
import ./sighting { Sighting }

// The comb holds this much honey for each place in the curtain. Honey is measured by the energy
// that it gives.
const comb_per_place = 2400
const first_honey_per_place = 2 * bee.full_energy + comb_per_place * 3 / 4

// A bee beneath the surface eats this much in a tick.
const mouthful = 1

// Each place has a bee on the surface and another beneath her. `gathered` is all the honey that the
// comb has ever been given, and `spent` is all the energy that has gone into flips.
// `hornet_last_seen` is the last tick in which any bee could make out the hornet.
pub type Colony {
  pub readonly layout: Layout,
  pub readonly surface: List<Bee>,
  pub readonly beneath: List<Bee>,
  pub readonly honey: Int,
  pub readonly gathered: Int,
  pub readonly spent: Int = 0,
  pub readonly now: Int = 0,
  pub readonly hornet_last_seen: Int = 0,
} where surface.size == layout.points.size and beneath.size == layout.points.size
  // All the honey ever gathered is still in the comb, is in a bee, or was spent on flips.
  claim @honey + energy_of(@surface) + energy_of(@beneath) + @spent == @gathered
  claim @honey >= 0 and @spent >= 0
  // Every bee is in exactly one place. None is ever lost, and none is ever copied.
  claim every id in 0..2 * @surface.size { count_of(@surface, id) + count_of(@beneath, id) == 1 }
  // The bees can't keep each other alarmed for ever. None flips over 17 seconds after the hornet
  // was last seen.
  claim every outer in @surface {
    outer.flipped_at <= @hornet_last_seen + 17 * bee.ticks_per_second
  }
  claim every outer in @surface { has_faded(outer.alarm, outer.flipped_at, @hornet_last_seen) }
  claim every inner in @beneath { has_faded(inner.alarm, inner.flipped_at, @hornet_last_seen) }
  claim 0 <= @hornet_last_seen <= @now

// An alarm has lost at least its fade for each tick since the hornet was there to raise it.
spec fn has_faded(alarm: Int, at: Int, hornet_last_seen: Int) -> Bool {
  alarm <= bee.full_alarm - bee.alarm_fade * (at - hornet_last_seen)
}

// `temper_at` gives the temper of the two bees at each place. The bees begin by eating their fill.
pub fn Colony.new(take curtain: Layout, temper_at: fn(Size) -> Temper) -> Colony {
  // There's no flip to copy until the hornet causes one.
  claim result.now == 0 and result.spent == 0
  claim every new in result.surface + result.beneath { new.flipped_at == bee.long_ago }

  size = curtain.size()
  var surface = hatch(0, size, temper_at)
  var beneath = hatch(size, size, temper_at)
  gathered = size * first_honey_per_place
  var honey = gathered
  feed(edit surface, edit honey, bee.full_energy)
  feed(edit beneath, edit honey, bee.full_energy)
  Colony { layout: curtain, surface, beneath, honey, gathered }
}

pub fn Colony.size(self) -> Size {
  claim result == @surface.size

  @layout.size()
}

pub fn Colony.capacity(self) -> Int { @size() * comb_per_place }

// Adds a forager's load to the comb, or as much of it as fits.
pub fn Colony.store(edit self, load: Size) {
  spec added = max(min(load, old @capacity() - old @honey), 0)
  claim identical(self, Colony {
    ..old self,
    honey: old @honey + added,
    gathered: old @gathered + added,
  })

  fits = max(min(load, @capacity() - @honey), 0)
  @honey += fits
  @gathered += fits
}

// Lets every bee eat her fill at once. If the honey runs short, the surface has it first.
pub fn Colony.revive(edit self) {
  // Every bee keeps her place and her last flip, and none loses energy.
  claim every place, after in @surface { has_only_eaten((old @surface)[place], after) }
  claim every place, after in @beneath { has_only_eaten((old @beneath)[place], after) }

  // No honey is added, so all that the bees gain comes out of the comb.
  claim identical(self, Colony { ..old self, surface: @surface, beneath: @beneath, honey: @honey })

  // Only an empty comb leaves a bee hungry.
  claim @honey == 0 or (are_full(@surface) and are_full(@beneath))
  claim are_full(@surface) or energy_of(@beneath) == energy_of(old @beneath)

  feed(edit @surface, edit @honey, bee.full_energy)
  feed(edit @beneath, edit @honey, bee.full_energy)
}

spec fn are_full(bees: [Bee]) -> Bool {
  every fed in bees { fed.energy == bee.full_energy }
}

// Has a tired bee on the surface change places with the one beneath her, if that one is rested.
// Returns whether they did.
pub fn Colony.trade(edit self, place: Int) -> Bool {
  require 0 <= place < @size()
  spec outer = old @surface[place]
  spec inner = old @beneath[place]
  claim result == (outer.wants_relief(@now) and inner.is_rested())
  claim if result {
    identical(@surface[place], inner) and identical(@beneath[place], outer)
  } else {
    identical(self, old self)
  }

  claim every other in 0..@size() {
    other == place
      or (identical(@surface[other], (old @surface)[other])
        and identical(@beneath[other], (old @beneath)[other]))
  }

  claim identical(self, Colony { ..old self, surface: @surface, beneath: @beneath })

  // A bee with under three tenths of her energy is always relieved by one with nine tenths.
  claim if outer.energy * 10 < bee.full_energy * 3 and inner.energy * 10 >= bee.full_energy * 9 {
    result
  }

  // A trade never leaves the surface weaker.
  claim if result { @surface[place].energy > outer.energy }

  if not (@surface[place].wants_relief(@now) and @beneath[place].is_rested()) { return false }
  swap(edit @surface[place], edit @beneath[place])
  true
}

// Moves on by one tick, in which the bees on the surface may flip and those beneath them eat.
pub fn Colony.tick(edit self, hornet: Sighting?) {
  claim @now == old @now + 1 and @gathered == old @gathered
  claim identical(@layout, old @layout)

  // A hornet that's out of every bee's sight doesn't put off the calm.
  claim @hornet_last_seen == old @hornet_last_seen
    or (@hornet_last_seen == @now
      and any point in @layout.points { sighting.is_seen(hornet, point) })
  claim if @now > @hornet_last_seen + 17 * bee.ticks_per_second { @surface == old @surface }

  // A bee on the surface either stays just as she was, or flips as the rules allow.
  claim every place, after in @surface {
    identical(after, (old @surface)[place])
      or (had_cause(old self, place, hornet) and is_fair_flip((old @surface)[place], after, @now))
  }

  // She does flip if she's able and willing, as a ready bee who's provoked always is.
  claim every place, before in old @surface {
    if before.will_flip((old self).senses(place, hornet), @now) {
      @surface[place].flipped_at == @now
    }
  }

  claim every place in 0..@size() {
    if bee.is_ready((old @surface)[place], old @now) and is_provoked(old self, place, hornet) {
      @surface[place].flipped_at == @now
    }
  }

  // What's counted as spent is just what the flips took out of the surface.
  claim @spent - old @spent == energy_of(old @surface) - energy_of(@surface)

  // A bee beneath it only eats, and a hungry one does eat unless the honey runs out.
  claim every place, after in @beneath { has_only_eaten((old @beneath)[place], after) }
  claim every place, before in old @beneath {
    if @honey > 0 and before.energy < bee.full_energy { @beneath[place].energy > before.energy }
  }

  // Every bee looks before any moves, so the order of the places doesn't matter.
  senses = List.filled_by(@size(), place => @senses(place, hornet))
  @now += 1
  if senses.any(noticed => noticed.hornet > 0) { @hornet_last_seen = @now }
  @spent += react(edit @surface, senses, @now)
  feed(edit @beneath, edit @honey, mouthful)
}

// What the bee on the surface of this place will notice in the next tick.
fn Colony.senses(self, place: Int, hornet: Sighting?) -> Senses {
  require 0 <= place < @size()
  claim if result.neighbors > 0 { sees_flip(self, place) }
  claim every other in @layout.neighbors[place] {
    result.neighbors >= @surface[other].signal(@now + 1)
  }

  claim if is_provoked(self, place, hornet) {
    bee.outweighs(result.neighbors, @surface[place])
      or (@surface[place].temper.is_watchful and bee.outweighs(result.hornet, @surface[place]))
  }

  claim result.neighbors == 0 or has_faded(result.neighbors, @now + 1, @hornet_last_seen)
  claim result.hornet == sighting.threat(hornet, @layout.points[place])

  var strongest: Alarm = 0
  for other in @layout.neighbors[place] {
    strongest = max(strongest, @surface[other].signal(@now + 1))
  }

  Senses { hornet: sighting.threat(hornet, @layout.points[place]), neighbors: strongest }
}

// The bee at this place is a watchful one who can see the hornet, or else she can see a flip.
spec fn had_cause(colony: Colony, place: Int, hornet: Sighting?) -> Bool {
  (colony.surface[place].temper.is_watchful
      and sighting.is_seen(hornet, colony.layout.points[place]))
    or sees_flip(colony, place)
}

// One of her neighbors flipped in the last two ticks.
spec fn sees_flip(colony: Colony, place: Int) -> Bool {
  any other, neighbor in colony.surface {
    layout.are_neighbors(colony.layout.points, place, other)
      and colony.now - 1 <= neighbor.flipped_at <= colony.now
  }
}

// She's watchful and has the hornet close by, or a neighbor has just flipped, and either is enough
// to outweigh her fatigue.
spec fn is_provoked(colony: Colony, place: Int, hornet: Sighting?) -> Bool {
  (colony.surface[place].temper.is_watchful
      and hornet is some(seen)
      and bee.outweighs(
        sighting.least_threat(seen, colony.layout.points[place]),
        colony.surface[place],
      ))
    or any other, neighbor in colony.surface {
      layout.are_neighbors(colony.layout.points, place, other)
        and neighbor.flipped_at == colony.now
        and bee.outweighs(neighbor.alarm - bee.alarm_fade, colony.surface[place])
    }
}
