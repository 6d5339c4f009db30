// The account of a hunt: the hornet's strength, what raised and lowered it, and how the hunt ends.
import ./world { steps_per_second }

// Strength is counted in sixtieths of a point, so that what one step costs is a whole number.
pub const point = steps_per_second
pub const full_strength = 100 * point
const low_strength = 25 * point

const flying_per_step = point / steps_per_second
const diving_per_step = 5 * point / steps_per_second
const knock_cost = 2 * point
const load_gift = 25 * point

pub const loads_to_win = 6

pub type Outcome = won | lost

pub table Cost | label: Str | advice: Str {
  flying       | "Flying"   | "Flying took the most. Waiting gains nothing, so go straight to one edge and tire it."
  diving       | "Diving"   | "Diving took the most. Hover to tire the bees, and dive only at a dancer, between waves."
  waves        | "Waves"    | "Waves took the most. Stay at one edge, where the bees tire soonest and the waves die down."
}

// What befell the hornet in one step of the world.
pub data Events { is_diving: Bool = false, is_knocked: Bool = false, has_stolen: Bool = false }

// `gained` is what stolen loads gave, without what didn't fit. `flying`, `diving` and `waves` are
// what each of those took, which is never more than was left.
pub type Tally {
  pub readonly strength: Int = full_strength,
  pub readonly gained: Int = 0,
  pub readonly flying: Int = 0,
  pub readonly diving: Int = 0,
  pub readonly waves: Int = 0,
  pub readonly loads: Int = 0,
  pub readonly steps: Int = 0,
}
  claim @strength == 100 * point + @gained - @flying - @diving - @waves
  claim 0 <= @strength <= 100 * point and 0 <= @loads <= 6
  claim 0 <= @gained <= @loads * 25 * point and @diving >= 0 and @waves >= 0
  // Every step costs some strength, so no hunt can go on for ever.
  claim 0 <= @flying and 0 <= @steps <= @flying + @diving + @waves

pub fn Tally.new() -> Tally {
  claim result.strength == 100 * point and result.loads == 0 and result.steps == 0

  Tally {}
}

// It's none while the hunt goes on.
pub fn Tally.outcome(self) -> Outcome? {
  claim (result == :won) == (@loads == 6)
  claim (result == :lost) == (@loads < 6 and @strength == 0)

  if @loads == loads_to_win { return :won }
  if @strength == 0 { :lost } else { none }
}

// The costs are paid first, so a load that's stolen just as the strength runs out saves the hunt.
pub fn Tally.count(edit self, events: Events) {
  spec is_over = old @loads == 6 or old @strength == 0
  claim if is_over { identical(self, old self) }
  claim if @strength > old @strength or @gained > old @gained { events.has_stolen }

  // A step is a sixtieth of a second, and strength is in sixtieths of a point.
  spec for_diving = if events.is_diving { 5 } else { 0 }
  spec for_waves = if events.is_knocked { 2 * 60 } else { 0 }
  spec left = max(old @strength - 1 - for_diving - for_waves, 0)
  claim if not is_over {
    @steps == old @steps + 1
      and @loads == old @loads + (if events.has_stolen { 1 } else { 0 })
      and @strength == if events.has_stolen { min(left + 25 * 60, 100 * 60) } else { left }
      and @gained - old @gained == @strength - left
  }

  // Each cost is put down to its own cause, and in full unless the strength ran out.
  claim 0 <= @flying - old @flying <= 1
  claim 0 <= @diving - old @diving <= for_diving and 0 <= @waves - old @waves <= for_waves
  claim if not is_over and left > 0 {
    (@flying, @diving, @waves)
      == (old @flying + 1, old @diving + for_diving, old @waves + for_waves)
  }

  if @outcome() is not none { return }
  @steps += 1
  if events.is_knocked { pay(knock_cost, edit @strength, edit @waves) }
  pay(flying_per_step, edit @strength, edit @flying)
  if events.is_diving { pay(diving_per_step, edit @strength, edit @diving) }
  if events.has_stolen {
    fits = min(load_gift, full_strength - @strength)
    @strength += fits
    @gained += fits
    @loads += 1
  }
}

fn pay(cost: Int, edit strength: Int, edit spent: Int) {
  paid = min(cost, strength)
  strength -= paid
  spent += paid
}

// The strength in whole points. It's rounded up, so it's only 0 when none is left.
pub fn Tally.points_left(self) -> Int {
  claim (result - 1) * point < @strength <= result * point

  @strength.ceil_div(point)
}

pub fn Tally.is_low(self) -> Bool { @strength < low_strength }

// The hunt's time, to the nearest tenth of a second.
pub fn Tally.tenths(self) -> Int { (@steps * 10 + steps_per_second / 2) / steps_per_second }

// A cost in whole points. Rounding the running total, and not each cost, keeps their sum right.
pub fn Tally.points_spent(self, cost: Cost) -> Int {
  spec exact = if cost == :flying { @flying } else if cost == :diving { @diving } else { @waves }
  claim exact - point < result * point < exact + point

  match cost {
    :flying => nearest_points(@flying)
    :diving => nearest_points(@flying + @diving) - nearest_points(@flying)
    :waves => nearest_points(@flying + @diving + @waves) - nearest_points(@flying + @diving)
  }
}

fn nearest_points(amount: Int) -> Int { (amount + point / 2) / point }

pub proof fn costs_of_a_loss_with_no_load_come_to_100(tally: Tally) {
  claim if tally.strength == 0 and tally.loads == 0 {
    tally.points_spent(:flying) + tally.points_spent(:diving) + tally.points_spent(:waves) == 100
  }
}

// This goes by whole points, so that the advice agrees with the figures beside it.
pub fn Tally.greatest_cost(self) -> Cost {
  claim every other: Cost {
    @points_spent(other) < @points_spent(result)
      or (@points_spent(other) == @points_spent(result) and Int(result) <= Int(other))
  }

  (flying, diving, waves) = (@points_spent(:flying), @points_spent(:diving), @points_spent(:waves))
  if flying >= max(diving, waves) { :flying } else if diving >= waves { :diving } else { :waves }
}
