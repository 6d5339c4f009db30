// The figures and the sentence that the page shows about the world.
import ./bee
import ./comb
import ./world { World }

// A bee with less energy than this has lost about half of her color.
const tired_energy = bee.full_energy * 2 / 5

pub table News | caption: Str {
  robbery      | "The hornet has robbed a forager of her nectar."
  famine       | "The honey has run out, so tired bees have to wait for foragers."
  opening      | "The bees here are too tired to flip. A forager would be easy prey."
  shimmer      | "Watchful bees flip at the hornet, and their neighbors copy them."
  afterglow    | "The hornet has backed off, but the alarm is still going round."
  relief       | "Tired bees go inside to feed, and rested ones take their places."
  peace        | "All is quiet. Foragers bring nectar home, and dance."
}

// `tired` counts only the bees on the surface.
pub data Report {
  bees: Int,
  tired: Int,
  trades: Int,
  honey_percent: Int,
  delivered: Int,
  stolen: Int,
  news: News,
}

pub fn Report.of(world: World) -> Report {
  colony = world.colony
  Report {
    bees: colony.surface.size + colony.beneath.size,
    tired: tired_count(world),
    trades: world.trades,
    honey_percent: colony.honey * 100 / colony.capacity(),
    delivered: world.loads_delivered,
    stolen: world.loads_stolen,
    news: news_of(world),
  }
}

fn news_of(world: World) -> News {
  (colony, hornet) = (world.colony, world.hornet)
  a_second_ago = colony.now - bee.ticks_per_second
  if world.last_robbery is some(robbery) and world.time() - robbery.time < 3 { return :robbery }
  if colony.honey < colony.capacity() / 100 { return :famine }
  if comb.covers(hornet.at) and hornet.fright == 0 and world.energy_near(hornet.at) < tired_energy {
    return :opening
  }

  if colony.surface.any(bee => bee.flipped_at > a_second_ago) {
    return if colony.hornet_last_seen < colony.now { :afterglow } else { :shimmer }
  }

  has_traded = world.traded_at.any(
    tick => tick is some(at) and world.ticks_since(at) < 3 * bee.ticks_per_second
  )
  if has_traded or tired_count(world) > 0 { :relief } else { :peace }
}

fn tired_count(world: World) -> Int { world.colony.surface.count(bee => bee.energy < tired_energy) }
