import ./layout { Point }

// A row of bees, each of whom can see only the next on either side. Only those at the first place
// are watchful.
fn row_of(size: Size) -> Colony {
  points = List.filled_by(size, k => Point { x: k * 150, y: 0 })
  Colony.new(Layout.new(points), place => Temper { is_watchful: place == 0, pause: 10 })
}

fn hornet_over(place: Int, menace: Alarm) -> Sighting {
  Sighting { at: Point { x: place * 150, y: 0 }, menace }
}

fn run(edit colony: Colony, ticks: Int, hornet: Sighting? = none) {
  for _ in 0..ticks { colony.tick(hornet) }
}

test "a colony that's left alone stays still, and eats nothing" {
  var colony = row_of(10)
  run(edit colony, 100)
  expect colony.spent == 0 and colony.honey == 18_000
}

test "a watchful bee's flip travels down the row, one bee a tick, and doesn't come back" {
  var colony = row_of(30)
  colony.tick(hornet_over(0, 500))
  run(edit colony, 100)
  expect colony.surface.map(bee => bee.flipped_at) == List.filled_by(30, k => k + 1)
}

test "a hornet that no watchful bee can see starts nothing" {
  var colony = row_of(30)
  run(edit colony, 100, hornet_over(20, 1000))
  expect colony.spent == 0
}

test "the wait for calm begins again only when some bee can see the hornet" {
  var colony = row_of(30)
  colony.tick(hornet_over(20, 1000))
  expect colony.hornet_last_seen == 1

  run(edit colony, 10, Sighting { at: Point { x: -1700, y: 0 }, menace: 1000 })
  expect colony.hornet_last_seen == 1

  colony.tick(Sighting { at: Point { x: -1690, y: 0 }, menace: 1000 })
  expect colony.hornet_last_seen == 12
}

test "a faint alarm dies out on its way" {
  var colony = row_of(30)
  colony.tick(hornet_over(0, 30))
  run(edit colony, 100)
  expect colony.surface.count(bee => bee.flipped_at > 0) == 10
}

test "the comb takes a load, until it's full" {
  var colony = row_of(10)
  colony.store(700)
  expect colony.honey == 18_700 and colony.gathered == 38_700
  colony.store(99_000)
  expect colony.honey == 24_000 and colony.gathered == 44_000
}

// Keeps the hornet over the first bee until she's below this much energy.
fn wear_down(edit colony: Colony, energy: Int) {
  while colony.surface[0].energy >= energy { colony.tick(hornet_over(0, 1000)) }
}

test "an exhausted bee trades places with the rested one beneath her, and feeds there" {
  var colony = row_of(3)
  wear_down(edit colony, 300)
  expect colony.trade(0)
  expect colony.surface[0].id == 3 and colony.beneath[0].id == 0

  (energy, honey) = (colony.beneath[0].energy, colony.honey)
  run(edit colony, 50)
  expect colony.beneath[0].energy == energy + 50 and colony.honey == honey - 50
}

test "a slightly tired bee keeps her place until there's a lull" {
  var colony = row_of(3)
  wear_down(edit colony, 800)
  expect not colony.trade(0)
  run(edit colony, 7 * bee.ticks_per_second)
  expect colony.trade(0)
}

test "nobody relieves a tired bee while the one beneath her is still feeding" {
  var colony = row_of(1)
  wear_down(edit colony, 300)
  expect colony.trade(0)
  wear_down(edit colony, 300)
  expect not colony.trade(0)
  run(edit colony, 45 * bee.ticks_per_second)
  expect colony.trade(0)
}

fn energies(bees: [Bee]) -> List<Int> { bees.map(bee => Int(bee.energy)) }

test "reviving fills both layers, and the comb pays for just what the flips had cost" {
  var colony = row_of(3)
  wear_down(edit colony, 300)
  expect colony.trade(0)
  wear_down(edit colony, 300)
  colony.revive()
  expect energies(colony.surface + colony.beneath) == List.filled(6, 1000)
  expect colony.surface.map(bee => bee.id) == [3, 1, 2]
  expect colony.spent > 1400 and colony.honey == 5400 - colony.spent
}

test "a wave runs on through a revival, which starts no other" {
  var colony = row_of(30)
  colony.tick(hornet_over(0, 500))
  for _ in 0..100 {
    colony.revive()
    colony.tick(none)
  }

  expect colony.surface.map(bee => bee.flipped_at) == List.filled_by(30, k => k + 1)
}

test "when the honey runs short, reviving gives what there is to the surface, from the top" {
  var colony = row_of(3)
  wear_down(edit colony, 300)
  expect colony.trade(0)
  wear_down(edit colony, 300)
  (outer, inner) = (energies(colony.surface), energies(colony.beneath))
  to_fill_surface = 3000 - outer.sum()
  (honey, surface, beneath): (Int, List<Int>, List<Int>) = each(
    (0, outer, inner),
    (1000 - outer[0] + 7, [1000, outer[1] + 7, outer[2]], inner),
    (to_fill_surface, [1000, 1000, 1000], inner),
    (to_fill_surface + 7, [1000, 1000, 1000], [inner[0] + 7, 1000, 1000]),
  )

  colony.gathered += honey - replace(edit colony.honey, honey)
  colony.revive()
  expect energies(colony.surface) == surface and energies(colony.beneath) == beneath
  expect colony.honey == 0
}
