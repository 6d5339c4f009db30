const hover = Events {}
const dive = Events { is_diving: true }
const theft = Events { is_diving: true, has_stolen: true }

fn after(steps: Int, events: Events) -> Tally {
  var tally = Tally.new()
  for _ in 0..steps { tally.count(events) }
  tally
}

fn costs(tally: Tally) -> List<Int> { Cost.all.map(cost => tally.points_spent(cost)) }

test "hovering lasts 100 seconds, and a held dive 16.7" {
  expect after(30 * 60, hover).points_left() == 70 and after(10 * 60, dive).points_left() == 40
  expect after(5999, hover).outcome() is none and after(5999, hover).points_left() == 1

  (hovered, dived) = (after(9000, hover), after(9000, dive))
  expect hovered.outcome() == :lost and hovered.tenths() == 1000 and costs(hovered) == [100, 0, 0]
  expect dived.outcome() == :lost and dived.tenths() == 167 and costs(dived) == [17, 83, 0]
}

test "a knock costs 2, or what's left" {
  var tally = after(1, Events { is_knocked: true })
  expect tally.points_left() == 98 and costs(tally) == [0, 0, 2]

  tally = after(99 * 60, hover)
  tally.count(Events { is_knocked: true })
  expect tally.outcome() == :lost and costs(tally) == [99, 0, 1]
}

// The step of the theft costs a tenth of a point, so it starts with that much more.
test "a load gives 25, or what fits, even as the strength runs out" {
  (before, left) = each((40, 65), (90, 100), (0, 25))
  var tally = after((100 - before) * 60 - 6, hover)
  tally.count(theft)
  expect tally.strength == left * point and tally.gained == (left - before) * point
  expect tally.loads == 1 and tally.outcome() is none
}

test "the sixth load wins, even as the strength runs out, but not a moment later" {
  var tally = after(5, theft)
  while tally.strength > 1 { tally.count(hover) }
  var late = copy tally

  tally.count(theft)
  expect tally.outcome() == :won and tally.points_left() == 25

  late.count(hover)
  late.count(theft)
  expect late.outcome() == :lost and late.loads == 5 and late.strength == 0
}

test "the gauge warns below 25, and not at it" {
  expect not after(75 * 60, hover).is_low() and after(75 * 60 + 1, hover).is_low()
}

test "the costs are rounded so that they still come to 100" {
  tally = Tally { strength: 0, flying: 870, diving: 4350, waves: 780, steps: 870 }
  expect costs(tally) == [15, 72, 13]
}

test "the advice is about the greatest cost, and the earliest on a tie" {
  (flying, diving, waves, greatest) = each(
    (50, 30, 20, Cost.flying),
    (30, 50, 20, Cost.diving),
    (30, 20, 50, Cost.waves),
    (40, 40, 20, Cost.flying),
    (40, 20, 40, Cost.flying),
    (20, 40, 40, Cost.diving),
  )
  tally = Tally { strength: 0, flying: flying * 60, diving: diving * 60, waves: waves * 60 }
  expect tally.greatest_cost() == greatest
  expect greatest.advice.starts_with(greatest.label)
}
