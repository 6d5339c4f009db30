const hornet_alone = Senses { hornet: 600, neighbors: 0 }
const neighbor_alone = Senses { hornet: 0, neighbors: 400 }

fn fed(energy: Energy, is_watchful: Bool = false) -> Bee {
  var bee = Bee.new(0, Temper { is_watchful, pause: 15 })
  _ = bee.eat(energy)
  bee
}

test "only a watchful bee flips at the hornet alone, but any bee copies a neighbor" {
  expect fed(1000, is_watchful: true).will_flip(hornet_alone, 0)
  expect not fed(1000).will_flip(hornet_alone, 0)
  expect fed(1000).will_flip(neighbor_alone, 0)
}

test "a tired bee ignores a faint alarm, but answers a strong one" {
  expect not fed(300).will_flip(neighbor_alone, 0)
  expect fed(300).will_flip(Senses { hornet: 0, neighbors: 900 }, 0)
}

test "a bee who can't pay for a flip stays still, however great the threat" {
  terror = Senses { hornet: full_alarm, neighbors: full_alarm }
  expect not fed(flip_cost(terror) - 1).will_flip(terror, 0)
  expect fed(flip_cost(terror)).will_flip(terror, 0)
}

test "a neighbor can move a bee again as soon as her pause is over, and no sooner" {
  terror = Senses { hornet: full_alarm, neighbors: full_alarm }
  var bee = fed(1000)
  _ = bee.react(terror, 100)
  expect not bee.will_flip(terror, 114)
  expect bee.will_flip(terror, 115)
}

test "a flip is signaled for two ticks, a little weaker each time" {
  var bee = fed(1000)
  expect bee.react(neighbor_alone, 10) == 5
  expect [10, 11, 12, 13].map(now => bee.signal(now)) == [0, 397, 394, 0]
}

test "a watchful bee starts her next wave sooner if the hornet looks worse" {
  var bee = fed(1000, is_watchful: true)
  _ = bee.react(hornet_alone, 100)
  expect bee.will_flip(Senses { hornet: 1000, neighbors: 0 }, 115)
  expect not bee.will_flip(hornet_alone, 122) and bee.will_flip(hornet_alone, 123)
}

test "a tired bee's pause is longer" {
  var bee = fed(500)
  alarm = Senses { hornet: 0, neighbors: 900 }
  _ = bee.react(alarm, 100)
  expect not bee.will_flip(alarm, 116) and bee.will_flip(alarm, 117)
}

test "a watchful bee's flip carries her alarm, even if its cost lengthens her pause" {
  var bee = fed(1000, is_watchful: true)
  terror = Senses { hornet: full_alarm, neighbors: 0 }
  for now in [100, 115] {
    expect bee.react(terror, now) > 0 and bee.alarm == full_alarm
  }
}

test "a bee who copies a faint alarm while she sees the hornet passes on what she sees" {
  var bee = fed(1000)
  _ = bee.react(Senses { hornet: 700, neighbors: 100 }, 10)
  expect bee.alarm == 700
}

test "she wants relief when she's exhausted, or when she's peckish after six quiet seconds" {
  (energy, in_attack, in_lull) =
    each((299, true, true), (300, false, true), (849, false, true), (850, false, false))
  var bee = fed(energy + least_flip_cost)
  _ = bee.react(Senses { hornet: 0, neighbors: full_alarm }, 100)
  expect bee.energy == energy
  expect bee.wants_relief(220) == in_attack and bee.wants_relief(221) == in_lull
}
