// Counts a forager's loads, and checks that she hands each one over on the nest.
fn loads_in(minutes: Int, seed: Int, night: F32) -> Int {
  var rng = random.new(seed), forager = Forager.new(edit rng), loads = 0
  for k in 0..minutes * 3600 {
    was_laden = forager.is_laden()
    if forager.step(edit rng, night, F32(k) / 60, 1.0 / 60.0) {
      expect was_laden and not forager.is_laden() and comb.covers(forager.at)
      loads += 1
    }
  }

  loads
}

test "a forager keeps bringing loads home, and never gets lost" (seed: u16) {
  expect 4 <= loads_in(2, seed, 0) <= 9
}

test "she brings fewer by night" { expect 0 < loads_in(10, 1, 1) < loads_in(10, 1, 0) * 4 / 5 }

test "she's only robbed on the curtain, by a hornet that keeps hold of her" {
  var rng = random.new(1), forager = Forager.new(edit rng)
  while forager.errand is not :dancing(_) {
    expect not forager.struggle(edit rng, true, 1)
    _ = forager.step(edit rng, 0, 0, 1.0 / 60.0)
  }

  holds = [true, false, true, true].map(is_seized => forager.struggle(edit rng, is_seized, 0.4))
  expect holds == [false, false, false, true]
  expect forager.errand is :leaving and not forager.is_laden()
}
