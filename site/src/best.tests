import test_tabs { BrowserTab, css, wait }
import ./gauge { seconds_of }
import ./playing { dive_until_lost, perform, rehearse }
import ./tally { Events }
import ./viewing { open_world }

// A hunt that steals this many loads in its last steps.
fn hunt_of(steps: Int, loads: Int) -> Tally {
  var tally = Tally.new()
  for step in 0..steps { tally.count(Events { has_stolen: step >= steps - loads }) }
  tally
}

test "only a faster win beats the best" {
  var best = Best.new()
  expect best.enter(hunt_of(45 * 60, 6)) and best.tenths == 450

  var lost = Tally.new()
  for step in 0..800 {
    lost.count(Events { is_diving: true, is_knocked: step < 10 })
  }

  expect lost.outcome() == :lost and lost.tenths() == 133

  // The third is a step quicker, but it reads as 45.0 too.
  wins = [hunt_of(50 * 60, 6), hunt_of(45 * 60, 6), hunt_of(45 * 60 - 1, 6)]
  for other in wins[..] + [lost, hunt_of(20 * 60, 5)] {
    expect not best.enter(other) and best.tenths == 450
  }

  expect best.enter(hunt_of(42 * 60, 6)) and best.tenths == 420
}

const slot_key = "best-hunt"

// Wins a hunt, and returns its time in tenths.
fn win(tab: BrowserTab) -> Int {
  (moves, twin, _) = rehearse(_ => false)
  tab.click("Hunt")
  perform(tab, moves, _ => {})
  expect tab.is_visible("The hunt is won")
  twin.tally.tenths()
}

fn reload(tab: BrowserTab) {
  tab.reload()
  tab.set_gpu_drawing(false)
  tab.set_frame_rate(10)
}

test "a first win is the best, and outlasts a reload, a tie, a loss and a hunt that's given up"
    with test_tabs {
  set_time_limit(12m)
  tab = open_world()
  tab.store(:local, slot_key, "nonsense")
  reload(tab)
  time = seconds_of(win(tab))
  expect tab.texts(css(".best")) == ["A new best: {time}"]

  reload(tab)
  _ = win(tab)
  expect tab.texts(css(".best")) == ["Best win: {time}"]

  wait(1s)
  tab.click("Hunt again")
  wait(1s)
  tab.click("Give up")
  tab.click("Hunt")
  dive_until_lost(tab)
  expect tab.texts(css(".best")) == ["Best win: {time}"]
}

test "a win beats a slower best, even when it can't be saved" with test_tabs {
  set_time_limit(12m)
  tab = open_world()
  tab.store(:local, slot_key, `{"tenths":999}`)
  tab.set_storage_full(true)
  time = seconds_of(win(tab))
  expect tab.texts(css(".best")) == ["A new best: {time}"]
  expect tab.stored(:local, slot_key) == `{"tenths":999}`

  wait(1s)
  tab.click("Hunt again")
  dive_until_lost(tab)
  expect tab.texts(css(".best")) == ["Best win: {time}"]
}

test "nonsense isn't read as a time" {
  expect json.try_decode<Best>(`{"tenths":450}`)?.tenths == 450
  saved = each("", "null", "[]", "12", `{"tenths":0}`, `{"tenths":-5}`, `{"tenths":1e99}`)
  expect json.try_decode<Best>(saved)?.tenths is none
}
