// Helpers that read what the page says.
import test_tabs { BrowserTab, css, wait }
import ./report { Report }
import ./world { World }

// Honey, Bees, Tired, Trades, Loads home and Stolen.
pub fn figures(tab: BrowserTab) -> List<Text> { tab.texts(css(".figures dd")) }

// The figures that the page should show for a twin of its world.
pub fn figures_of(twin: World) -> List<Text> {
  seen = Report.of(twin)
  counts = [seen.bees, seen.tired, seen.trades, seen.delivered, seen.stolen]
  ["{seen.honey_percent}%"] + counts.map(count => count.with_commas())
}

pub const first_figures: List<Text> = ["75%", "8,006", "0", "0", "0", "0"]

fn count_in(figure: Str) -> Int {
  figure.replace(",", "").to_int() else panic("the panel shows a count")
}

pub fn tired(tab: BrowserTab) -> Int { count_in(figures(tab)[2]) }

pub fn loads_home(tab: BrowserTab) -> Int { count_in(figures(tab)[4]) }

// In this long, a dive at the middle of a fresh curtain tires some 200 bees, and hovering tires
// none.
pub fn tired_soon(tab: BrowserTab) -> Int {
  wait(5600ms)
  tired(tab)
}

// The strength, the loads and the time.
pub fn gauge_words(tab: BrowserTab) -> List<Text> { tab.texts(css(".gauge > span")) }

pub fn card_words(tab: BrowserTab) -> List<Text> {
  tab.texts(css(".result :is(h2, .score, dt, dd)"))
}

// The button and the panel's notice have to agree.
pub fn is_paused(tab: BrowserTab) -> Bool {
  offers_play = tab.is_visible("Play")
  expect tab.is_visible("Pause") != offers_play
  expect tab.texts(css(".pause")) == [if offers_play { "Play" } else { "Pause" }]
  expect tab.has_text(css("footer"), "Paused") == offers_play
  offers_play
}

pub const flash_warning = "Paused, because the waves flash. Play starts them."

pub fn is_guide_open(tab: BrowserTab) -> Bool { tab.is_visible("Things to try") }
