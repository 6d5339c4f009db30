// Helpers that play the page as a viewer would.
import shading { Vec2, vec2 }
import test_tabs { BrowserTab, css, wait }
import ./hornet { Steering }
import ./hunt { Hunt, chase, fresh_world }
import ./reading { card_words }
import ./viewing { pixel_of, place_of }
import ./world { World }

// The keys first aim at the middle of the window, which shows this place.
pub const middle = vec2(0, 27)

// A held Space repeats, as on a real keyboard.
pub fn go_on_holding(tab: BrowserTab, seconds: Int) {
  for _ in 0..seconds {
    tab.key_repeat("space")
    wait(1s)
  }
}

pub const lost_by_diving: List<Text> = [
  "The hunt is lost",
  "0 of 6 loads in 16.7 s",
  "Flying",
  "17",
  "Diving",
  "83",
  "Waves",
  "0",
]

// Space is still down at the end.
pub fn dive_until_lost(tab: BrowserTab) {
  tab.key_down("space")
  wait(16600ms)
  expect not tab.is_visible(css(".result"))
  wait(100ms)
  expect card_words(tab) == lost_by_diving
}

// Where the mouse is, in whole pixels, whether it's down, and for how many frames of six steps.
pub data Move { at: Vec2, is_down: Bool, frames: Int = 1 }

// Chases dancers at one edge in a twin of the page's hunt, until it's over or `is_enough`. Each
// move of a tab's mouse is slow, so the mouse stays put while it's near enough to her.
pub fn rehearse(is_enough: fn(World) -> Bool) -> (List<Move>, Hunt, World) {
  var moves = List<Move>(), twin = Hunt.new(), world = fresh_world(), at = Vec2.zero()
  while not twin.is_over() and not is_enough(world) {
    asked = chase(world, vec2(-33, 26))
    if (pixel_of(asked.target) - at).length() > 10 {
      at = pixel_of(asked.target).map(shading.floor)
    }

    if edit moves.last() is some(last) and last.at == at and last.is_down == asked.is_diving {
      last.frames += 1
    } else {
      moves.push(Move { at, is_down: asked.is_diving })
    }

    for _ in 0..6 {
      twin.step(edit world, Steering { ..asked, target: place_of(at) })
    }
  }

  (moves, twin, world)
}

// `before_move` gets each move's number.
pub fn perform(tab: BrowserTab, moves: [Move], before_move: fn(Int)) {
  var last = Move { at: Vec2.zero(), is_down: false }
  for number, move in moves {
    before_move(number)
    if move.at != last.at { tab.point_at(css("canvas"), move.at.x, move.at.y) }
    if move.is_down and not last.is_down { tab.pointer_down() }
    if last.is_down and not move.is_down { tab.pointer_up() }
    last = move
    wait(100ms * move.frames)
  }

  if last.is_down { tab.pointer_up() }
}
