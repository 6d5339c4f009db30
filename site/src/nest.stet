// The colony that lives on this comb, and the tempers of its bees.
import shading { Vec2, random, saturate, vec2 }
import ./bee { Pause, Temper }
import ./colony { Colony }
import ./comb

const watchful_share: F32 = 0.03
const quick_pause: Pause = 10
const slow_pause: Pause = 13

// Slower bees hang together in a few seams. Waves that are well spaced cross them unharmed. But one
// that follows closely on another finds a seam still recovering, and breaks there. Its loose ends
// then curl into spirals.
const seams = [
  (vec2(3, 27), vec2(-19, 45)), (vec2(-19, 22), vec2(-13, 41)), (vec2(5, 18), vec2(25, 43)),
]

const seam_radius: F32 = 4

pub fn found_colony() -> Colony {
  curtain = comb.hang_curtain()
  Colony.new(curtain, place => Temper {
    is_watchful: random(place) < watchful_share,
    pause: if is_in_seam(comb.from_point(curtain.points[place])) {
      slow_pause
    } else {
      quick_pause
    },
  })
}

fn is_in_seam(at: Vec2) -> Bool {
  seams.any(((from, to)) => {
    along = saturate((at - from).dot(to - from) / (to - from).length_squared())
    (at - from.mix(to, along)).length() < seam_radius
  })
}
