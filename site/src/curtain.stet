// Turns the colony's whole numbers into figures to draw. Nothing here affects the colony.
import shading { Vec2, noise, random, saturate, sin, smoothstep, vec2 }
import ./bee { Bee, full_energy }
import ./colony { Colony }
import ./comb
import ./figure { Figure }

// A flip is a quick thrust and a slower fall, which is over before the bee's pause is.
const rise_ticks: F32 = 1.6
const flip_ticks: F32 = 7.5

// `into_tick` is how much of the colony's current tick has passed, from 0 to 1.
pub fn figures(colony: Colony, into_tick: F32, time: F32) -> List<Figure> {
  // The bees overlap like shingles, so the lowest are drawn first. Flipping ones stand out in
  // front.
  var resting = List<Figure>(), flipping = List<Figure>()
  for place, bee in reverse colony.surface {
    figure = Figure {
      ..hanging(bee, comb.from_point(colony.layout.points[place]), time),
      flip: flip_of(bee, F32(colony.now - bee.flipped_at) + into_tick),
    }

    if figure.flip > 0.25 { flipping.push(figure) } else { resting.push(figure) }
  }

  resting + flipping
}

fn hanging(bee: Bee, at: Vec2, time: F32) -> Figure {
  seed = random(bee.id + 50_000)
  vigor = F32(bee.energy) / F32(full_energy)
  fidget = sin(time * (0.6 + seed) + seed * 90).powi(9) * 0.16 * vigor
  breeze = sin(time * 0.9 - at.x * 0.07 - at.y * 0.05) * at.y * 0.004
  Figure {
    at: at + vec2(breeze, 0),
    angle: (noise(at * 0.13) - 0.5) * 0.6 + (seed - 0.5) * 0.4 + fidget,
    seed,
    size: 0.98 + seed * 0.14,
    vigor,
    exposure: exposure_at(at, time),
  }
}

// How far a bee's abdomen is raised, this many ticks after her flip began.
fn flip_of(bee: Bee, age: F32) -> F32 {
  strength = 0.9 + 0.1 * saturate(F32(bee.alarm) / 500)
  smoothstep(0, rise_ticks, age) * smoothstep(flip_ticks, rise_ticks, age) * strength
}

// The nest is shaded under the branch and round its rim, and dappled by the leaves.
fn exposure_at(at: Vec2, time: F32) -> F32 {
  dapple = smoothstep(0.3, 0.75, noise(at * 0.075 + vec2(sin(time * 0.31) * 0.25, time * 0.02)))
  rounding = smoothstep(-4, 9, comb.inset(at) + at.x * 0.08)
  (0.45 + dapple * 0.65) * rounding * smoothstep(-3, 7, at.y - comb.top(at.x))
}
