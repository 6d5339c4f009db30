// Turns the colony's whole numbers into figures to draw. Nothing here affects the colony.
import shading { Vec2, mix, noise, random, rgb, saturate, sin, smoothstep, vec2 }
import ./bee { Bee, full_energy }
import ./comb
import ./figure { Figure }
import ./world { World }

// A flip is a quick thrust and a slower fall, which is over before the bee's pause is.
const rise_ticks: F32 = 1.6
const flip_ticks: F32 = 6.5

const trade_ticks: F32 = 30
const fresh_gleam = rgb(0.5, 0.42, 0.16)

// As `parted` goes from 0 to 1, the surface fades away to show the bees beneath it.
pub fn figures(world: World, parted: F32 = 0) -> List<Figure> {
  if parted == 0 { return surface(world) }

  // A flip still shows faintly, so that the waves can be followed.
  ghosts = surface(world).map(figure => Figure {
    ..figure,
    opacity: figure.opacity * mix(1, figure.flip * 0.16, parted),
  })

  feeding(world, parted) + ghosts.filter(figure => figure.opacity > 0)
}

// Of the bees beneath, only those who are still eating are drawn, so that the comb can be seen.
fn feeding(world: World, opacity: F32) -> List<Figure> {
  var figures = List<Figure>()
  for place, bee in world.colony.beneath {
    if bee.energy == full_energy { continue }
    figure = hanging(bee, comb.from_point(world.colony.layout.points[place]), world.time())
    figures.push(Figure {
      ..figure,
      angle: figure.seed * 50 + sin(world.time() * 5 + figure.seed * 70) * 0.2,
      size: 0.8,
      opacity: opacity * smoothstep(1, 0.93, figure.vigor),
    })
  }

  figures
}

fn surface(world: World) -> List<Figure> {
  // The bees overlap like shingles, so the lowest are drawn first. Those that are flipping or
  // crawling over the others come last.
  var hung = List<Figure>(), in_front = List<Figure>()
  for place, bee in reverse world.colony.surface {
    at = comb.from_point(world.colony.layout.points[place])
    var figure = hanging(bee, at, world.time())
    figure.flip = flip_of(bee, world.ticks_since(bee.flipped_at))
    if world.traded_at[place] is some(tick) and world.ticks_since(tick) < trade_ticks {
      progress = world.ticks_since(tick) / trade_ticks
      in_front.push(retreating(hanging(world.colony.beneath[place], at, world.time()), progress))
      figure = emerging(figure, progress)
    }

    if figure.flip > 0.25 { in_front.push(figure) } else { hung.push(figure) }
  }

  hung + in_front
}

// A tired bee crawls upward, and burrows out of sight.
fn retreating(figure: Figure, progress: F32) -> Figure {
  Figure {
    ..figure,
    at: figure.at - vec2(0, progress * 1.3),
    angle: figure.angle + sin(progress * 16) * 0.25,
    size: figure.size * (1 - progress * progress * 0.5),
    opacity: smoothstep(1, 0.5, progress),
  }
}

// Her relief climbs out from below, and gleams as she reaches the light.
fn emerging(figure: Figure, progress: F32) -> Figure {
  Figure {
    ..figure,
    at: figure.at + vec2(0, (1 - progress) * 0.8),
    size: figure.size * (0.6 + smoothstep(0, 0.7, progress) * 0.4),
    opacity: smoothstep(0, 0.4, progress),
    gleam: fresh_gleam * (smoothstep(0.3, 0.6, progress) * smoothstep(1, 0.6, progress)),
  }
}

fn hanging(bee: Bee, at: Vec2, time: F32) -> Figure {
  seed = random(bee.id + 50_000)
  vigor = F32(bee.energy) / F32(full_energy)
  fidget = sin(time * (0.6 + seed) + seed * 90).powi(9) * 0.16 * vigor
  breeze = sin(time * 0.9 - at.x * 0.07 - at.y * 0.05) * at.y * 0.004
  Figure {
    at: at + vec2(breeze, 0),
    angle: (noise(at * 0.13) - 0.5) * 0.6 + (seed - 0.5) * 0.4 + fidget,
    seed,
    size: 0.98 + seed * 0.14,
    vigor,
    exposure: exposure_at(at, time),
  }
}

// How far a bee's abdomen is raised, this many ticks after her flip began.
fn flip_of(bee: Bee, age: F32) -> F32 {
  strength = 0.9 + 0.1 * saturate(F32(bee.alarm) / 500)
  smoothstep(0, rise_ticks, age) * smoothstep(flip_ticks, rise_ticks + 0.6, age) * strength
}

// The nest is shaded under the branch and round its rim, and dappled by the leaves.
fn exposure_at(at: Vec2, time: F32) -> F32 {
  dapple = smoothstep(0.3, 0.75, noise(at * 0.075 + vec2(sin(time * 0.31) * 0.25, time * 0.02)))
  rounding = smoothstep(-4, 9, comb.inset(at) + at.x * 0.08)
  (0.45 + dapple * 0.65) * rounding * smoothstep(-3, 7, at.y - comb.top(at.x))
}
