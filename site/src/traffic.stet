// Turns the foragers into figures and motes to draw.
import math { tau }
import shading { Vec2, direction, gray, random, saturate, sin, smoothstep, vec2 }
import ./figure { Figure }
import ./forager { Forager, dance_seconds }
import ./mote { Mote, nectar }
import ./world { World, drinking_seconds }

const ring_radius: F32 = 4.5
const ring_motes = 60

pub fn figures(world: World) -> List<Figure> {
  world.foragers
    .filter(forager => forager.opacity() > 0)
    .map(forager => figure_of(forager, world.time()))
}

// She looks larger in the air, where she's nearer to the viewer.
fn figure_of(forager: Forager, time: F32) -> Figure {
  is_dancing = forager.errand is :dancing(_)
  height = smoothstep(2, 14, (forager.at - forager.spot).length())
  waggle = if is_dancing { sin(time * 24 + forager.seed * 9) * 0.2 } else { 0 }
  Figure {
    at: forager.at,
    angle: forager.velocity.x.atan2(-forager.velocity.y) + waggle,
    seed: forager.seed,
    size: 1.35 + height * forager.seed * 0.35,
    exposure: 1.5,
    opacity: forager.opacity(),
    flight: if is_dancing { 0 } else { 1 },
    charting: 0,
  }
}

pub fn motes(world: World) -> List<Mote> {
  var motes = List<Mote>()
  for forager in world.foragers {
    if forager.is_laden() { add_load(edit motes, forager, world.hornet.jaws()) }
  }

  if world.last_robbery is some(robbery) {
    add_spoils(edit motes, robbery.at, world.hornet.jaws(), world.time() - robbery.time)
  }

  motes
}

// Her load is a bead at her mouth. A robber draws it away, or else it runs out to the bees round
// her as her dance ends.
fn add_load(edit motes: List<Mote>, forager: Forager, jaws: Vec2) {
  mouth = forager.at + forager.velocity.normalize_or_zero() * 0.95
  shared = match forager.errand {
    :dancing(seconds) => saturate((seconds - dance_seconds + 0.6) / 0.6)
    else => 0
  }

  motes.push(Mote {
    at: mouth.mix(jaws, forager.drained),
    radius: 0.34 * (1 - shared * 0.9),
    color: nectar * forager.opacity(),
  })

  if shared == 0 { return }
  for k in 0..6 {
    motes.push(Mote {
      at: mouth + direction(F32(k) * 1.05) * (shared * 2),
      radius: 0.14,
      color: nectar * (1 - shared),
    })
  }
}

// A robbery spills some drops, and the hornet drinks the rest over the next few seconds.
fn add_spoils(edit motes: List<Mote>, at: Vec2, jaws: Vec2, seconds: F32) {
  left = 1 - seconds / drinking_seconds
  if left > 0 {
    motes.push(Mote { at: jaws, radius: 0.15 + left * 0.45, color: nectar })
  }

  if seconds >= 1.5 { return }
  for k in 0..22 {
    thrown =
      direction(F32(k) * 2.4) * (3 + random(k) * 9) * seconds + vec2(0, 7 * seconds * seconds)
    motes.push(Mote { at: at + thrown, radius: 0.2, color: nectar * (1 - seconds / 1.5) })
  }
}

// A faint ring round the forager whom the hornet holds, which fills clockwise from the top as her
// load is taken.
pub fn hold_ring(world: World) -> List<Mote> {
  held = world.foragers.first_where(forager => forager.drained > 0) else return []
  List.filled_by(ring_motes, k => {
    turn = F32(k) / ring_motes
    at = held.at + direction((turn - 0.25) * tau) * ring_radius
    if turn < held.drained {
      Mote { at, radius: 0.42, color: nectar * 0.4 }
    } else {
      Mote { at, radius: 0.2, color: gray(0.5) }
    }
  })
}
