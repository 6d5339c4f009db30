// How the hornet looks, seen from its back. As for a bee, y runs from its thorax toward its tail.
import shading {
  Quad, Rgba, Vec2, abs, black, direction, fract, noise, rgb, saturate, sin, smoothstep, vec2,
}
import ./comb
import ./hornet { Hornet }
import ./paint { Light, layer, line, lump, over }
import ./scene { Scene }

const orange = rgb(0.8, 0.2, 0.006)
const yellow = rgb(0.8, 0.46, 0.008)
const rust = rgb(0.24, 0.03, 0.006)
const jet = rgb(0.008, 0.004, 0.004)

// `height` is how far it is from the curtain, from 0 to 1. `tremble` is the angle of its abdomen.
pub data HornetFigure { at: Vec2, angle: F32, height: F32, tremble: F32 }

pub fn HornetFigure.of(hornet: Hornet, time: F32) -> HornetFigure {
  recoil = sin(saturate((1 - hornet.fright) * 1.6) * 3.14)
  HornetFigure {
    at: hornet.at,
    angle: hornet.facing.x.atan2(-hornet.facing.y),
    height: 0.75 - hornet.dive * 0.65 + recoil * 0.25,
    tremble: sin(time * 3) * 0.08 + sin(time * 26) * hornet.fright * 0.14,
  }
}

// It looks larger as it backs away from the curtain toward the viewer.
fn HornetFigure.size(self) -> F32 { 2.2 + @height * 1.1 }

pub fn HornetFigure.quad(self) -> Quad { Quad.square(@at, @size() * 3.2 + 5) }

pub fn HornetFigure.color_at(self, place: Vec2, scene: Scene) -> Rgba {
  at = @local(place)
  blur = scene.blur / @size()

  // It has a little light of its own, so that the viewer doesn't lose it at night.
  sunlight = scene.hour.light.turned(@angle)
  light = Light { ..sunlight, ambient: sunlight.ambient + rgb(0.7, 0.6, 0.4) * scene.hour.night }
  body = over(head(at, blur, light), over(thorax(at, blur, light), @abdomen(at, blur, light)))
  wings = paint.beating_wings(at, 2.3, scene.time, light)
  over(over(body, wings), over(legs(at, blur, light), @shadow(place, scene)))
}

fn HornetFigure.local(self, place: Vec2) -> Vec2 {
  (place - @at).rotate(direction(-@angle)) / @size()
}

// Its shadow falls on the nest, and closes in as it dives.
fn HornetFigure.shadow(self, place: Vec2, scene: Scene) -> Rgba {
  caster = @local(place + scene.hour.light.toward.xy() * (1 + @height * 5))
  cover = smoothstep(1.2, 0.6 - @height * 0.4, ((caster - vec2(0, 0.6)) / vec2(0.85, 2)).length())
  on_nest = smoothstep(-1, 1, min(comb.inset(place), place.y + 3))
  layer(black, cover * on_nest * 0.8)
}

fn HornetFigure.abdomen(self, at: Vec2, blur: F32, light: Light) -> Rgba {
  from_waist = (at - vec2(0, 0.5)).rotate(direction(@tremble))
  taper = 1 - smoothstep(0.7, 2, from_waist.y) * 0.55
  shape = lump(from_waist - vec2(0, 0.9), vec2(0.5 * taper, 0.92), blur)

  // Each dark band comes to a point along its back.
  point = smoothstep(0.16, 0, abs(from_waist.x)) * 0.06
  ring = fract((from_waist.y - shape.normal.z * 0.14) * 2.7 + 0.2)
  band =
    smoothstep(-blur * 3, blur * 3, ring - 0.42 - point * 3) * smoothstep(1, 1 - blur * 4, ring)
  sting = line(from_waist, vec2(0, 1.7), vec2(0, 2.02), 0.02, blur)
  over(
    shape.painted(jet.mix(orange.mix(yellow, saturate(ring * 2 - 0.6)), band), gloss(at), light),
    layer(jet, sting),
  )
}

fn thorax(at: Vec2, blur: F32, light: Light) -> Rgba {
  shape = lump(at, vec2(0.44, 0.56), blur)
  shoulders = smoothstep(0.68, 0.85, abs(shape.normal.x) * 0.8 - shape.normal.y * 0.55)
  shield = lump(vec2(abs(at.x), at.y) - vec2(0.11, 0.26), vec2(0.11, 0.085), blur)
  over(
    shield.painted(rust, 0.05, light),
    shape.painted(jet.mix(rust, shoulders), gloss(at) * 0.4, light),
  )
}

// Its shell is finely pitted, which breaks up the highlights.
fn gloss(at: Vec2) -> F32 { 0.06 + noise(at * 38) * 0.2 }

fn head(at: Vec2, blur: F32, light: Light) -> Rgba {
  side = vec2(abs(at.x), at.y)
  skull = lump(at - vec2(0, -0.76), vec2(0.44, 0.31), blur)
  brow = smoothstep(0.2, 0.03, (at - vec2(0, -0.8)).length()) * 0.8
  eye = lump((side - vec2(0.29, -0.85)).rotate(direction(0.6)), vec2(0.11, 0.2), blur)
  jaw = line(side, vec2(0.17, -1), vec2(0.06, -1.2), 0.055, blur)
  feeler = max(
    line(side, vec2(0.07, -0.98), vec2(0.3, -1.34), 0.028, blur),
    line(side, vec2(0.3, -1.34), vec2(0.82, -1.52), 0.036, blur),
  )
  face = over(
    eye.painted(jet, 0.25, light),
    skull.painted(orange.mix(rust, brow), gloss(at) * 0.6, light),
  )
  over(face, over(layer(orange * light.ambient, jaw), layer(jet * 2, feeler)))
}

fn legs(at: Vec2, blur: F32, light: Light) -> Rgba {
  side = vec2(abs(at.x), at.y)
  front = leg(side, vec2(0.68, -0.55), vec2(0.66, -1), blur)
  middle = leg(side, vec2(0.88, 0.35), vec2(1.05, 0.95), blur)
  hind = leg(side, vec2(0.76, 1.05), vec2(0.84, 1.95), blur)
  layer(
    jet.mix(rust, smoothstep(0.7, 1.6, at.length())) * (light.ambient + light.direct * 0.4),
    max(front, max(middle, hind)),
  )
}

fn leg(at: Vec2, knee: Vec2, foot: Vec2, blur: F32) -> F32 {
  max(line(at, Vec2.zero(), knee, 0.045, blur), line(at, knee, foot, 0.024, blur))
}
