// The view from high in the tree: the sky, and ridges of rainforest that fade into the mist. It's
// so far away that it stays put when the viewer looks closer at the nest.
import shading {
  Rgb, Vec2, abs, exp, floor, fract, mix, noise, random, rgb, saturate, sin, smoothstep, sqrt, vec2,
}
import ./daylight { Daylight }

const ridge_count = 6

pub fn color_at(at: Vec2, hour: Daylight, time: F32) -> Rgb {
  var color = sky(at, hour, time)
  for k in 0..ridge_count {
    nearness = F32(k) / (ridge_count - 1)
    depth = at.y - treetops(at.x, nearness)
    color = color.mix(
      ridge(at, depth, nearness, hour, time),
      smoothstep(-0.15, 0.15 + nearness * 0.5, depth),
    )
  }

  color + sunbeams(at, hour, time)
}

fn sky(at: Vec2, hour: Daylight, time: F32) -> Rgb {
  from_sun = (at - hour.sun).length()
  warmth = hour.light.direct * rgb(1, 0.85, 0.5) * (1 - hour.night)
  clear = hour.zenith.mix(hour.horizon, exp(min(at.y - 38, 0) * 0.055))
    + warmth * (exp(from_sun * -0.075) * 0.5 + smoothstep(2.6, 2.1, from_sun) * 4)
    + (stars(at, time) * smoothstep(32, 0, at.y) + moon(at - hour.moon)) * hour.night

  drifted = vec2(at.x * 0.028 + time * 0.006, at.y * 0.13)
  billows = noise(drifted) * 0.6 + noise(drifted * 2.7) * 0.28 + noise(drifted * 7.1) * 0.12
  cloud = hour.horizon * 0.55 + hour.zenith * 0.6 + warmth * (exp(from_sun * -0.04) * 0.5)
  clear.mix(cloud, smoothstep(0.5, 0.8, billows) * 0.7)
}

// Each square of the sky may have one star, somewhere near its middle.
fn stars(at: Vec2, time: F32) -> Rgb {
  square = (at / 2.5).map(floor)
  luck = random((square.x * 31 + square.y * 977).to_int_clamped())
  offset = (at / 2.5).map(fract) - vec2(0.2 + fract(luck * 91) * 0.6, 0.2 + fract(luck * 713) * 0.6)
  twinkle = 0.75 + 0.25 * sin(time * 2 + luck * 500)
  rgb(0.8, 0.9, 1.2) * (smoothstep(0.085, 0, offset.length()) * luck.powi(8) * twinkle)
}

fn moon(offset: Vec2) -> Rgb {
  disc = smoothstep(3, 2.75, offset.length()) * (0.6 + noise(offset * 0.75 + vec2(4, 9)) * 0.9)
  rgb(1, 1, 0.92) * disc + rgb(0.08, 0.14, 0.24) * exp(offset.length() * -0.11)
}

// The height of a ridge's outline, which is a hill covered in round crowns of two sizes.
fn treetops(x: F32, nearness: F32) -> F32 {
  crown_width = mix(1.1, 8, nearness * nearness)
  along = x / crown_width + nearness * 40
  hill = (noise(vec2(x * 0.03 + nearness * 17, nearness * 9)) - 0.5) * 15
  37 + nearness * 29 + hill - (crown(along) * 0.5 + crown(along * 3.3) * 0.14) * crown_width
}

fn crown(along: F32) -> F32 {
  across = fract(along + sin(along * 1.7) * 0.3) * 2 - 1
  sqrt(saturate(1 - across * across * 0.9)) * (0.3 + noise(vec2(along * 0.8, 3)))
}

// `depth` is how far a point is below the ridge's treetops. Mist lies in the valleys.
fn ridge(at: Vec2, depth: F32, nearness: F32, hour: Daylight, time: F32) -> Rgb {
  haze = hour.horizon * 0.3 + hour.zenith * 0.7
  foliage = noise(at * mix(1.6, 0.45, nearness)) * noise(at * mix(0.7, 0.2, nearness))
  trees = hour.forest * (0.55 + foliage * 1.6 + exp(abs(depth) * -0.8) * 0.8)
  mist =
    smoothstep(0, 12, depth) * noise(vec2(at.x * 0.04 - time * 0.025, at.y * 0.12 + nearness * 7))
  trees.mix(haze, saturate((1 - nearness).powi(2) * 0.8 + mist * 0.5 * (1 - nearness)))
}

fn sunbeams(at: Vec2, hour: Daylight, time: F32) -> Rgb {
  from_sun = at - hour.sun
  rays = noise(from_sun.normalize_or_zero() * 7 + vec2(time * 0.05, 0))
  hour.light.direct * rgb(1, 0.85, 0.4)
    * (rays * exp(from_sun.length() * -0.035) * 0.13 * (1 - hour.night))
}
