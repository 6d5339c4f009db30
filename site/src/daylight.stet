// The colors of the hour. The world begins in a golden afternoon, and has a short, moonlit night.
import math { tau }
import shading { Rgb, Vec2, direction, rgb, smoothstep, vec2, vec3 }
import ./paint { Light }

pub const day_seconds: F32 = 300

data Palette { zenith: Rgb, horizon: Rgb, forest: Rgb, direct: Rgb, ambient: Rgb }

const noon = Palette {
  zenith: rgb(0.015, 0.19, 0.32),
  horizon: rgb(0.62, 0.72, 0.4),
  forest: rgb(0.014, 0.07, 0.032),
  direct: rgb(1.5, 1.2, 0.8),
  ambient: rgb(0.36, 0.43, 0.46),
}

const afternoon = Palette {
  zenith: rgb(0.025, 0.13, 0.22),
  horizon: rgb(1.1, 0.6, 0.14),
  forest: rgb(0.024, 0.05, 0.014),
  direct: rgb(1.6, 1.05, 0.5),
  ambient: rgb(0.36, 0.38, 0.38),
}

const twilight = Palette {
  zenith: rgb(0.05, 0.045, 0.16),
  horizon: rgb(0.85, 0.26, 0.12),
  forest: rgb(0.018, 0.014, 0.035),
  direct: rgb(1.5, 0.72, 0.36),
  ambient: rgb(0.32, 0.28, 0.42),
}

const midnight = Palette {
  zenith: rgb(0.002, 0.006, 0.025),
  horizon: rgb(0.025, 0.07, 0.14),
  forest: rgb(0.001, 0.006, 0.012),
  direct: rgb(0.68, 0.62, 0.78),
  ambient: rgb(0.2, 0.21, 0.34),
}

fn Palette.mix(self, other: Palette, t: F32) -> Palette {
  Palette {
    zenith: @zenith.mix(other.zenith, t),
    horizon: @horizon.mix(other.horizon, t),
    forest: @forest.mix(other.forest, t),
    direct: @direct.mix(other.direct, t),
    ambient: @ambient.mix(other.ambient, t),
  }
}

// `night` runs from 0 to 1. The sun and the moon are places in the backdrop.
pub data Daylight {
  zenith: Rgb,
  horizon: Rgb,
  forest: Rgb,
  light: Light,
  night: F32,
  sun: Vec2,
  moon: Vec2,
}

pub fn Daylight.at(time: F32) -> Daylight {
  orbit = direction(time / day_seconds * tau + 0.55)

  // This is 0 as the sun touches the hills.
  elevation = orbit.x + 0.35
  night = smoothstep(0, -0.35, elevation)
  colors = twilight
    .mix(afternoon, smoothstep(0.1, 0.55, elevation))
    .mix(noon, smoothstep(0.6, 1.2, elevation))
    .mix(midnight, night)
  toward = vec3(orbit.y * (0.6 - night * 1.2), -0.45, 0.74).normalize_or_zero()
  Daylight {
    zenith: colors.zenith,
    horizon: colors.horizon,
    forest: colors.forest,
    light: Light { toward, direct: colors.direct, ambient: colors.ambient },
    night,
    sun: vec2(orbit.y * 58, 36 - elevation * 30),
    moon: vec2(54 - orbit.y * 4, 36 + elevation * 38),
  }
}

test "night is darker than day, but the bees are still well lit" {
  (day, night) = (Daylight.at(0), Daylight.at(124))
  expect day.night == 0 and night.night == 1
  expect paint.brightness(night.horizon) < paint.brightness(day.horizon) / 5
  expect paint.brightness(night.light.direct) > paint.brightness(day.light.direct) / 3
}

expect Daylight.at(day_seconds).night == 0

test "a day lasts five minutes" {
  expect (Daylight.at(300).sun - Daylight.at(0).sun).length() < 0.01
  expect (Daylight.at(150).sun - Daylight.at(0).sun).length() > 50
}
