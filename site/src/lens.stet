// The ways of looking at the nest.
import shading { Rgb, rgb, saturate, smoothstep }

pub table Lens | label: Str | explanation: Str {
  curtain      | "Curtain"  | "The nest as it looks"
  energy       | "Energy"   | "Rested bees are green, and spent ones are violet"
  beneath      | "Beneath"  | "The honey, and the bees who are feeding under the surface"
}

// How much of each lens is in the picture, from 0 to 1, so that one can fade into another.
pub data Blend { energy: F32 = 0, beneath: F32 = 0 }

pub fn Blend.approach(edit self, lens: Lens, seconds: F32) {
  step = seconds * 2.5
  @energy = saturate(@energy + (if lens == :energy { step } else { -step }))
  @beneath = saturate(@beneath + (if lens == :beneath { step } else { -step }))
}

// The scale gets steadily brighter, so it can be read without telling the hues apart.
pub fn energy_color(vigor: F32) -> Rgb {
  rgb(0.1, 0.005, 0.2)
    .mix(rgb(0.02, 0.16, 0.6), smoothstep(0.1, 0.5, vigor))
    .mix(rgb(0.12, 0.7, 0.3), smoothstep(0.45, 1, vigor))
}

test "one lens fades fully into another within half a second" {
  var blend = Blend { energy: 1 }
  blend.approach(:beneath, 0.2)
  expect blend == Blend { energy: 0.5, beneath: 0.5 }
  blend.approach(:beneath, 0.3)
  expect blend == Blend { energy: 0, beneath: 1 }
}
