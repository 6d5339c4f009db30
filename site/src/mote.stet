// Points of light: the nectar that foragers carry, pollen in the sun, and fireflies.
import shading { Quad, Rgb, Rgba, Vec2, exp, random, rgb, saturate, sin, smoothstep, vec2 }
import ./scene { Scene }

pub const nectar = rgb(3.2, 0.9, 1.5)

// `radius` is that of the bright core. Its halo is four times as wide.
pub data Mote { at: Vec2, radius: F32, color: Rgb }

pub fn Mote.quad(self) -> Quad { Quad.square(@at, @radius * 4) }

pub fn Mote.color_at(self, place: Vec2, blur: F32) -> Rgba {
  distance = (place - @at).length()
  core = smoothstep(@radius + blur, @radius * 0.4 - blur, distance)
  halo = exp(distance / @radius * -0.8) * smoothstep(@radius * 4, @radius * 2, distance) * 0.45
  @color.with_alpha(saturate(core + halo))
}

// Pollen drifts by day, and the same specks blink as fireflies by night.
pub fn drifting(scene: Scene) -> List<Mote> {
  (time, night) = (scene.time, scene.hour.night)
  List.filled_by(110, k => {
    (home, own) = (vec2(random(k + 2000), random(k + 3000)), random(k + 4000))
    wander = vec2(sin(time * (0.11 + own * 0.1) + own * 70), sin(time * 0.17 + home.x * 90)) * 7
    blink = saturate(sin(time * (0.8 + own * 0.5) + home.y * 80)).powi(4)
    pollen = scene.hour.light.direct * (0.08 + blink * 0.25)
    Mote {
      at: vec2(-85, 0) + home * vec2(170, 76) + wander,
      radius: 0.07 + own * 0.1 + night * 0.06,
      color: pollen.mix(rgb(1.3, 2.4, 0.35) * (blink * home.y), night),
    }
  })
}
