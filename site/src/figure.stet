// How one bee looks, seen from her back. Her own coordinates start at her thorax, with y running
// toward her tail, and a bee of size 1 fits the gaps of the curtain.
import shading {
  Quad, Rgb, Rgba, Vec2, abs, cos, direction, gray, mix, noise, rgb, saturate, sin, smoothstep,
  vec2,
}
import ./lens
import ./paint { Light, layer, line, lump, over }
import ./scene { Scene }

const amber = rgb(0.62, 0.21, 0.015)
const umber = rgb(0.04, 0.02, 0.012)
const cream = rgb(0.6, 0.42, 0.2)
const flash = rgb(2.8, 1.4, 0.26)

// `flip` is how far her abdomen is raised, `flight` is whether she's in the air, `vigor` is how
// fresh she is, and `seed` makes her differ a little from the others. Those run from 0 to 1.
// `exposure` is how much sun she gets, and `gleam` is light that she gives off. `charting` is how
// far the Energy lens changes her colors, from 0 to 1.
pub data Figure {
  at: Vec2,
  angle: F32,
  seed: F32,
  size: F32 = 1,
  flip: F32 = 0,
  flight: F32 = 0,
  vigor: F32 = 1,
  exposure: F32 = 1,
  opacity: F32 = 1,
  gleam: Rgb = shading.black,
  charting: F32 = 1,
}

pub fn Figure.quad(self) -> Quad {
  top = -1 - @flip * 0.4
  middle = vec2(0, (top + 1.7) / 2).rotate(direction(@angle))
  Quad.rectangle(
    @at + middle * @size,
    vec2(1.8 + max(@flip, @flight) * 1.2, 1.7 - top) * @size,
    @angle,
  )
}

pub fn Figure.color_at(self, place: Vec2, scene: Scene) -> Rgba {
  at = (place - @at).rotate(direction(-@angle)) / @size
  blur = scene.blur / @size
  light = Light { ..scene.hour.light.turned(@angle), direct: scene.hour.light.direct * @exposure }
  body = @body(at, blur, light, scene.time)
  natural = @dulled(body) + @halo(at).with_alpha(0)
  natural.mix(@charted(body), scene.blend.energy * @charting) * @opacity
}

fn Figure.body(self, at: Vec2, blur: F32, light: Light, time: F32) -> Rgba {
  wings = if @flight > 0.5 {
    paint.beating_wings(at, 1.4, time + @seed, light)
  } else {
    @wings(at, blur, light)
  }

  // A resting bee's wings lie over her abdomen, and a flipping bee's abdomen rises between them.
  front = over(@head_and_thorax(at, blur, light), wings)
  abdomen = @abdomen(at, blur, light)
  above = over(front, abdomen).mix(over(abdomen, front), smoothstep(0.2, 0.5, @flip))
  over(above, over(legs(at, blur), shadow(at) * (1 - @flight)))
}

// A flip lights the gaps round her, so that a wave looks like one band and not like many dots.
fn Figure.halo(self, at: Vec2) -> Rgb {
  flash * (@flip * @flip * smoothstep(1.35, 0, at.length()) * 0.19)
    + @gleam * smoothstep(0.9, 0, (at - vec2(0, 0.4)).length())
}

// Tiredness drains a bee of her color.
fn Figure.dulled(self, color: Rgba) -> Rgba {
  ashen = rgb(0.34, 0.42, 0.48) * paint.brightness(color.rgb())
  ashen.mix(color.rgb(), smoothstep(0.1, 0.68, @vigor)).with_alpha(color.a)
}

// The Energy lens keeps her shading, and replaces her hue.
fn Figure.charted(self, color: Rgba) -> Rgba {
  lightness = color.a * 0.22 + paint.brightness(color.rgb()) * 1.6
  (lens.energy_color(@vigor) * lightness).with_alpha(color.a)
}

// The abdomen swings up toward the viewer and over, so it's shortened on the way.
fn Figure.abdomen(self, at: Vec2, blur: F32, light: Light) -> Rgba {
  swing = direction(@flip * 2.5)
  outline = swing * vec2(0.62, 0.31)
  center = vec2(0, 0.16 + swing.x * 0.6)
  shape = lump(at - center, vec2(0.31, outline.length()) * (1 + @flip * 0.35), blur)

  // This runs from -1 at her waist to 1 at her tail.
  along = vec2(shape.normal.y, shape.normal.z).dot(outline / outline.length())
  band = cos((along + shape.normal.x.powi(2) * 0.12) * 15.5)
  plates = amber.mix(umber, smoothstep(-0.2, 0.45, along - @seed * 0.4 + 0.1))
  creased = plates * (0.7 + 0.3 * smoothstep(-0.9, -0.2, band))
  color = creased.mix(cream, smoothstep(0.45, 0.95, band) * 0.6)
  glow = flash * (0.25 + color.r) * (@flip * @flip * (0.3 + shape.normal.z * 0.7))
  shape.painted(color, 0.16, light) + (glow * shape.cover).with_alpha(0)
}

// The wings flick outward in a flip, and droop when she's tired.
fn Figure.wings(self, at: Vec2, blur: F32, light: Light) -> Rgba {
  spread = mix(0.1, 0.3 + @seed * 0.14, @vigor) + @flip * 0.85
  on_wing = vec2(abs(at.x) - 0.17, at.y + 0.05).rotate(direction(spread))
  shape = lump(on_wing - vec2(0, 0.62), vec2(0.1 + saturate(on_wing.y) * 0.11, 0.64), blur)
  veins =
    smoothstep(0.75, 1, cos(on_wing.x / (abs(on_wing.y) + 0.2) * 42)) * smoothstep(0.05, 0.01, blur)
  sheen = saturate(sin(on_wing.y * 3 + @seed * 40 + at.x * 2)).powi(4) * @vigor
  smoke = rgb(0.1, 0.065, 0.04) * (light.ambient + light.direct) * (1 - veins * 0.8)
  shine =
    (light.direct * 0.13 + light.ambient * 0.2) * sheen + rgb(1.5, 1, 0.4) * (@flip * @flip * 0.7)
  layer(smoke + shine, shape.cover * (0.5 + veins * 0.3))
}

fn Figure.head_and_thorax(self, at: Vec2, blur: F32, light: Light) -> Rgba {
  fur = noise(at.normalize_or_zero() * 9 + vec2(at.length() * 5, @seed * 50))
  thorax = lump(at, vec2(0.27, 0.28) * (0.92 + fur * 0.2), blur + 0.015)
  coat = rgb(0.4, 0.2, 0.05).mix(umber, smoothstep(0.35, 0.9, thorax.normal.z)) * (0.6 + fur * 0.8)
  head = lump(at - vec2(0, -0.39), vec2(0.22, 0.16), blur)
  eyes = smoothstep(0.4, 0.6, abs(head.normal.x))
  over(
    thorax.painted(coat, 0.03, light),
    head.painted((umber * 2).mix(gray(0.008), eyes), eyes * 0.3, light),
  )
}

fn legs(at: Vec2, blur: F32) -> Rgba {
  side = vec2(abs(at.x), at.y)
  feeler = line(side, vec2(0.06, -0.5), vec2(0.26, -0.85), 0.016, blur)
  foreleg = line(side, vec2(0.2, -0.1), vec2(0.52, -0.5), 0.026, blur)
  hind_leg = line(side, vec2(0.2, 0.1), vec2(0.6, 0.5), 0.03, blur)
  layer(umber * 0.3, max(feeler, max(foreleg, hind_leg)))
}

fn shadow(at: Vec2) -> Rgba {
  from_middle = ((at - vec2(-0.08, 0.55)) / vec2(0.7, 1.15)).length()
  layer(umber * 0.3, smoothstep(1, 0.3, from_middle) * 0.6)
}
