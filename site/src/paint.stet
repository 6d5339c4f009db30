// What every creature is painted with: rounded lumps, thin lines and a light to shade them by.
// Layers are premultiplied colors, so they can be stacked with `over`.
import shading { Rgb, Rgba, Vec2, Vec3, abs, cos, rgb, saturate, sin, smoothstep, sqrt }

// `toward` points at the sun or the moon, with z coming out of the picture.
pub data Light { toward: Vec3, direct: Rgb, ambient: Rgb }

// The same light, as it falls on a figure that's turned by this angle.
pub fn Light.turned(self, angle: F32) -> Light {
  Light { ..self, toward: Vec3.of(@toward.xy().rotate(shading.direction(-angle)), @toward.z) }
}

pub fn Light.on(self, normal: Vec3) -> Rgb {
  @ambient * (0.45 + normal.z * 0.4 - normal.y * 0.25) + @direct * saturate(normal.dot(@toward))
}

// The highlight on something glossy.
pub fn Light.glint(self, normal: Vec3) -> Rgb {
  halfway = (@toward + shading.vec3(0, 0, 1)).normalize_or_zero()
  @direct * saturate(normal.dot(halfway)).powi(24)
}

// One pixel of an egg shape: how much of the pixel it covers, and which way it faces there.
pub data Lump { cover: F32, normal: Vec3 }

// `offset` is from the lump's center, and its edge fades over `blur`.
pub fn lump(offset: Vec2, radii: Vec2, blur: F32) -> Lump {
  on_disc = offset / radii
  from_center = on_disc.length()
  inside = (1 - from_center) * min(radii.x, radii.y)
  height = sqrt(saturate(1 - from_center * from_center))
  Lump {
    cover: smoothstep(-blur, blur, inside),
    normal: Vec3.of(on_disc / max(from_center, 1), height),
  }
}

pub fn Lump.painted(self, color: Rgb, gloss: F32, light: Light) -> Rgba {
  layer(color * light.on(@normal) + light.glint(@normal) * gloss, @cover)
}

// How much of a pixel a line covers. One that's thinner than the blur is fainter, and not wider.
pub fn line(at: Vec2, from: Vec2, to: Vec2, radius: F32, blur: F32) -> F32 {
  along = saturate((at - from).dot(to - from) / (to - from).length_squared())
  smoothstep(blur, -blur, (at - from.mix(to, along)).length() - radius) * min(radius / blur, 1)
}

// A pair of wings that beat too fast to see, as a fan on each side of the origin.
pub fn beating_wings(at: Vec2, length: F32, time: F32, light: Light) -> Rgba {
  angle = at.y.atan2(abs(at.x) + 0.001)
  fan = smoothstep(1, 0.85, at.length() / length + angle * angle * 0.3)
    * smoothstep(0.7, 0.5, abs(angle - 0.1))
  strobe = 0.5 + 0.5 * cos(angle * 13 + sin(time * 47) * 2)
  layer(
    rgb(0.3, 0.22, 0.14) * (light.ambient + light.direct * 0.6) * (1.5 - strobe),
    fan * (0.3 + strobe * 0.35),
  )
}

pub fn layer(color: Rgb, cover: F32) -> Rgba { (color * cover).with_alpha(cover) }

pub fn over(top: Rgba, under: Rgba) -> Rgba { top + under * (1 - top.a) }

pub fn brightness(color: Rgb) -> F32 { color.r * 0.3 + color.g * 0.6 + color.b * 0.1 }
