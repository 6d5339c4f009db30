// The comb itself, which the curtain hides. Honey is stored at the top, and brood is raised below.
import shading { Rgb, Rgba, Vec2, Vec3, floor, noise, random, rgb, saturate, smoothstep, vec2 }
import ./comb
import ./paint { Light, Lump, layer }
import ./scene { Scene }

const cell_width: F32 = 1.7

// A full store of honey reaches this far down the comb.
const honey_depth: F32 = 30

const shadowed = rgb(0.03, 0.012, 0.004)
const wax = rgb(0.5, 0.3, 0.09)
const honey = rgb(0.95, 0.33, 0.012)
const brood = rgb(0.13, 0.06, 0.022)

// `honey_share` is how full the store is, from 0 to 1.
pub fn color_at(at: Vec2, honey_share: F32, scene: Scene) -> Rgba {
  inside = min(comb.inset(at) - 0.2, at.y - comb.top(at.x) + 1)
  cover = smoothstep(-scene.blur, scene.blur, inside)
  if cover * scene.blend.beneath == 0 { return layer(shadowed, cover) }
  lit = cell_at(at, honey_share, scene) * (0.35 + smoothstep(0, 6, inside) * 0.65)
  layer(shadowed.mix(lit, scene.blend.beneath), cover)
}

fn cell_at(at: Vec2, honey_share: F32, scene: Scene) -> Rgb {
  center = nearest_cell(at / cell_width)
  offset = at / cell_width - center

  // This is 0 in the middle of the hexagon, and 0.5 on its walls.
  toward_wall = max(offset.abs().x, offset.abs().dot(vec2(0.5, 0.866)))
  blur = scene.blur / cell_width
  dome = Lump { cover: 1, normal: Vec3.of(offset * 1.5, 0.8).normalize_or_zero() }
  wall = wax * scene.hour.light.on(dome.normal) * 0.55
  contents(center * cell_width, dome, honey_share, scene.hour.light)
    .mix(wall, smoothstep(0.44 - blur, 0.44 + blur, toward_wall))
}

// The cells' centers are two rectangular grids, one in the gaps of the other.
fn nearest_cell(at: Vec2) -> Vec2 {
  pitch = vec2(1, 1.732)
  first = ((at / pitch).map(floor) + vec2(0.5, 0.5)) * pitch
  second = (at / pitch + vec2(0.5, 0.5)).map(floor) * pitch
  if (at - first).length() < (at - second).length() { first } else { second }
}

fn contents(cell: Vec2, dome: Lump, honey_share: F32, light: Light) -> Rgb {
  luck = random((cell.x * 71 + cell.y * 1913).to_int_clamped())

  // The store arches over the brood. This is 0 for the first cell to be filled, and 1 for the last.
  order = (cell.y - comb.top(cell.x) + (noise(cell * 0.15) + luck * 0.5) * 4)
    / (honey_depth * (0.8 + cell.x * cell.x * 0.0002))
  if order < honey_share {
    return dome.painted(honey * (0.45 + luck * 0.2), 0.6, light).rgb()
      + honey * saturate(0.15 + dome.normal.y * 0.4)
  }

  is_capped = order > 1.05 and comb.inset(cell) > 4 and luck > 0.12
  if is_capped {
    dome.painted(brood * (0.7 + luck * 0.6), 0, light).rgb()
  } else {
    shadowed * (0.6 + dome.normal.y)
  }
}
