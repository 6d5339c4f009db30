// The honey tree: its trunk, the branch that carries the nest, and sprays of leaves.
import shading {
  Quad, Rgb, Rgba, Vec2, Vec3, abs, cos, direction, mix, noise, random, rgb, saturate, sin,
  smoothstep, sqrt, vec2,
}
import ./comb
import ./paint { layer }
import ./scene { Scene }

const bark = rgb(0.11, 0.085, 0.062)
const lichen = rgb(0.17, 0.21, 0.16)
const moss = rgb(0.06, 0.12, 0.015)

// The branch follows the top of the comb, and curves upward beyond it.
fn underside(x: F32) -> F32 { comb.top(x) - max(x - 44, 0).powi(2) * 0.008 }

// The distance to the wood's outline, which is negative inside it. The branch flares into the
// trunk.
fn distance_to_wood(at: Vec2) -> F32 {
  radius = 2.4 + 2.2 * smoothstep(90, -60, at.x) + noise(vec2(at.x * 0.15, 0)) * 0.5
  branch = abs(at.y - (underside(at.x) + 0.5 - radius)) - radius
  trunk = abs(at.x + 70 + at.y * 0.04 + sin(at.y * 0.07) * 0.9) - 11.5
  min(branch, trunk) - max(7 - abs(branch - trunk), 0).powi(2) / 28
}

pub fn wood_at(at: Vec2, scene: Scene) -> Rgba {
  outside = distance_to_wood(at)
  if outside > scene.blur { return shading.transparent }

  // The wood is round, so it faces outward at its edge and toward the viewer in its middle.
  on_trunk = smoothstep(-53, -61, at.x)
  outward = vec2(
    distance_to_wood(at + vec2(0.4, 0)) - outside,
    distance_to_wood(at + vec2(0, 0.4)) - outside,
  ) / 0.4
  tilt = outward * saturate(1 + outside / (4.5 + on_trunk * 7))
  grain = mix(fissures(at), fissures(vec2(at.y, at.x)), on_trunk)
  normal =
    Vec3.of(tilt + vec2(0.5, -0.5) * (grain - 0.5), sqrt(saturate(1 - tilt.length_squared())))

  patches = noise(at * 0.22) * 0.65 + noise(at * 1.3) * 0.25 + noise(at * 5) * 0.1
  color = (bark * (0.35 + grain * 1.1))
    .mix(lichen, smoothstep(0.55, 0.7, patches) * 0.5)
    .mix(moss * (0.5 + noise(at * 4)), smoothstep(0.75, 1.05, 1 - patches - tilt.y * 0.6))
  dapple = smoothstep(0.3, 0.75, noise(at * 0.09 + vec2(sin(scene.time * 0.31) * 0.25, 0)))
  shade = 0.4 + dapple * 0.45 - scene.hour.night * 0.2
  layer(color * scene.hour.light.on(normal) * shade, smoothstep(scene.blur, -scene.blur, outside))
}

// The bark's texture, whose cracks run along x.
fn fissures(at: Vec2) -> F32 {
  warped = vec2(at.x * 0.11, at.y * 0.9 + noise(at * 0.2) * 1.6)
  sqrt(abs(noise(warped) * 2 - 1)) * 0.55 + noise(warped * 4.3) * 0.3 + noise(at * 7) * 0.15
}

// A leaf or a piece of twig. `span` goes from its base to its tip, and `nearness` is from 0 to 1.
pub data Leaf { base: Vec2, span: Vec2, nearness: F32, is_twig: Bool = false }

// Sprays grow upward from the branch, and hang down from it where there's no nest.
pub fn leaves(time: F32) -> List<Leaf> {
  var leaves = List<Leaf>()
  for k in 0..44 {
    x = random(k + 700) * 170 - 70
    root = vec2(x, underside(x) - 3)
    hangs = abs(x) > 49 and k % 2 == 0
    lean = random(k + 800) - 0.5
    heading = if hangs { 1.2 + saturate(-x) * 0.3 + lean * 0.7 } else { -1.5 + lean * 2.2 }
    add_spray(edit leaves, root, heading, F32(k) / 44, time)
  }

  leaves
}

// A twig that curves under its own weight and sways, with a pair of leaves at each joint.
fn add_spray(edit leaves: List<Leaf>, root: Vec2, heading: F32, nearness: F32, time: F32) {
  var joint = root, angle = heading
  for k in 0..7 {
    angle += sin(time * 0.9 + root.x * 0.07 + F32(k) * 0.4) * 0.018 + cos(angle) * 0.11
    twig = direction(angle) * (1.9 + nearness * 0.7)
    leaves.push(Leaf { base: joint, span: twig, nearness, is_twig: true })
    joint += twig
    for side in [-1, 1] {
      flutter = sin(time * 1.7 + joint.x + F32(side)) * 0.07
      outward = direction(angle + F32(side) * (1.05 - F32(k) * 0.1) + flutter) + vec2(0, 0.2)
      leaves.push(Leaf {
        base: joint,
        span: outward * (3.2 + nearness * 1.3 + sin(F32(k) * 0.55)),
        nearness,
      })
    }
  }
}

pub fn Leaf.quad(self) -> Quad {
  Quad { center: @base + @span / 2, across: @span / 2, down: @span.perpendicular() * 0.24 }
}

pub fn Leaf.color_at(self, uv: Vec2, scene: Scene) -> Rgba {
  (along, across) = (uv.x, uv.y * 2 - 1)
  blur = scene.blur / (@span.length() * 0.24) + (1 - @nearness) * 0.05
  light = scene.hour.light
  if @is_twig {
    return layer(bark * light.ambient * 0.6, smoothstep(blur, -blur, abs(across) - 0.2))
  }

  // The sun shines through a leaf, except at its veins.
  half_width = sin(saturate(along).pow(0.8) * 3.1) * 0.8 * (1 - along.powi(4) * 0.4)
  veins = max(
    smoothstep(0.09, 0, abs(across)),
    smoothstep(0.85, 1, sin(along * 42 - abs(across) * 11)) * 0.4,
  )
  sunlit =
    noise(@base * 0.17).powi(2) * @nearness * (1 + shading.sign(across) * 0.25) * (1 - veins * 0.5)
  color = rgb(0.025, 0.11, 0.04) * light.ambient * (0.5 + @nearness)
    + rgb(0.17, 0.32, 0.025) * light.direct * sunlit * (1 - scene.hour.night * 0.8)
  layer(color, smoothstep(blur, -blur, abs(across) - half_width))
}
