// What the hornet does when nobody is steering it. It makes one raid after another.
import shading { Vec2, sin, vec2 }
import ./forager { Forager }
import ./hornet { Steering }

pub const offstage = vec2(110, 20)

// Each raid strikes suddenly at the next of these, which lie beside the seams where waves break.
const strikes = [vec2(2, 36), vec2(-8, 34), vec2(8, 30)]

// Each raid then wears down the next of these parts of the rim.
const edges = [vec2(-32, 22), vec2(31, 19), vec2(-8, 46), vec2(20, 36), vec2(-25, 38)]

// It only goes for foragers this near to the middle of the patch that it has worn down.
const hunting_range: F32 = 9

pub table Stage | seconds: F32 {
  teasing       | 7
  striking      | 2
  watching      | 9
  feinting      | 13
  hunting       | 14
  resting       | 18
}

pub type Instinct { pub readonly stage: Stage = :teasing, elapsed: F32 = 0, raid: Size = 0 }

pub fn Instinct.new() -> Instinct { Instinct {} }

// A hornet that the viewer lets go of first stands off, so the waves that they raised can be seen.
pub fn Instinct.interrupt(edit self) { (@stage, @elapsed) = (:watching, 0) }

pub fn Instinct.steer(edit self, foragers: [Forager], seconds: F32) -> Steering {
  @elapsed += seconds
  if @elapsed >= @stage.seconds { @move_on() }

  edge = edges[@raid % edges.size]
  match @stage {
    :teasing => Steering { target: @roaming(@elapsed) }
    :striking => Steering { target: strikes[@raid % strikes.size], is_diving: true }
    :watching => Steering { target: vec2(53 + sin(@elapsed) * 3, 46 + sin(@elapsed * 1.7) * 2) }
    :feinting => Steering {
      target: edge + vec2(sin(@elapsed * 1.9), sin(@elapsed * 1.3)) * 3,
      is_diving: sin(@elapsed * 3) > -0.7,
    }
    :hunting => Steering { target: prey_near(foragers, edge) else edge, is_diving: true }
    :resting => Steering { target: offstage }
  }
}

fn Instinct.move_on(edit self) {
  @elapsed = 0
  @stage = Stage.all[(Int(@stage) + 1) % Stage.all.size]
  if @stage == :teasing { @raid += 1 }
}

// A slow path over the face of the nest, which differs from raid to raid.
fn Instinct.roaming(self, seconds: F32) -> Vec2 {
  phase = F32(@raid) * 2.1
  vec2(sin(seconds * 0.33 + phase + 1.2) * 27, 23 + sin(seconds * 0.55 + phase) * 9)
}

fn prey_near(foragers: [Forager], patch: Vec2) -> Vec2? {
  dancers =
    foragers.filter(bee => bee.errand is :dancing(_) and (bee.at - patch).length() < hunting_range)
  dancers.min_by(bee => (bee.at - patch).length())?.at
}

test "each raid wears down another part of the rim" {
  var instinct = Instinct.new(), hunted = List<Vec2>()
  for _ in 0..5 * 63 {
    steering = instinct.steer([], 1)
    if instinct.stage == :hunting and not hunted.has(steering.target) {
      hunted.push(steering.target)
    }
  }

  expect hunted.size == 5
}
