// What the hornet does when nobody is steering it. It makes one raid after another.
import shading { Vec2, sin, vec2 }
import ./forager { Forager }
import ./hornet { Steering }

pub const offstage = vec2(110, 20)

// Each raid strikes suddenly at the next of these, which lie beside the seams where waves break.
const strikes = [vec2(2, 36), vec2(-8, 34), vec2(8, 30)]

// Each raid then wears down the next of these parts of the rim.
const edges = [vec2(-32, 22), vec2(31, 19), vec2(-8, 46), vec2(20, 36), vec2(-25, 38)]

// It only goes for foragers this near to the middle of the patch that it has worn down.
const robbing_range: F32 = 9

// A raid goes through these in turn.
pub table Phase | seconds: F32 {
  teasing       | 7
  striking      | 2
  standing_off  | 9
  feinting      | 13
  robbing       | 14
  resting       | 18
}

pub type Instinct { pub readonly phase: Phase = :teasing, elapsed: F32 = 0, raid: Size = 0 }

pub fn Instinct.new() -> Instinct { Instinct {} }

// A hornet that the viewer lets go of first stands off, so the waves that they raised can be seen.
pub fn Instinct.interrupt(edit self) { (@phase, @elapsed) = (:standing_off, 0) }

pub fn Instinct.steer(edit self, foragers: [Forager], seconds: F32) -> Steering {
  @elapsed += seconds
  if @elapsed >= @phase.seconds { @move_on() }

  edge = edges[@raid % edges.size]
  match @phase {
    :teasing => Steering { target: @roaming(@elapsed) }
    :striking => Steering { target: strikes[@raid % strikes.size], is_diving: true }
    :standing_off => Steering { target: vec2(53 + sin(@elapsed) * 3, 46 + sin(@elapsed * 1.7) * 2) }
    :feinting => Steering {
      target: edge + vec2(sin(@elapsed * 1.9), sin(@elapsed * 1.3)) * 3,
      is_diving: sin(@elapsed * 3) > -0.7,
    }
    :robbing => Steering { target: prey_near(foragers, edge) else edge, is_diving: true }
    :resting => Steering { target: offstage }
  }
}

fn Instinct.move_on(edit self) {
  @elapsed = 0
  @phase = Phase.all[(Int(@phase) + 1) % Phase.all.size]
  if @phase == :teasing { @raid += 1 }
}

// A slow path over the face of the nest, which differs from raid to raid.
fn Instinct.roaming(self, seconds: F32) -> Vec2 {
  shift = F32(@raid) * 2.1
  vec2(sin(seconds * 0.33 + shift + 1.2) * 27, 23 + sin(seconds * 0.55 + shift) * 9)
}

fn prey_near(foragers: [Forager], patch: Vec2) -> Vec2? {
  dancers = foragers.filter(
    forager => forager.errand is :dancing(_) and (forager.at - patch).length() < robbing_range
  )
  dancers.min_by(forager => (forager.at - patch).length())?.at
}

test "each raid wears down another part of the rim" {
  var instinct = Instinct.new(), robbed_at = List<Vec2>()
  for _ in 0..5 * 63 {
    steering = instinct.steer([], 1)
    if instinct.phase == :robbing and not robbed_at.has(steering.target) {
      robbed_at.push(steering.target)
    }
  }

  expect robbed_at.size == 5
}
