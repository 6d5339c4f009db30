// The shape of the comb, which hangs from a branch. Distances are in gaps between bees, from the
// middle of the comb's top edge, with y running down.
import shading { Vec2, random, sin, vec2 }
import ./layout { Coordinate, Layout, Point }

pub const half_width: F32 = 43
pub const height: F32 = 56
pub const center: Vec2 = vec2(0, 25)

const row_height: F32 = 0.98

// The underside of the branch, which rises a little toward its tip on the right.
pub fn top(x: F32) -> F32 { x * -0.055 + sin(x * 0.06 + 0.6) * 1.1 }

// About how far a point is inside the comb's rim. It's negative outside.
pub fn inset(at: Vec2) -> F32 {
  below_widest = (at.y - 9) / (height - 9)
  lean = at.x + below_widest * below_widest * 5
  lumps = sin(at.x * 0.21 + 1) * 0.5 + sin(at.y * 0.27 + at.x * 0.1) * 0.5
  (1 - vec2(lean / half_width, below_widest).length()) * half_width + lumps
}

pub fn covers(at: Vec2) -> Bool { at.y >= top(at.x) and inset(at) >= 0 }

// The bees hang in staggered rows, from the top down. Each is a little out of line, which is what
// makes a wave spread as a circle and not as a hexagon.
pub fn hang_curtain() -> Layout {
  var points = List<Point>()
  for row in -5..60 {
    for column in -46..46 {
      seed = (row * 100 + column) * 2
      in_line = vec2(F32(column) + F32(row.floor_mod(2)) / 2, F32(row) * row_height)
      at = in_line + vec2(random(seed) - 0.5, random(seed + 1) - 0.5) * vec2(0.44, 0.7)
      if covers(at) { points.push(to_point(at)) }
    }
  }

  Layout.new(points)
}

pub fn to_point(at: Vec2) -> Point { Point { x: to_coordinate(at.x), y: to_coordinate(at.y) } }

pub fn from_point(point: Point) -> Vec2 { vec2(F32(point.x), F32(point.y)) / layout.units_per_gap }

fn to_coordinate(gaps: F32) -> Coordinate {
  (gaps * layout.units_per_gap).round().to_int_clamped(-100_000, 100_000)
}
