// The places where bees hang in the curtain, and which of them can see each other.

// Places are measured in whole hundredths of the gap between two bees, so that the rules about who
// sees what are exact.
pub const units_per_gap = 100

// A bee notices the flips of others up to this far away.
pub const reach = 185

pub type Coordinate = Int where -100_000 <= it <= 100_000
pub data Point { x: Coordinate, y: Coordinate }

pub fn Point.distance_squared(self, other: Point) -> Int {
  claim result == (@x - other.x) * (@x - other.x) + (@y - other.y) * (@y - other.y)
  claim result >= 0

  (across, down) = (@x - other.x, @y - other.y)
  across * across + down * down
}

// Each place has a number, which is its position in both lists. A place's neighbors are all the
// other places within reach of it.
pub type Layout { pub readonly points: List<Point>, pub readonly neighbors: List<List<Int>> }
  where neighbors.size == points.size
  claim every place, near in @neighbors {
    every other in near { are_neighbors(@points, place, other) }
  }
  claim every place, near in @neighbors {
    every other in 0..@points.size {
      if are_neighbors(@points, place, other) { near.has(other) }
    }
  }

pub spec fn are_neighbors(points: [Point], place: Int, other: Int) -> Bool {
  0 <= place < points.size
    and 0 <= other < points.size
    and other != place
    and points[place].distance_squared(points[other]) <= reach * reach
}

pub fn Layout.new(take points: List<Point>) -> Layout {
  claim result.points == points

  neighbors = List.filled_by(points.size, place => find_neighbors(points, place))
  Layout { points, neighbors }
}

pub fn Layout.size(self) -> Size { @points.size }

fn find_neighbors(points: [Point], place: Int) -> List<Int> {
  require 0 <= place < points.size
  claim every other in result { are_neighbors(points, place, other) }
  claim every other in 0..points.size {
    if are_neighbors(points, place, other) { result.has(other) }
  }

  var found = List<Int>()
  for other, point in points {
    if other != place and points[place].distance_squared(point) <= reach * reach {
      found.push(other)
    }
  }

  found
}
