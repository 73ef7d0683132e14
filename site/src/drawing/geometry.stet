// Points and lines, in the units of an SVG's viewBox.

pub data Point { x: F64, y: F64 }

pub fn at(x: Int, y: Int) -> Point { Point { x: F64(x), y: F64(y) } }

pub fn Point.pair(self) -> Text { "{@x.to_fixed(1)} {@y.to_fixed(1)}" }

pub fn Point.distance_to(self, other: Point) -> F64 { (other.x - @x).hypot(other.y - @y) }

fn Point.toward(self, other: Point, distance: F64) -> Point {
  share = distance / @distance_to(other)
  Point { x: @x + (other.x - @x) * share, y: @y + (other.y - @y) * share }
}

// A path through two or more points, with its corners rounded off.
pub fn rounded_path(points: [Point]) -> Text {
  var path = "M{points[0].pair()}"
  for i in 1..points.size - 1 {
    (before, corner, after) = (points[i - 1], points[i], points[i + 1])
    radius = min(16.0, min(corner.distance_to(before), corner.distance_to(after)) / 2.0)
    path.add("L{corner.toward(before, radius).pair()}")
    path.add("Q{corner.pair()} {corner.toward(after, radius).pair()}")
  }

  path + "L{points[points.size - 1].pair()}"
}

expect rounded_path([at(0, 0), at(20, 0), at(20, 90)])
  == "M0.0 0.0L10.0 0.0Q20.0 0.0 20.0 10.0L20.0 90.0"

// The point that's `share` of the way along a line, from 0 to 1.
pub fn along(points: [Point], share: F64) -> Point {
  lengths = List.filled_by(points.size - 1, i => points[i].distance_to(points[i + 1]))
  var left = lengths.sum() * share
  for i, length in lengths {
    if left < length { return points[i].toward(points[i + 1], left) }
    left -= length
  }

  points[points.size - 1]
}

expect along([at(0, 0), at(20, 0), at(20, 80)], 0.6) == at(20, 40)
