// Where everything is on the clock face, whose middle is at (0, 0).
import math { pi }
import ../rules/town { Route }
import ./geometry { Point }

const radians_a_minute = pi / 30.0

pub table ring_radius(route: Route) -> F64 {
  :riverside => 178.0
  :hillside  => 138.0
  :station   => 98.0
}

pub fn point(minute: F64, radius: F64) -> Point {
  angle = minute * radians_a_minute
  Point { x: radius * angle.sin(), y: -radius * angle.cos() }
}

// How far a hand turns clockwise between pointing at two points, to the nearest minute. It goes
// the shorter way round, so a turn back is negative.
pub fn minutes_turned(from: Point, to: Point) -> Int {
  angle = (from.x * to.y - from.y * to.x).atan2(from.x * to.x + from.y * to.y)
  (angle / radians_a_minute).round().to_int_clamped(-30, 30)
}

expect minutes_turned(point(58.2, 98.0), point(3.6, 40.0)) == 5
expect minutes_turned(point(30.3, 98.0), point(29.7, 178.0)) == -1

pub fn on_ring(route: Route, minute: Int) -> Point { point(F64(minute % 60), ring_radius(route)) }

// A curve that runs clockwise with the minutes, and eases from one ring to another.
pub fn sweep(from: Route, start: Int, to: Route, end: Int) -> Text {
  steps = 24
  points = List.filled_by(steps + 1, step => {
    share = F64(step) / F64(steps)
    eased = share * share * (3.0 - 2.0 * share)
    radius = ring_radius(from) + (ring_radius(to) - ring_radius(from)) * eased
    point(F64(start % 60) + F64(end - start) * share, radius).pair()
  })

  "M{points.join("L")}"
}
