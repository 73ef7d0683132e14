// Where everything is on the route diagram, which isn't to scale.
import ../rules/town { Detour, Place, Stop }
import ../rules/trips { Call, Halt }
import ./geometry { Point, along, at }

pub const square = at(320, 255)

pub table stop_point(stop: Stop) -> Point {
  :library => at(215, 165)
  :chapel  => at(165, 40)
  :mill    => at(45, 135)
  :wharf   => at(85, 265)
  :bridge  => at(205, 265)
  :church  => at(425, 165)
  :common  => at(485, 55)
  :beacon  => at(595, 150)
  :orchard => at(555, 265)
  :park    => at(435, 265)
  :market  => at(385, 345)
  :brewery => at(385, 435)
  :station => at(320, 475)
  :foundry => at(255, 435)
  :baths   => at(255, 345)
}

// The middle of a stop's name, measured from the stop.
pub table label_offset(stop: Stop) -> Point {
  :library or :beacon                    => at(-36, 0)
  :church or :mill                       => at(38, 0)
  :chapel or :common or :station         => at(0, -18)
  :wharf or :bridge or :orchard or :park => at(0, -18)
  :market                                => at(30, -14)
  :baths                                 => at(-28, -14)
  :brewery                               => at(36, 14)
  :foundry                               => at(-36, 14)
}

pub table place_point(place: Place) -> Point {
  :clinic      => at(320, 100)
  :school      => at(495, 390)
  :supermarket => at(145, 390)
}

pub table detour_point(detour: Detour) -> Point {
  :riverside_clinic      => at(286, 100)
  :riverside_supermarket => at(145, 356)
  :hillside_clinic       => at(354, 100)
  :hillside_school       => at(495, 356)
  :station_school        => at(461, 390)
  :station_supermarket   => at(179, 390)
}

// The middle of the ground that a detour goes round, where there's room for two short words.
pub table detour_label_point(detour: Detour) -> Point {
  :riverside_clinic      => at(246, 104)
  :riverside_supermarket => at(145, 312)
  :hillside_clinic       => at(394, 104)
  :hillside_school       => at(495, 312)
  :station_school        => at(418, 390)
  :station_supermarket   => at(222, 390)
}

fn halt_point(halt: Halt) -> Point {
  match halt {
    :square => square
    :stop(stop) => stop_point(stop)
    :detour(detour) => detour_point(detour)
  }
}

fn corners_between(from: Halt, to: Halt) -> List<Point> {
  match (from, to) {
    (_, :detour(:riverside_clinic)) => [at(215, 140), at(286, 140)]
    (:detour(:riverside_clinic), _) => [at(286, 40)]
    (_, :detour(:riverside_supermarket)) => [at(110, 265), at(110, 356)]
    (:detour(:riverside_supermarket), _) => [at(180, 356), at(180, 265)]
    (_, :detour(:hillside_clinic)) => [at(425, 140), at(354, 140)]
    (:detour(:hillside_clinic), _) => [at(354, 55)]
    (_, :detour(:hillside_school)) => [at(530, 265), at(530, 356)]
    (:detour(:hillside_school), _) => [at(460, 356), at(460, 265)]
    (_, :detour(:station_school)) => [at(385, 368), at(461, 368)]
    (:detour(:station_school), _) => [at(461, 412), at(385, 412)]
    (_, :detour(:station_supermarket)) => [at(255, 412), at(179, 412)]
    (:detour(:station_supermarket), _) => [at(179, 368), at(255, 368)]
    (_, :stop(:library)) => [at(280, 255), at(215, 190)]
    (_, :stop(:chapel)) => [at(215, 70), at(185, 40)]
    (_, :stop(:mill)) => [at(95, 40), at(45, 90)]
    (_, :stop(:wharf)) => [at(45, 265)]
    (:stop(:bridge), _) => [at(310, 265)]
    (_, :stop(:church)) => [at(360, 255), at(425, 190)]
    (_, :stop(:common)) => [at(425, 85), at(455, 55)]
    (_, :stop(:beacon)) => [at(530, 55), at(595, 120)]
    (_, :stop(:orchard)) => [at(595, 265)]
    (:stop(:park), _) => [at(330, 265)]
    (_, :stop(:market)) => [at(385, 320)]
    (_, :stop(:station)) => [at(385, 475)]
    (_, :stop(:foundry)) => [at(255, 475)]
    (:stop(:baths), _) => [at(255, 320)]
    else => []
  }
}

// The line through halts that a bus calls at one after another.
pub fn way_through(halts: [Halt]) -> List<Point> {
  var points = List<Point>()
  for i, halt in halts {
    if i > 0 { points.append(corners_between(halts[i - 1], halt)) }
    points.push(halt_point(halt))
  }

  points
}

pub fn detour_way(detour: Detour) -> List<Point> {
  way_through([:stop(detour.after), :detour(detour), :stop(detour.before())])
}

// Where a bus is, so many minutes after it left the square.
pub fn bus_point(calls: [Call], minutes: F64) -> Point {
  for i in 1..calls.size {
    (from, to) = (calls[i - 1], calls[i])
    if minutes < F64(to.minute) {
      share = (minutes - F64(from.minute)) / F64(to.minute - from.minute)
      return along(way_through([from.halt, to.halt]), share)
    }
  }

  square
}

// Each bus has a bay of its own in the square. A large fleet parks in two rows, at a smaller size.
pub data Bay { point: Point, scale: F64 }

pub fn bay(bus: Int, fleet: Int) -> Bay {
  rows = if fleet > 5 { 2 } else { 1 }
  columns = fleet.ceil_div(rows)
  spacing = min(34.0, 108.0 / F64(columns))
  x = square.x + (F64(bus % columns) - F64(columns - 1) / 2.0) * spacing
  y = square.y + 11.0 + (F64(bus / columns) - F64(rows - 1) / 2.0) * 20.0
  Bay { point: Point { x, y }, scale: min(spacing / 34.0, 1.4 / F64(rows)) }
}
