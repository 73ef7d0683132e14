// What's printed: a timetable for each route, and a day for each bus.
import ./places { detours_taken }
import ./plan { Plan }
import ./roster { Bus, Roster }
import ./town { Detour, Route, Stop }
import ./transfers { Transfer, is_connection }
import ./trips { Call, Halt, Trip, calls_of }
import ./words { reads_as, time_of_day }

// Each row has a cell under each heading.
pub data Sheet { title: Text, note: Text, headings: List<Text>, rows: List<List<Text>> }

// The routes in a timetable's last two columns.
spec fn onward_routes(route: Route) -> (Route, Route) {
  match route {
    :riverside => (:hillside, :station)
    :hillside => (:riverside, :station)
    :station => (:riverside, :hillside)
  }
}

// A timetable has a column for each of these, between its two for the square.
fn halts_of(roster: Roster, route: Route) -> List<Halt> {
  claim not result.has(:square)
  claim every i in 1..result.size { result[i - 1].order() < result[i].order() }
  claim every stop: Stop { result.has(:stop(stop)) == (stop.route == route) }
  claim every detour: Detour {
    result.has(:detour(detour))
      == any trip in roster.trips { trip.route == route and trip.takes(roster.plan, detour) }
  }

  calls = calls_of(route, detours_taken(roster))
  calls[1..calls.size - 1].map(call => call.halt)
}

spec fn are_timetable_headings(route: Route, halts: [Halt], headings: [Text]) -> Bool {
  headings.size == halts.size + 5
    and headings[0] == "Bus"
    and headings[1] == "Square"
    and (every i, halt in halts { headings[2 + i] == halt.title() })
    and headings[halts.size + 2] == "Square"
    and headings[halts.size + 3] == "Route {onward_routes(route).0.number} leaves"
    and headings[halts.size + 4] == "Route {onward_routes(route).1.number} leaves"
}

// The row for the trip at `at` has its bus, its departure, a cell for each halt, its arrival, and
// then its two connections.
spec fn is_timetable_row(roster: Roster, at: Int, halts: [Halt], row: [Text]) -> Bool {
  trip = roster.trips.get(at) else return false
  row.size == halts.size + 5
    and row[0] == words.letter(roster.bus_of[at])
    and reads_as(row[1], trip.leaves)
    and (every i, halt in halts {
      is_halt_cell(trip.leaves, trip.calls(roster.plan), halt, row[2 + i])
    })
    and reads_as(row[halts.size + 2], trip.arrives)
    and is_onward_cell(roster, trip, onward_routes(trip.route).0, row[halts.size + 3])
    and is_onward_cell(roster, trip, onward_routes(trip.route).1, row[halts.size + 4])
}

pub fn timetable(roster: Roster, route: Route) -> Sheet {
  // Each of the route's trips has a row, in the order that they leave, and there are no others.
  claim result.rows.size == roster.trips.count(trip => trip.route == route)
  claim every at, trip in roster.trips {
    if trip.route == route {
      result.rows.get(roster.trips[..at].count(it => it.route == route)) is some(row)
        and is_timetable_row(roster, at, halts_of(roster, route), row)
    }
  }

  // Each time stands under its own stop, and each connection under its own route.
  claim are_timetable_headings(route, halts_of(roster, route), result.headings)

  halts = halts_of(roster, route)
  var rows = List<List<Text>>()
  for at, trip in roster.trips {
    if trip.route == route { rows.push(timetable_row(roster, at, halts)) }
  }

  Sheet {
    title: "Route {route.number}, {route.title}",
    note: "{frequency_note(roster.plan, route)} {connections_note(roster.plan)}",
    headings: timetable_headings(route, halts),
    rows,
  }
}

fn frequency_note(plan: Plan, route: Route) -> Text {
  service = plan.service(route)
  spans = plan.rushes().map(rush => "from {words.span(rush.start, rush.end)}")
  if service.rush_headway is some(minutes) and not spans.is_empty() {
    "Every {service.headway} minutes, and every {minutes} {words.listed(spans)}."
  } else {
    "Every {service.headway} minutes."
  }
}

fn connections_note(plan: Plan) -> Text {
  (least, most) = (plan.changing_time, plan.longest_wait)
  if not plan.can_connect() {
    return "No connections are shown, "
      + "since riders need {words.minutes(least)} to change and wait only {most}."
  }

  span = if least == most { "exactly {words.minutes(most)}" } else { "{least} to {most} minutes" }
  "The last two columns give the first bus on each other route that leaves the square "
    + "{span} after you arrive. A dash means that none leaves in that time."
}

fn timetable_headings(route: Route, halts: [Halt]) -> List<Text> {
  claim are_timetable_headings(route, halts, result)

  var headings: List<Text> = ["Bus", "Square"]
  for halt in halts { headings.push(halt.title()) }
  headings.push("Square")
  headings + route.others().map(to => "Route {to.number} leaves")
}

fn timetable_row(roster: Roster, at: Size, halts: [Halt]) -> List<Text> {
  proved require at < roster.trips.size
  claim is_timetable_row(roster, at, halts, result)

  trip = roster.trips[at]
  calls = trip.calls(roster.plan)
  times = halts.map(halt => halt_time(trip.leaves, calls, halt))
  onward = trip.route.others().map(to => onward_time(roster, trip, to))
  [words.letter(roster.bus_of[at]), time_of_day(trip.leaves)]
    + times
    + [time_of_day(trip.arrives)]
    + onward
}

const no_stop = "no stop"

// A cell has the time at which the bus calls there, and says "no stop" only if it doesn't call.
spec fn is_halt_cell(leaves: Int, calls: [Call], halt: Halt, cell: Str) -> Bool {
  if calls.any(call => call.halt == halt) {
    any call in calls { call.halt == halt and reads_as(cell, leaves + call.minute) }
  } else {
    cell == no_stop
  }
}

fn halt_time(leaves: Int, calls: [Call], halt: Halt) -> Text {
  proved require 0 <= leaves < 24 * 60 and every call in calls { 0 <= call.minute < 60 }
  claim is_halt_cell(leaves, calls, halt, result)

  call = calls.first_where(it => it.halt == halt) else return no_stop
  time_of_day(leaves + call.minute)
}

const no_connection = "–"

// A cell has the time of the rider's first connection, and has a dash only if there's none.
spec fn is_onward_cell(roster: Roster, arriving: Trip, to: Route, cell: Str) -> Bool {
  first = roster.trips.first_where(leaving => is_connection(roster, arriving, to, leaving))
  if first is some(leaving) { reads_as(cell, leaving.leaves) } else { cell == no_connection }
}

fn onward_time(roster: Roster, arriving: Trip, to: Route) -> Text {
  // Whoever trusts a printed connection has the full time to reach a bus that really runs.
  claim result == no_connection or any leaving in roster.trips {
    leaving.route == to
      and result == time_of_day(leaving.leaves)
      and leaving.leaves >= arriving.arrives + roster.plan.changing_time
  }

  claim is_onward_cell(roster, arriving, to, result)

  :connects(trip) = Transfer(roster, arriving, to).outcome else return no_connection
  time_of_day(trip.leaves)
}

// The route, and the places that the trip goes by in the order driven.
fn trip_title(plan: Plan, trip: Trip) -> Text {
  spec route = "{trip.route.number} {trip.route.title}"
  claim match trip.detours(plan) {
    [] => result == route
    [only] => result == "{route} via {only.place.title}"
    [first, second] => result == "{route} via {first.place.title} and {second.place.title}"
    else => false
  }

  title = "{trip.route.number} {trip.route.title}"
  places = trip.detours(plan).map(detour => Text(detour.place.title))
  if places.is_empty() { title } else { "{title} via {places.join(" and ")}" }
}

// In a plan that varies, a driver who'd be idle for this long is told when to be back.
const least_minutes_off = 60

// A driver is only sent home for an hour or more after the rest, and is due back for the very next
// trip. A plan that doesn't vary sends nobody home.
spec fn is_idle_cell(plan: Plan, trip: Trip, next: Trip, cell: Str) -> Bool {
  idle = next.leaves - trip.arrives - plan.service(trip.route).rest
  if plan.varies() and idle >= 60 {
    cell.strip_prefix("Off until ") is some(time) and reads_as(time, next.leaves)
  } else {
    cell == "{idle} min"
  }
}

fn idle_time(plan: Plan, trip: Trip, next: Trip) -> Text {
  proved require 0 <= next.leaves < 24 * 60
  claim is_idle_cell(plan, trip, next, result)

  idle = next.leaves - trip.rested(plan)
  if plan.varies() and idle >= least_minutes_off {
    "Off until {time_of_day(next.leaves)}"
  } else {
    "{idle} min"
  }
}

spec fn is_day_row(plan: Plan, trip: Trip, row: [Text]) -> Bool {
  row.size == 5
    and row[0] == trip_title(plan, trip)
    and reads_as(row[1], trip.leaves)
    and reads_as(row[2], trip.arrives)
    and reads_as(row[3], trip.rested(plan))
}

pub fn bus_day(roster: Roster, bus: Bus) -> Sheet {
  // The driver is given each of the bus's trips in turn, and no others.
  claim result.rows.size == roster.day_of(bus).size
  claim every at, trip in roster.day_of(bus) { is_day_row(roster.plan, trip, result.rows[at]) }
  claim every at, trip in roster.day_of(bus) {
    if roster.day_of(bus).get(at + 1) is some(next) {
      is_idle_cell(roster.plan, trip, next, result.rows[at][4])
    } else {
      result.rows[at][4] == "Done"
    }
  }

  day = roster.day_of(bus)
  var rows = List<List<Text>>()
  for at, trip in day {
    rows.push([
      trip_title(roster.plan, trip),
      time_of_day(trip.leaves),
      time_of_day(trip.arrives),
      time_of_day(trip.rested(roster.plan)),
      if day.get(at + 1) is some(next) { idle_time(roster.plan, trip, next) } else { "Done" },
    ])
  }

  Sheet {
    title: "Bus {words.letter(bus)}",
    note: "{day.size.with_noun("trip", "trips")}, each from the square and back to it.",
    headings: ["Route", "Leaves", "Back", "Rests to", "Then idle"],
    rows,
  }
}
