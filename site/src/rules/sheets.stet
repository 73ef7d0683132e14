// What's printed: a timetable for each route, and a day for each bus.
import ./plan { Plan }
import ./roster { Bus, Roster }
import ./town { Route }
import ./transfers { Transfer, is_connection }
import ./trips { Call, Trip, calls_of }
import ./words { reads_as, time_of_day }

// Each row has a cell under each heading.
pub data Sheet { title: Text, note: Text, headings: List<Text>, rows: List<List<Text>> }

// The routes in a timetable's last two columns.
spec fn onward_routes(route: Route) -> (Route, Route) {
  match route {
    :riverside => (:hillside, :station)
    :hillside => (:riverside, :station)
    :station => (:riverside, :hillside)
  }
}

spec fn are_timetable_headings(route: Route, calls: [Call], headings: [Text]) -> Bool {
  headings.size == calls.size + 3
    and headings[0] == "Bus"
    and (every i, call in calls { headings[1 + i] == call.halt.title() })
    and headings[calls.size + 1] == "Route {onward_routes(route).0.number} leaves"
    and headings[calls.size + 2] == "Route {onward_routes(route).1.number} leaves"
}

// The row for the trip at `at` has its bus, its time at each call, and then its two connections.
spec fn is_timetable_row(roster: Roster, at: Int, calls: [Call], row: [Text]) -> Bool {
  trip = roster.trips.get(at) else return false
  row.size == calls.size + 3
    and row[0] == words.letter(roster.bus_of[at])
    and (every i, call in calls { reads_as(row[1 + i], trip.leaves + call.minute) })
    and is_onward_cell(roster, trip, onward_routes(trip.route).0, row[calls.size + 1])
    and is_onward_cell(roster, trip, onward_routes(trip.route).1, row[calls.size + 2])
}

pub fn timetable(roster: Roster, route: Route) -> Sheet {
  // Each of the route's trips has a row, in the order that they leave, and there are no others.
  claim result.rows.size == roster.trips.count(trip => trip.route == route)
  claim every at, trip in roster.trips {
    if trip.route == route {
      result.rows.get(roster.trips[..at].count(it => it.route == route)) is some(row)
        and is_timetable_row(roster, at, calls_of(roster.plan, route), row)
    }
  }

  // Each time stands under its own stop, and each connection under its own route.
  claim are_timetable_headings(route, calls_of(roster.plan, route), result.headings)

  calls = calls_of(roster.plan, route)
  var rows = List<List<Text>>()
  for at, trip in roster.trips {
    if trip.route == route { rows.push(timetable_row(roster, at, calls)) }
  }

  Sheet {
    title: "Route {route.number}, {route.title}",
    note: "{frequency_note(roster.plan, route)} {connections_note(roster.plan)}",
    headings: timetable_headings(route, calls),
    rows,
  }
}

fn frequency_note(plan: Plan, route: Route) -> Text {
  service = plan.service(route)
  spans = plan.rushes().map(rush => "from {words.span(rush.start, rush.end)}")
  if service.rush_headway is some(minutes) and not spans.is_empty() {
    "Every {service.headway} minutes, and every {minutes} {words.listed(spans)}."
  } else {
    "Every {service.headway} minutes."
  }
}

fn connections_note(plan: Plan) -> Text {
  (least, most) = (plan.changing_time, plan.longest_wait)
  if not plan.can_connect() {
    return "No connections are shown, "
      + "since riders need {words.minutes(least)} to change and wait only {most}."
  }

  span = if least == most { "exactly {words.minutes(most)}" } else { "{least} to {most} minutes" }
  "The last two columns give the first bus on each other route that leaves the square "
    + "{span} after you arrive. A dash means that none leaves in that time."
}

fn timetable_headings(route: Route, calls: [Call]) -> List<Text> {
  claim are_timetable_headings(route, calls, result)

  var headings: List<Text> = ["Bus"]
  for call in calls { headings.push(call.halt.title()) }
  headings + route.others().map(to => "Route {to.number} leaves")
}

fn timetable_row(roster: Roster, at: Size, calls: [Call]) -> List<Text> {
  proved require at < roster.trips.size and every call in calls { 0 <= call.minute < 60 }
  claim is_timetable_row(roster, at, calls, result)

  trip = roster.trips[at]
  times = calls.map(call => time_of_day(trip.leaves + call.minute))
  onward = trip.route.others().map(to => onward_time(roster, trip, to))
  [words.letter(roster.bus_of[at])] + times + onward
}

const no_connection = "–"

// A cell has the time of the rider's first connection, and has a dash only if there's none.
spec fn is_onward_cell(roster: Roster, arriving: Trip, to: Route, cell: Str) -> Bool {
  first = roster.trips.first_where(leaving => is_connection(roster, arriving, to, leaving))
  if first is some(leaving) { reads_as(cell, leaving.leaves) } else { cell == no_connection }
}

fn onward_time(roster: Roster, arriving: Trip, to: Route) -> Text {
  // Whoever trusts a printed connection has the full time to reach a bus that really runs.
  claim result == no_connection or any leaving in roster.trips {
    leaving.route == to
      and result == time_of_day(leaving.leaves)
      and leaving.leaves >= arriving.arrives + roster.plan.changing_time
  }

  claim is_onward_cell(roster, arriving, to, result)

  :connects(trip) = Transfer(roster, arriving, to).outcome else return no_connection
  time_of_day(trip.leaves)
}

spec fn is_day_row(plan: Plan, trip: Trip, row: [Text]) -> Bool {
  row.size == 5
    and row[0] == "{trip.route.number} {trip.route.title}"
    and reads_as(row[1], trip.leaves)
    and reads_as(row[2], trip.arrives)
    and reads_as(row[3], trip.rested(plan))
}

pub fn bus_day(roster: Roster, bus: Bus) -> Sheet {
  // The driver is given each of the bus's trips in turn, and no others.
  claim result.rows.size == roster.day_of(bus).size
  claim every at, trip in roster.day_of(bus) { is_day_row(roster.plan, trip, result.rows[at]) }

  day = roster.day_of(bus)
  var rows = List<List<Text>>()
  for at, trip in day {
    rested = trip.rested(roster.plan)
    rows.push([
      "{trip.route.number} {trip.route.title}",
      time_of_day(trip.leaves),
      time_of_day(trip.arrives),
      time_of_day(rested),
      if day.get(at + 1) is some(next) { "{next.leaves - rested} min" } else { "Done" },
    ])
  }

  Sheet {
    title: "Bus {words.letter(bus)}",
    note: "{day.size.with_noun("trip", "trips")}, each from the square and back to it.",
    headings: ["Route", "Leaves", "Back", "Rests to", "Then idle"],
    rows,
  }
}
