// What's printed: a timetable for each route, and a day for each bus.
import ./roster { Bus, Roster }
import ./town { Route }
import ./transfers { Transfer }
import ./trips { Trip, calls_of }
import ./words { time_of_day }

// Each row has a cell under each heading.
pub data Sheet { title: Text, note: Text, headings: List<Text>, rows: List<List<Text>> }

pub fn timetable(roster: Roster, route: Route) -> Sheet {
  calls = calls_of(roster.plan, route)
  var rows = List<List<Text>>()
  for at, trip in roster.trips {
    if trip.route != route { continue }
    times = calls.map(call => time_of_day(trip.leaves + call.minute))
    onward = route.others().map(to => onward_time(roster, trip, to))
    rows.push([words.letter(roster.bus_of[at])] + times + onward)
  }

  var headings: List<Text> = ["Bus"]
  for call in calls { headings.push(call.halt.title()) }
  for to in route.others() { headings.push("For {to.number}") }

  Sheet {
    title: "Route {route.number}, {route.title}",
    note: "Every {roster.plan.service(route).headway} minutes. "
      + "The last two columns give connections at the square, "
      + "with at least {words.minutes(roster.plan.changing_time)} to change.",
    headings,
    rows,
  }
}

const no_connection = "–"

fn onward_time(roster: Roster, arriving: Trip, to: Route) -> Text {
  // Whoever trusts a printed connection has the full time to reach a bus that really runs.
  claim result == no_connection or any leaving in roster.trips {
    leaving.route == to
      and result == time_of_day(leaving.leaves)
      and leaving.leaves >= arriving.arrives + roster.plan.changing_time
  }

  :connects(trip) = Transfer(roster, arriving, to).outcome else return no_connection
  time_of_day(trip.leaves)
}

pub fn bus_day(roster: Roster, bus: Bus) -> Sheet {
  day = roster.day_of(bus)
  var rows = List<List<Text>>()
  for at, trip in day {
    rested = trip.rested(roster.plan)
    rows.push([
      "{trip.route.number} {trip.route.title}",
      time_of_day(trip.leaves),
      time_of_day(trip.arrives),
      time_of_day(rested),
      if day.get(at + 1) is some(next) { "{next.leaves - rested} min" } else { "Done" },
    ])
  }

  Sheet {
    title: "Bus {words.letter(bus)}",
    note: "{day.size.with_noun("trip", "trips")}, each from the square and back to it.",
    headings: ["Route", "Leaves", "Back", "Rests to", "Then idle"],
    rows,
  }
}
