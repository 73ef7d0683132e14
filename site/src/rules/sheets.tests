// These read the sheets as a driver or a rider would, from their text alone.
import ./plan { Plan }

fn read_time(text: Str) -> Int {
  (hours, minutes) = text.cut(':')
  (hours.to_int() else panic("no hours")) * 60 + (minutes?.to_int() else panic("no minutes"))
}

test "the buses' days have just the timetables' trips, with every rest" (plan: Plan) {
  roster = Roster(plan)
  var promised = List<Text>(), driven = List<Text>()
  for route in Route.all {
    for row in timetable(roster, route).rows {
      promised.push("Bus {row[0]}, {route.number} {route.title}, {row[1]}, {row[row.size - 3]}")
    }
  }

  for bus in 0..roster.fleet() {
    sheet = bus_day(roster, bus)
    var free_from = 0
    for row in sheet.rows {
      driven.push("{sheet.title}, {row[0]}, {row[1]}, {row[2]}")
      expect read_time(row[1]) >= free_from
      free_from = read_time(row[2]) + plan.services[Int(row[0][0] - '1')].rest
      expect read_time(row[3]) == free_from
    }
  }

  expect driven.sorted() == promised.sorted()
}

test "a printed connection is the first that the other timetable allows" (plan: Plan, from: Route) {
  roster = Roster(plan)
  sheet = timetable(roster, from)
  for to in from.others() {
    column = sheet.headings.find("For {to.number}") else panic("no column")
    departures = timetable(roster, to).rows.map(row => read_time(row[1]))
    for row in sheet.rows {
      back = read_time(row[row.size - 3])
      first = departures.first_where(it => plan.changing_time <= it - back <= plan.longest_wait)
      expect first == if row[column] == "–" { none } else { read_time(row[column]) }
    }
  }
}
