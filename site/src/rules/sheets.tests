// These read the sheets as a driver or a rider would, from their text alone.

fn read_time(text: Str) -> Int {
  (hours, minutes) = text.cut(':')
  (hours.to_int() else panic("no hours")) * 60 + (minutes?.to_int() else panic("no minutes"))
}

test "the buses' days have just the timetables' trips, with every rest" (plan: Plan) {
  roster = Roster(plan)
  var promised = List<Text>(), driven = List<Text>()
  for route in Route.all {
    for row in timetable(roster, route).rows {
      promised.push("Bus {row[0]}, {route.number} {route.title}, {row[1]}, {row[row.size - 3]}")
    }
  }

  for bus in 0..roster.fleet() {
    sheet = bus_day(roster, bus)
    var free_from = 0
    for row in sheet.rows {
      driven.push("{sheet.title}, {row[0]}, {row[1]}, {row[2]}")
      expect read_time(row[1]) >= free_from
      free_from = read_time(row[2]) + plan.services[Int(row[0][0] - '1')].rest
      expect read_time(row[3]) == free_from
    }
  }

  expect driven.sorted() == promised.sorted()
}

test "a printed connection is the first that the other timetable allows" (plan: Plan, from: Route) {
  roster = Roster(plan)
  sheet = timetable(roster, from)
  for to in from.others() {
    column = sheet.headings.find("For {to.number}") else panic("no column")
    departures = timetable(roster, to).rows.map(row => read_time(row[1]))
    for row in sheet.rows {
      back = read_time(row[row.size - 3])
      first = departures.first_where(it => plan.changing_time <= it - back <= plan.longest_wait)
      expect first == if row[column] == "–" { none } else { read_time(row[column]) }
    }
  }
}

test "a bus is idle from the end of its rest to its next trip, until it's done" (plan: Plan) {
  roster = Roster(plan)
  for bus in 0..roster.fleet() {
    sheet = bus_day(roster, bus)
    expect sheet.note.starts_with("{sheet.rows.size} trip")
    expect sheet.headings == ["Route", "Leaves", "Back", "Rests to", "Then idle"]
    for at, row in sheet.rows {
      expect row[4]
        == if sheet.rows.get(at + 1) is some(next) {
          "{read_time(next[1]) - read_time(row[3])} min"
        } else {
          "Done"
        }
    }
  }
}

test "a timetable's note gives its own frequency, and the changing time" {
  roster = Roster(Plan {}.after([:headway(:hillside, 20), :changing_time(1)]))
  expect timetable(roster, :station).note.starts_with("Every 30 minutes. ")
  expect timetable(roster, :hillside).note
    == "Every 20 minutes. "
      + "The last two columns give connections at the square, with at least 1 minute to change."
}
