// These read the sheets as a driver or a rider would, from their text alone.
import ./plan { Change }
import ./samples { heavy_rush_plan, rush_detours_plan, steady, turn_taking_plan }

fn read_time(text: Str) -> Int {
  (hours, minutes) = text.cut(':')
  (hours.to_int() else panic("no hours")) * 60 + (minutes?.to_int() else panic("no minutes"))
}

test "the buses' days have just the timetables' trips and detours, with every rest" (plan: Plan) {
  roster = Roster(plan)
  var promised = List<Text>(), driven = List<Text>()
  for route in Route.all {
    sheet = timetable(roster, route)
    for row in sheet.rows {
      var title = "{route.number} {route.title}", joiner = "via"
      for column, heading in sheet.headings {
        if heading is "Clinic" | "School" | "Supermarket" and row[column] != "no stop" {
          title.add(" {joiner} {heading}")
          joiner = "and"
        }
      }

      promised.push("Bus {row[0]}, {title}, {row[1]}, {row[row.size - 3]}")
    }
  }

  for bus in 0..roster.fleet() {
    sheet = bus_day(roster, bus)
    var free_from = 0
    for row in sheet.rows {
      driven.push("{sheet.title}, {row[0]}, {row[1]}, {row[2]}")
      expect read_time(row[1]) >= free_from
      free_from = read_time(row[2]) + plan.services[Int(row[0][0] - '1')].rest
      expect read_time(row[3]) == free_from
    }
  }

  expect driven.sorted() == promised.sorted()
}

test "a bus is idle from the end of its rest to its next trip, until it's done" (drawn: Plan) {
  plan = each(drawn, steady(drawn))
  roster = Roster(plan)
  for bus in 0..roster.fleet() {
    sheet = bus_day(roster, bus)
    expect sheet.note.starts_with("{sheet.rows.size} trip")
    expect sheet.headings == ["Route", "Leaves", "Back", "Rests to", "Then idle"]
    for at, row in sheet.rows {
      expect row[4]
        == if sheet.rows.get(at + 1) is some(next) {
          idle = read_time(next[1]) - read_time(row[3])
          if plan.varies() and idle >= 60 { "Off until {next[1]}" } else { "{idle} min" }
        } else {
          "Done"
        }
    }
  }
}

// Every bus's "Then idle" cells, each after its bus and its trip's departure.
fn idle_cells(plan: Plan) -> List<Text> {
  roster = Roster(plan)
  sheets = List.filled_by(roster.fleet(), bus => bus_day(roster, bus))
  sheets.flat_map(sheet => sheet.rows.map(row => "{sheet.title} {row[1]} {row[4]}"))
}

fn times_off(plan: Plan) -> List<Text> { idle_cells(plan).filter(cell => cell.contains("Off")) }

test "a bus that isn't needed between the rushes is off until its next trip" {
  expect times_off(Plan {}.after([:rush_headway(:riverside, 15)]))
    == ["Bus D 08:45 Off until 15:15"]
  expect times_off(rush_detours_plan()) == ["Bus D 08:32 Off until 15:32"]
  expect times_off(heavy_rush_plan())
    == ["Bus D 08:32 Off until 15:12", "Bus E 08:42 Off until 15:22", "Bus F 08:52 Off until 15:32"]
  expect times_off(turn_taking_plan()) == ["Bus C 08:30 Off until 15:30"]
}

test "with no afternoon rush, the extra bus is done after the morning's" {
  plan = Plan {}.after([:rush_headway(:riverside, 15), :afternoon_hours(0)])
  expect idle_cells(plan).filter(cell => cell.starts_with("Bus D"))
    == ["Bus D 07:15 1 min", "Bus D 07:45 1 min", "Bus D 08:15 1 min", "Bus D 08:45 Done"]
  expect times_off(plan).is_empty()
}

test "59 idle minutes are still given as minutes" {
  cells = idle_cells(Plan {}.after([
    :headway(:hillside, 60), :rush_headway(:hillside, 20), :rest(:hillside, 0), :morning_hours(3),
  ]))
  expect cells.has("Bus C 09:42 59 min") and cells.has("Bus D 10:02 Off until 15:22")
}

test "exactly 60 idle minutes are time off" {
  plan = Plan {}.after([
    :headway(:riverside, 60), :rush_headway(:riverside, 15), :rest(:riverside, 7),
    :rest(:hillside, 14), :leaves_at(:hillside, 17), :links(:one_and_two),
  ])

  // D's 08:45 has rested by 09:17, and it next leaves at 10:17, on route 2.
  expect times_off(plan).has("Bus D 08:45 Off until 10:17")
}

// Checks that each connection on a route's timetable is the first departure on the other timetable
// after a wait that's allowed, and that there's a dash just where there's none.
fn expect_first_connections(roster: Roster, from: Route, is_allowed: fn(Int) -> Bool) {
  sheet = timetable(roster, from)
  for to in from.others() {
    column = sheet.headings.find("Route {to.number} leaves") else panic("no column")
    departures = timetable(roster, to).rows.map(row => read_time(row[1]))
    for row in sheet.rows {
      back = read_time(row[row.size - 3])
      first = departures.first_where(it => is_allowed(it - back))
      expect first == if row[column] == "–" { none } else { read_time(row[column]) }
    }
  }
}

test "a printed connection is the first that the other timetable allows" (plan: Plan, from: Route) {
  expect_first_connections(
    Roster(plan),
    from,
    wait => plan.changing_time <= wait <= plan.longest_wait,
  )
}

// The least and the most minutes that a note says that a rider waits, if it promises anything.
fn read_span(note: Str) -> (Int, Int)? {
  span = (try note.cut_text("leaves the square ").1).cut_text(" minute").0
  match span.words().list() {
    ["exactly", minutes] => (try minutes.to_int(), try minutes.to_int())
    [least, "to", most] => (try least.to_int(), try most.to_int())
    else => panic("no span")
  }
}

test "a rider who goes by a timetable's note finds just its connections" (plan: Plan, from: Route) {
  roster = Roster(plan)
  note = timetable(roster, from).note
  span = read_span(note)
  expect (span is none) == note.contains("No connections are shown")
  expect_first_connections(
    roster,
    from,
    wait => span is some((least, most)) and least <= wait <= most,
  )
}

test "every changing time and longest wait can be read back from the note" {
  for changing_time in 0..=10 {
    for longest_wait in 1..=30 {
      note = timetable(Roster(Plan { changing_time, longest_wait }), :station).note
      if changing_time <= longest_wait {
        expect read_span(note) == (changing_time, longest_wait)
      } else {
        expect note.ends_with(
          "need {changing_time} minutes to change and wait only {longest_wait}."
        )
      }
    }
  }
}

test "a timetable's note gives its own frequency, and the minutes that a rider may wait" {
  roster = Roster(Plan {}.after([:headway(:hillside, 20), :changing_time(1), :longest_wait(1)]))
  expect timetable(roster, :station).note.starts_with("Every 30 minutes. ")
  expect timetable(roster, :hillside).note
    == "Every 20 minutes. The last two columns give the first bus on each other route that "
      + "leaves the square exactly 1 minute after you arrive. "
      + "A dash means that none leaves in that time."
  expect connections_note(Plan { changing_time: 0, longest_wait: 1 }).contains(" 0 to 1 minutes ")
}

test "a timetable's note gives its rush frequency, with each rush as it's cut" {
  var plan = Plan {}.after([:rush_headway(:station, 15)])
  expect frequency_note(plan, :hillside) == "Every 30 minutes."
  steps: List<(Change, Text)> = [
    (:first_hour(8), ", and every 15 from 08:00 to 09:00 and from 15:00 to 17:00"),
    (:first_hour(9), ", and every 15 from 15:00 to 17:00"),
    (:last_hour(16), ", and every 15 from 15:00 to 16:00"),
    (:afternoon_hours(0), ""),
  ]
  for (change, rushes) in steps {
    plan = plan.after([change])
    expect timetable(Roster(plan), :station).note.starts_with("Every 30 minutes{rushes}. The last")
  }
}

test "a timetable has a column for just the places that it calls at, and a trip's times run forward" (
  plan: Plan,
  route: Route,
) {
  sheet = timetable(Roster(plan), route)
  for detour in route.detours() {
    column = sheet.headings.find(detour.place.title)
    var is_ever_taken = false
    for row in sheet.rows {
      hour = read_time(row[1]) / 60
      is_rush = 0 <= hour - plan.morning_start < plan.morning_hours
        or 0 <= hour - plan.afternoon_start < plan.afternoon_hours
      is_taken = match plan.only_in.get(detour) {
        none => plan.detours.has(detour)
        some(:rush) => is_rush
        some(:usual) => not is_rush
      }

      expect is_taken == (column is some(at) and row[at] != "no stop")
      is_ever_taken = is_ever_taken or is_taken
    }

    expect is_ever_taken == (column is not none)
  }

  for row in sheet.rows {
    times = row[1..row.size - 2].filter(cell => cell != "no stop").map(cell => read_time(cell))
    expect times == times.sorted()
  }
}
