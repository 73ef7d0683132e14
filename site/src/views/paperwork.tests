import test_tabs { BoundingBox, BrowserTab, css, open_tab }
import ../rules/plan { Plan, Service }
import ../rules/roster { Roster }
import ../rules/samples { heavy_rush_plan, peakiest_plan }
import ../rules/town { Detour }
import ./helpers { enter, open_plan }

with test_tabs

test "a timetable has the detour's stop, and only the connection that can be made" {
  tab = open_tab("/")
  tab.click("Route 1 via Clinic")
  expect tab.texts(css(".timetables .chosen thead th")).join(", ")
    == "Bus, Square, Library, Clinic, Chapel, Old Mill, Wharf, Bridge, Square, "
      + "Route 2 leaves, Route 3 leaves"
  expect tab.texts(css(".timetables .chosen tbody tr:nth-child(2) > *")).join(" ")
    == "D 07:30 07:34 07:37 07:41 07:46 07:51 07:55 07:58 08:02 –"
  expect tab.count(css(".timetables .chosen tbody tr")) == 24

  tab.click(css("[role=tab]", text: "3 Station"))
  expect tab.texts(css(".timetables .chosen tbody tr:last-child > *")).join(" ")
    == "B 18:30 18:34 18:38 18:42 18:45 18:49 18:53 – –"
}

fn shown_note(tab: BrowserTab) -> Text { tab.texts(css(".timetables .chosen p")).join("|") }

// The first trip's return to the square, and its two connections.
fn first_changes(tab: BrowserTab) -> List<Text> {
  tab.texts(css(".timetables .chosen tbody tr:first-child > :nth-last-child(-n + 3)"))
}

test "the note explains the dash for a bus that leaves a minute past the longest wait" {
  tab = open_tab("/")
  enter(tab, "Longest wait", "6")
  expect shown_note(tab)
    == "Every 30 minutes. The last two columns give the first bus on each other route that "
      + "leaves the square 3 to 6 minutes after you arrive. "
      + "A dash means that none leaves in that time."
  expect first_changes(tab) == ["07:25", "–", "07:30"]

  enter(tab, "Longest wait", "7")
  expect shown_note(tab).contains("the square 3 to 7 minutes after")
  expect first_changes(tab) == ["07:25", "07:32", "07:30"]
}

test "the note says when there's just one minute to connect in, and when there's none" {
  tab = open_tab("/")
  enter(tab, "Changing time", "5")
  enter(tab, "Longest wait", "5")
  for (route, changes) in [("2 Hillside", "07:23 – –"), ("1 Riverside", "07:25 – 07:30")] {
    tab.click(css("[role=tab]", text: route))
    expect shown_note(tab).contains("leaves the square exactly 5 minutes after you arrive")
    expect first_changes(tab).join(" ") == changes
  }

  enter(tab, "Changing time", "8")
  expect shown_note(tab)
    == "Every 30 minutes. "
      + "No connections are shown, since riders need 8 minutes to change and wait only 5."
  expect first_changes(tab) == ["07:25", "–", "–"]
}

test "a bus's day shows its idle time, and gives way when the bus is no longer needed" {
  tab = open_tab("/")
  first_rows = css(".bus-days .chosen tbody tr:nth-child(-n + 2) > *")
  tab.click("Route 1 via Clinic")
  tab.click(css("[role=tab]", text: "Bus D"))
  expect tab.texts(first_rows)[..5]
    == ["1 Riverside via Clinic", "07:30", "07:58", "08:02", "28 min"]

  tab.click("Link 1 + 2")
  expect tab.texts(css(".bus-days .chosen h3")) == ["Bus A"]
  expect tab.texts(first_rows).join(" ")
    == "1 Riverside via Clinic 07:00 07:28 07:32 0 min 2 Hillside 07:32 07:53 07:57 3 min"
}

test "the rush's extra bus is off between the rushes, and done after the last" {
  tab = open_tab("/")
  rows = css(".bus-days .chosen tbody tr:nth-child(4n) > *")
  tab.click("Route 1 every 15 minutes in the rush")
  tab.click(css("[role=tab]", text: "Bus D"))
  expect tab.texts(rows).chunks(5).map(row => row.join(" "))
    == ["1 Riverside 08:45 09:10 09:14 Off until 15:15", "1 Riverside 16:45 17:10 17:14 Done"]

  enter(tab, "Afternoon rush length", "0")
  expect tab.texts(rows).join(" ") == "1 Riverside 08:45 09:10 09:14 Done"
}

// No plan has more trips, stops or buses.
fn busiest_plan() -> Plan {
  Plan {
    services: [Service { headway: 10, rest: 15 }; 3],
    detours: Set.of(Detour.all),
    first_hour: 5,
    last_hour: 23,
  }
}

test "the screen has the two chosen sheets, and paper has every sheet and nothing else" {
  set_time_limit(120s)
  tab = open_tab("/")
  tab.click("Route 1 via Clinic")
  tab.click(css("[role=tab]", text: "Bus D"))
  tab.click("Copy link")
  expect tab.texts(css(".sheet h3")) == ["Route 1, Riverside", "Bus D"]

  screen_only = [".masthead", ".scoreboard", "h2", "[role=tab]", ".toast"]
  for part in screen_only { expect tab.is_visible(css(part)) }
  tab.set_printing(true)
  for part in screen_only { expect not tab.is_visible(css(part)) }
  expect tab.texts(css(".sheet h3")) == [
    "Route 1, Riverside", "Route 2, Hillside", "Route 3, Station", "Bus A", "Bus B", "Bus C",
    "Bus D",
  ]
}

test "the busiest plan prints all 108 trips of each route, and all 15 buses' days" {
  set_time_limit(120s)
  tab = open_plan(busiest_plan())
  tab.set_printing(true)
  for route in Route.all {
    departures = tab.texts(css(".sheet.route-{route.number} tbody tr > :nth-child(2)"))
    expect departures.size == 108 and departures[0] == "05:00" and departures[107] == "22:50"
  }

  expect tab.texts(css(".bus-days h3")).size == 15
  expect tab.texts(css(".bus-days tbody tr")).size == 3 * 108

  roster = Roster(busiest_plan())
  wanted = Route.all.map(route => sheets.timetable(roster, route))
    + List.filled_by(15, bus => sheets.bus_day(roster, bus))
  expect tab.texts(css(".sheet h3")) == wanted.map(sheet => sheet.title)
  expect tab.texts(css(".sheet p")) == wanted.map(sheet => sheet.note)
  expect tab.texts(css(".sheet thead th")) == wanted.flat_map(sheet => sheet.headings)
  expect tab.texts(css(".sheet tbody tr > *"))
    == wanted.flat_map(sheet => sheet.rows.flat_map(row => row))
}

// This allows half a pixel for rounding.
fn encloses(outer: BoundingBox, inner: BoundingBox) -> Bool {
  outer.x - 0.5 <= inner.x
    and outer.y - 0.5 <= inner.y
    and inner.x + inner.width <= outer.x + outer.width + 0.5
    and inner.y + inner.height <= outer.y + outer.height + 0.5
}

test "no table is cut off on paper, though it scrolls on the screen" {
  set_time_limit(120s)
  tab = open_plan(each(busiest_plan(), peakiest_plan()))

  // This is the width of A4 inside margins of 12 mm.
  tab.resize(700, 1000)
  expect not encloses(
    tab.bounding_box(css(".timetables .chosen .times")),
    tab.bounding_box(css(".timetables .chosen table")),
  )

  tab.set_printing(true)
  tables = tab.bounding_boxes(css(".sheet table"))
  expect tables.size == 18
  for holder in [".sheet .times", ".sheet", ".paperwork [role=tabpanel]", ".paperwork .panel"] {
    frames = tab.bounding_boxes(css(holder))
    for box in tables { expect frames.any(frame => encloses(frame, box)) }
  }

  for box in tables { expect 0.0 <= box.x and box.x + box.width <= 700.0 }
}

// The shown timetable's departures from the square.
fn departures(tab: BrowserTab) -> List<Text> {
  tab.texts(css(".timetables .chosen tbody tr > :nth-child(2)"))
}

// The cells of the shown timetable's row for the trip that leaves at this time.
fn row_of(tab: BrowserTab, leaves: Str) -> Text {
  at = departures(tab).find_where(it => it == leaves) else panic("no such trip")
  tab.texts(css(".timetables .chosen tbody tr:nth-child({at + 1}) > *")).join(" ")
}

test "a timetable has the rush's extra trips, and its note says when they run" {
  tab = open_tab("/")
  tab.click("Route 1 every 15 minutes in the rush")
  expect shown_note(tab)
    .starts_with("Every 30 minutes, and every 15 from 07:00 to 09:00 and from 15:00 to 17:00. ")
  expect departures(tab).size == 32 and departures(tab)[7..10] == ["08:45", "09:00", "09:30"]
  expect row_of(tab, "07:15").starts_with("D ")

  enter(tab, "Route 1 departure", "20")
  expect departures(tab)[..9].join(" ") == "07:05 07:20 07:35 07:50 08:05 08:20 08:35 08:50 09:20"
}

test "a trip that skips the clinic in the rush says so, and the next one calls there" {
  tab = open_tab("/")
  tab.click("Route 1 every 15 minutes in the rush")
  tab.click("Route 1 via Clinic")
  tab.click("Route 1 via Clinic: Outside the rush")
  expect tab.texts(css(".timetables .chosen thead th"))[3..5] == ["Clinic", "Chapel"]
  expect row_of(tab, "08:45") == "D 08:45 08:49 no stop 08:53 08:58 09:03 09:07 09:10 – –"
  expect row_of(tab, "09:00") == "A 09:00 09:04 09:07 09:11 09:16 09:21 09:25 09:28 09:32 –"
}

// A bus's rows, without their idle times.
fn day_of(tab: BrowserTab, bus: Str) -> List<Text> {
  tab.click(css("[role=tab]", text: "Bus {bus}"))
  tab.texts(css(".bus-days .chosen tbody tr > :not(:last-child)")).chunks(4).map(it => it.join(" "))
}

test "a bus's day names the school on just the trips that leave in the rush" {
  tab = open_plan(Plan {}.after([:detour_period(:station_school, :rush)]))
  expect day_of(tab, "D").has("3 Station via School 08:30 08:58 09:02")
  expect day_of(tab, "B").has("3 Station 09:00 09:23 09:27")
}

test "a trip keeps its detours after the rush has ended, and is caught up by the next" {
  tab = open_plan(heavy_rush_plan())
  tab.click(css("[role=tab]", text: "2 Hillside"))
  expect tab.texts(css(".fleet")) == ["6 buses"]
  expect row_of(tab, "08:52")
    == "F 08:52 08:55 09:00 09:05 09:09 09:13 09:16 09:20 09:23 09:30 09:30"
  expect row_of(tab, "09:02")
    == "C 09:02 09:05 no stop 09:09 09:13 09:17 no stop 09:20 09:23 09:30 09:30"
  expect day_of(tab, "F").has("2 Hillside via Clinic and School 08:52 09:23 09:27")
}

test "as the rushes are cut away, so are their trips, their column and their part of the note" {
  tab = open_plan(Plan {}.after([
    :rush_headway(:station, 15), :detour_period(:station_school, :rush),
  ]))
  school = css(".timetables .chosen th", text: "School")
  tab.click(css("[role=tab]", text: "3 Station"))
  enter(tab, "First hour", "8")
  expect departures(tab).size == 28 and tab.count(school) == 1
  expect shown_note(tab)
    .starts_with("Every 30 minutes, and every 15 from 08:00 to 09:00 and from 15:00 to 17:00. ")
  enter(tab, "First hour", "9")
  expect shown_note(tab).starts_with("Every 30 minutes, and every 15 from 15:00 to 17:00. ")
  enter(tab, "Afternoon rush length", "0")
  expect shown_note(tab).starts_with("Every 30 minutes. ") and tab.count(school) == 0
  expect tab.texts(css(".fleet, .scoreboard dl > :nth-last-child(-n + 2) dd"))
    == ["3 buses", "0 of 3", "60"]
}
