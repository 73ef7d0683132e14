import json
import math { pi }
import random
import test_tabs { css, open_tab }
import ../drawing/geometry { Point }
import ../rules/plan { MinutePast, Plan }
import ./helpers { enter, open_plan, set_clock, uneven_plan }

with test_tabs

test "the clock has each route's minutes, and a thread for every connection" {
  tab = open_tab("/")
  expect tab.texts(css(".departure")) == ["00", "30", "02", "32", "00", "30"]
  expect tab.count(css(".thread")) == 12 and tab.count(css(".rest.late")) == 0
  expect tab.texts(css(".pairings .met b"))
    == ["7 min", "5 min", "7 min", "7 min", "7 min", "9 min"]
}

test "a change that's one minute short has no thread, until it's given that minute" {
  tab = open_tab("/")
  tab.click("Route 1 via Clinic")
  expect tab.count(css(".thread.from-1.to-3")) == 0
  expect tab.texts(css(".pairings .missed > *")) == ["1", "3", "1 min short"]
  tab.click("Route 3 departure: more")
  expect tab.count(css(".thread.from-1.to-3")) == 2
}

test "a rest that runs past a departure is marked until a link makes up for it" {
  tab = open_tab("/")
  tab.click("Route 1 via Clinic")
  tab.click("Link 1 + 3")
  expect tab.count(css(".rest.late")) == 2 and tab.count(css(".route-1 .rest.late")) == 2
  tab.click("Link 1 + 2")
  expect tab.count(css(".rest.late")) == 0
}

test "only some buses meet an hourly route, and its thread runs from :25 to :32" {
  tab = open_tab("/")
  tab.click("Route 1 every 60 minutes")
  expect tab.texts(css(".pairings .mixed b")) == ["1 of 2 work", "1 of 2 work"]

  // 25 minutes is 150 degrees round a ring of radius 178, and 32 is 192 round one of 138.
  thread = tab.attribute(css(".thread.from-1.to-2"), "d") else ""
  expect thread.starts_with("M89.0 154.2") and thread.ends_with("L-28.7 135.0")
  expect tab.attribute(css(".route-1 .arrival"), "transform") == "translate(89.0 154.2)"
  expect (tab.attribute(css(".route-1 .rest"), "d") else "").ends_with("L18.6 177.0")
}

test "a wait that's too long isn't a connection" {
  tab = open_tab("/")
  for _ in 0..2 { tab.click("Longest wait: less") }
  expect tab.texts(css(".pairings .missed b")) == ["9 min wait"]
  expect tab.count(css(".thread")) == 10
}

test "pointing at a pair of routes picks out their threads" {
  tab = open_tab("/")
  tab.hover(css(".pairings li:first-child"))
  expect tab.count(css(".dimmed")) == 10 and tab.count(css(".dimmed.from-1.to-2")) == 0
  tab.hover(css("h1"))
  expect tab.count(css(".dimmed")) == 0
}

// Takes route 2's :02 round to a quarter past, by way of half past.
fn start_turning(tab: test_tabs.BrowserTab) {
  tab.hover(css(".route-2 .departure", text: "02"))
  tab.pointer_down()
  tab.point_at(css(".dial"), 0.0, 140.0)
  tab.point_at(css(".dial"), 140.0, 0.0)
  expect tab.texts(css(".route-2 .departure")) == ["15", "45"]
}

test "a departure follows a drag, which is one step to undo" {
  tab = open_tab("/")
  start_turning(tab)
  tab.pointer_up()
  tab.point_at(css(".dial"), 20.0, 20.0)
  expect tab.value("Route 2 departure") == "15"
  tab.click("Undo")
  expect tab.value("Route 2 departure") == "2" and tab.is_disabled("Undo")
}

test "Escape calls off a drag" {
  tab = open_tab("/")
  start_turning(tab)
  tab.press("escape")
  tab.pointer_up()
  expect tab.value("Route 2 departure") == "2" and tab.is_disabled("Undo")
}

test "a mark that's let go outside the clock has moved as far as it was turned" {
  tab = open_tab("/")
  tab.resize(1366, 768)
  (face, council) = (tab.bounding_box(css(".dial")), tab.bounding_box(css(".requests")))
  tab.hover(css(".route-3 .departure", text: "00"))
  tab.pointer_down()
  point_in_window(tab, council.x + council.width / 2.0, face.y + face.height / 2.0)
  tab.pointer_up()
  expect tab.value("Route 3 departure") == "15" and tab.is_enabled("Undo")
}

test "the page fits a narrower window again, once a drag has been let go or called off" {
  tab = open_tab("/")
  tab.resize(1366, 768)
  start_turning(tab)
  if each(false, true) { tab.press("escape") }
  tab.pointer_up()
  tab.resize(390, 768)
  expect not tab.overflows_horizontally(css("html"))
}

test "a finger can drag a departure too" {
  tab = test_tabs.open_blank_tab()
  tab.add_touch_screen()
  tab.visit("/")
  tab.finger_down(css(".dial"), 29.0, -135.0)
  tab.finger_move(css(".dial"), 0.0, 140.0)
  tab.finger_move(css(".dial"), 140.0, 0.0)
  tab.finger_up()
  expect tab.value("Route 2 departure") == "15"
}

test "a second finger doesn't move a departure, and an interrupted drag is called off" {
  tab = test_tabs.open_blank_tab()
  tab.add_touch_screen()
  tab.visit("/")
  tab.finger_down(css(".dial"), 29.0, -135.0)
  tab.finger_move(css(".dial"), 140.0, 0.0)
  tab.finger_down(css(".dial"), 0.0, -178.0, finger: 2)
  tab.finger_move(css(".dial"), 154.0, -89.0, finger: 2)
  expect tab.value("Route 1 departure") == "0" and tab.value("Route 2 departure") == "15"
  tab.cancel_touch()
  expect tab.value("Route 2 departure") == "2" and tab.is_disabled("Undo")
}

test "an uneven plan has just its six threads, each from its own arrival to its own departure" {
  tab = open_plan(uneven_plan())
  expect tab.texts(css(".departure")) == ["07", "27", "47", "41", "13", "28", "43", "58"]
  expect tab.texts(css(".pairings b"))
    == ["1 of 3 work", "2 of 3 work", "19 min wait", "5 min", "2 of 4 work", "4 min short"]

  threads: List<(Route, Int, Route, Int)> = [
    (:riverside, 16, :station, 28),
    (:riverside, 36, :hillside, 41),
    (:riverside, 36, :station, 43),
    (:hillside, 8, :station, 13),
    (:station, 41, :riverside, 47),
    (:station, 56, :riverside, 60 + 7),
  ]
  expect tab.count(css(".thread")) == threads.size
  for (from, arrives, to, leaves) in threads {
    expect tab.count(css(".thread[d='{dial.sweep(from, arrives, to, leaves)}']")) == 1
  }

  expect tab.attribute(css(".route-2 .rest"), "d") == dial.sweep(:hillside, 8, :hillside, 17)
  expect tab.name_of(css(".route-2 .arrival")) == "Route 2 arrives at :08"
}

fn all_stored(tab: test_tabs.BrowserTab) -> List<(Text, Text?)> {
  tab.stored_keys(:local).sorted().map(key => (key, tab.stored(:local, key)))
}

test "nothing is saved or announced at any minute of a drag, until it's let go" {
  set_time_limit(120s)
  route = each(Route.all)
  approved =
    Plan {}.after([:detour(:riverside_clinic, true), :links(:one_and_two), :leaves_at(:station, 1)])
  tab = open_plan(approved.after([:leaves_at(route, 15)]))
  at_first = all_stored(tab)
  tab.hover(css(".route-{route.number} .departure", text: "15"))
  tab.pointer_down()
  for minute in 16..=60 + approved.service(route).leaves_at {
    point = dial.point(F64(minute), 120.0)
    tab.point_at(css(".dial"), point.x, point.y)
    expect tab.value("Route {route.number} departure") == "{minute % 30}"
    expect all_stored(tab) == at_first and tab.count(css(".toast")) == 0
  }

  tab.pointer_up()
  expect tab.stored(:local, "plan") == json.encode(approved)
  expect tab.texts(css(".tally")) == ["1 of 5 approved"] and tab.count(css(".toast")) == 1
}

test "riders who need longer to change than they'll wait aren't said to be minutes short" {
  tab = open_plan(Plan { changing_time: 10, longest_wait: 8 })
  why = "Nothing can connect, since riders need 10 minutes to change and wait only 8."
  expect tab.texts(css(".pairings .missed b")) == List.filled(6, Text("can’t work"))
  expect tab.is_visible(why)

  // With just enough time, moving a departure helps again.
  for _ in 0..2 { tab.click("Longest wait: more") }
  expect tab.texts(css(".pairings b"))[0] == "3 min short"
  expect not tab.has_text(css("main"), "Nothing can connect")
}

test "a departure that's pressed off center and nudged stays where it is" {
  tab = open_tab("/")
  for (route, minute) in [(Route.station, 0), (:hillside, 2), (:riverside, 0)] {
    middle = dial.on_ring(route, minute)

    // These are halfway to the mark's edges, and a pixel is about 1.2.
    for aside in [7.5, -7.5] {
      tab.point_at(css(".dial"), middle.x + aside, middle.y)
      tab.pointer_down()
      tab.point_at(css(".dial"), middle.x + aside, middle.y + 1.2)
      tab.pointer_up()
      expect tab.value("Route {route.number} departure") == "{minute}" and tab.is_disabled("Undo")
    }
  }
}

// Where a point ends up if it's turned clockwise about the middle of the clock.
fn turned(point: Point, degrees: F64) -> Point {
  angle = degrees * pi / 180.0
  Point {
    x: point.x * angle.cos() - point.y * angle.sin(),
    y: point.x * angle.sin() + point.y * angle.cos(),
  }
}

test "a departure that's pressed off center and turned by 18 degrees moves 3 minutes" {
  tab = open_tab("/")
  off_center = Point { x: 7.5, y: -98.0 }
  tab.point_at(css(".dial"), off_center.x, off_center.y)
  tab.pointer_down()
  end = turned(off_center, 18.0)
  tab.point_at(css(".dial"), end.x, end.y)
  tab.pointer_up()
  expect tab.value("Route 3 departure") == "3"
  tab.click("Undo")
  expect tab.value("Route 3 departure") == "0" and tab.is_disabled("Undo")
}

// Takes hold of one of a route's marks, near its edge, and turns the pointer by some minutes. The
// seed picks the mark, the side that's held and how far from the middle the pointer ends up.
fn turn_by(tab: test_tabs.BrowserTab, route: Route, minutes: F64, seed: Int) {
  var rng = random.new(seed)
  marks = tab.texts(css(".route-{route.number} .departure"))
  middle = dial.on_ring(route, marks[rng.below(marks.size)].to_int() else panic("no minute"))
  side = turned(Point { x: 13.0, y: 0.0 }, rng.float() * 360.0)
  held = Point { x: middle.x + side.x, y: middle.y + side.y }
  tab.point_at(css(".dial"), held.x, held.y)
  tab.pointer_down()
  reach = 0.8 + rng.float() * 0.4
  for share in [0.5, 1.0] {
    point = turned(held, minutes * 6.0 * share)
    tab.point_at(css(".dial"), point.x * reach, point.y * reach)
  }

  tab.pointer_up()
}

// Routes 1 and 3 have kept a minute from a lower frequency, so it isn't the one that's shown. Route
// 1 has marks at the top and the bottom of the clock, where an angle may wrap round.
fn plan_to_turn() -> Plan {
  uneven_plan()
    .after([:headway(:riverside, 30), :leaves_at(:riverside, 30), :leaves_at(:station, 58)])
}

test "wherever a departure is held, turning it by under half a minute changes nothing" {
  set_time_limit(120s)
  tab = open_plan(plan_to_turn())
  tab.resize(each(390, 1280), 1400)
  at_first = all_stored(tab)
  for route in Route.all {
    for seed, minutes in [0.0, 0.0, 0.1, -0.1, 0.4, -0.4] {
      turn_by(tab, route, minutes, seed + 10 * route.number)
      expect all_stored(tab) == at_first and tab.is_disabled("Undo")
    }
  }
}

test "wherever a departure is held, it moves as far as it's turned, to the nearest minute" {
  set_time_limit(120s)
  route = each(Route.all)
  service = plan_to_turn().service(route)
  tab = open_plan(plan_to_turn())
  turns = [
    (0.6, 1), (-0.6, -1), (1.4, 1), (-2.6, -3), (7.0, 7), (29.4, 29), (-31.4, -31), (47.6, 48),
  ]
  for seed, (minutes, moved) in turns {
    turn_by(tab, route, minutes, seed + 10 * route.number)
    minute = MinutePast((service.leaves_at + moved).floor_mod(service.headway))
    expect tab.stored(:local, "plan")
      == json.encode(plan_to_turn().after([:leaves_at(route, minute)]))
    tab.click("Undo")
    expect tab.stored(:local, "plan") == json.encode(plan_to_turn()) and tab.is_disabled("Undo")
  }
}

// Moves the mouse to a pixel of the window, whatever is there by now.
fn point_in_window(tab: test_tabs.BrowserTab, x: F64, y: F64) {
  whole = tab.bounding_box(css("html"))
  tab.point_at(css("html"), x - whole.x, y - whole.y)
}

// Presses a mark, and takes the mouse along its ring through these angles from it, as a hand would
// that expects the clock to stay where it was.
fn turn_through(tab: test_tabs.BrowserTab, route: Route, minute: Int, degrees: [Int]) {
  face = tab.bounding_box(css(".dial"))
  scale = face.width / 480.0
  for step, angle in [0] + degrees {
    point = turned(dial.on_ring(route, minute), F64(angle))
    point_in_window(tab, face.x + (240.0 + point.x) * scale, face.y + (240.0 + point.y) * scale)
    if step == 0 { tab.pointer_down() }
    expect tab.bounding_box(css(".dial")) == face
  }

  tab.pointer_up()
}

fn in_twos(degrees: Int) -> List<Int> { List.filled_by(degrees / 2, step => 2 * step + 2) }

fn scroll_down(tab: test_tabs.BrowserTab, pixels: F64) {
  tab.scroll_by(css(".scoreboard"), 0.0, pixels + tab.bounding_box(css("html")).y)
  expect tab.bounding_box(css("html")).y == -pixels
}

test "on a scrolled page, a turn of 60 degrees is 10 minutes, and one step to undo" {
  set_time_limit(120s)
  tab = open_tab("/")
  tab.resize(1280, 720)
  scroll_down(tab, 150.0)
  turn_through(tab, :station, 30, in_twos(60))
  expect tab.value("Route 3 departure") == "10"
  tab.click("Undo")
  expect tab.value("Route 3 departure") == "0" and tab.is_disabled("Undo")
}

// The scheduler's two suggestions go as soon as a departure moves, and its panel gets shorter.
fn scrolled_with_advice(width: Int, height: Int, leaves_at: MinutePast) -> test_tabs.BrowserTab {
  tab = open_plan(Plan { longest_wait: 5 }.after([
    :detour(:riverside_clinic, true),
    :rush_headway(:riverside, 15),
    :leaves_at(:station, leaves_at),
  ]))
  tab.resize(width, height)
  tab.click("Find a better plan")
  expect tab.count(css(".suggestion")) == 2
  scroll_down(tab, 150.0)
  tab
}

test "with advice showing on a scrolled page, a turn of 6 degrees is a minute later" {
  set_time_limit(120s)
  tab = scrolled_with_advice(1366, 768, 15)
  turn_through(tab, :station, 15, in_twos(6))
  expect tab.value("Route 3 departure") == "16"
}

test "with advice showing on a scrolled page, a turn out and back changes nothing" {
  set_time_limit(120s)
  tab = scrolled_with_advice(1366, 768, 15)
  turn_through(tab, :station, 45, [2, 4, 6, 4, 2, 0])
  expect tab.value("Route 3 departure") == "15" and tab.is_disabled("Undo")
}

test "with advice showing on a scrolled page, a turn of 60 degrees is 10 minutes on any laptop" {
  set_time_limit(120s)
  (width, height) = each((1280, 720), (1366, 768), (1440, 900))
  tab = scrolled_with_advice(width, height, 0)
  turn_through(tab, :station, 30, in_twos(60))
  expect tab.value("Route 3 departure") == "10"
}

test "a turn that makes trips overlap the rush brings up the card's line about it" {
  set_time_limit(120s)
  tab = open_plan(Plan {}.after([
    :rush_headway(:riverside, 10),
    :leaves_at(:riverside, 15),
    :detour_period(:riverside_supermarket, :usual),
  ]))
  card = css(".route-card.route-1")
  tab.resize(1366, 768)
  expect tab.texts(css(".route-1 .pool")) == ["3 buses"] and not tab.has_text(card, "Longer trips")
  scroll_down(tab, 150.0)
  turn_through(tab, :riverside, 15, in_twos(60))
  expect tab.value("Route 1 departure") == "25" and tab.texts(css(".route-1 .pool")) == ["4 buses"]
  expect tab.has_text(
    card,
    "Longer trips overlap the start of the rush, which costs 1 more bus at 15:25.",
  )
}

// As their departures turn, these gain and lose connections, advice, buses and rows of the sheets,
// so the page gets taller and shorter.
fn restless_plans() -> List<Plan> {
  linked = Plan {}.after([:detour(:riverside_clinic, true), :links(:all_three)])
  [
    linked,
    linked.after([:leaves_at(:hillside, 1), :leaves_at(:station, 1)]),
    linked.after([:rush_headway(:riverside, 10), :longest_wait(5), :leaves_at(:hillside, 0)]),
    plan_to_turn(),
  ]
}

test "in any window and at any scroll, the clock stays still and a departure follows the turn" {
  set_time_limit(120s)
  width = each(390, 800, 1280, 1440)

  // A page that's scrolled to its very foot has to scroll back if it gets any shorter.
  shows_foot = each(false, true)
  var rng = random.new(width + Int(shows_foot))
  for plan in restless_plans() {
    tab = open_plan(plan)
    tab.resize(width, 720)
    tab.click("Find a better plan")
    whole = tab.bounding_box(css("html"))

    // The clock has to stay clear of the totals, and of the window's foot.
    furthest = (tab.bounding_box(css(".dial")).y - whole.y - 90.0).to_int_clamped(0, 2000)
    pixels = furthest - rng.below(min(furthest, 200))
    if shows_foot {
      tab.resize(width, whole.height.to_int_clamped(0, 9000) - pixels)
    }

    scroll_down(tab, F64(pixels))

    route = Route.all[rng.below(3)]
    service = plan.service(route)
    angles = List.filled_by(5, _ => 6 * (rng.below(59) - 29) + rng.below(5) - 2)
    turn_through(tab, route, service.leaves_at, angles)
    minute = (service.leaves_at + (angles[4] + 3).floor_div(6)).floor_mod(service.headway)
    expect tab.value("Route {route.number} departure") == "{minute}"
    tab.close()
  }
}

test "the wheel doesn't scroll the clock away while a mark is held, and does once it's let go" {
  tab = open_tab("/")
  face = tab.bounding_box(css(".dial"))
  start_turning(tab)
  tab.scroll_by(css(".dial"), 0.0, 100.0)
  expect tab.bounding_box(css(".dial")) == face
  tab.pointer_up()
  tab.scroll_by(css(".dial"), 0.0, 100.0)
  expect tab.bounding_box(css(".dial")).y == face.y - 100.0
}

fn hourly(tab: test_tabs.BrowserTab) -> Text { tab.texts(css(".scoreboard dd"))[0] }

test "the clock shows the rush's extra departures only in a rush hour" {
  tab = open_plan(Plan {}.after([:rush_headway(:riverside, 15)]))
  expect tab.value("Hour on the clock") == "12" and hourly(tab) == "12 of 12"
  expect tab.texts(css(".route-1 .departure")) == ["00", "30"]
  expect tab.texts(css(".hour option"))[1..3] == ["08:00 to 09:00, rush", "09:00 to 10:00"]
  set_clock(tab, 8)
  expect hourly(tab) == "12 of 16" and tab.texts(css(".pairings b"))[0] == "2 of 4 work"
  expect tab.texts(css(".route-1 .departure")) == ["00", "15", "30", "45"]
  expect tab.count(css(".thread")) == 12
}

test "a detour for the rush only is a minute short in the rush only" {
  tab = open_plan(Plan {}.after([:detour_period(:station_school, :rush)]))
  set_clock(tab, 8)
  expect hourly(tab) == "10 of 12" and tab.count(css(".route-3 .rest.late")) == 2
  expect tab.texts(css(".pairings .missed > *")) == ["3", "1", "1 min short"]
  set_clock(tab, 9)
  expect hourly(tab) == "12 of 12" and tab.count(css(".rest.late")) == 0
}

test "the hour after a rush has the arrivals of the rush's last trips" {
  tab = open_plan(Plan {}.after([
    :rush_headway(:hillside, 10), :detour_period(:hillside_clinic, :rush),
    :detour_period(:hillside_school, :rush),
  ]))
  set_clock(tab, 9)
  expect hourly(tab) == "14 of 18" and tab.texts(css(".route-2 .departure")) == ["02", "32"]
  expect tab.count(css(".route-2 .arrival")) == 5 and tab.count(css(".route-2 .rest")) == 5
  for (minute, count) in [(3, 1), (13, 1), (23, 2), (53, 1)] {
    place = "translate({dial.on_ring(:hillside, minute).pair()})"
    expect tab.count(css(".route-2 .arrival[transform='{place}']")) == count
  }
}

test "a pair says so if the day's first or last hour has no bus for it" {
  tab = open_plan(Plan {}.after([
    :headway(:riverside, 60), :leaves_at(:riverside, 40), :headway(:station, 60),
  ]))
  set_clock(tab, 7)
  expect tab.texts(css(".pairings b"))[..2] == ["no bus", "no bus"]
  expect tab.count(css(".route-1 .arrival")) == 0
  set_clock(tab, 18)
  expect tab.texts(css(".pairings b"))[..2] == ["27 min wait", "no bus"]

  enter(tab, "Longest wait", "2")
  expect tab.texts(css(".pairings b")) == List.filled(6, Text("can’t work"))
}

test "the clock's hour stays inside the day, and is neither saved nor undone" {
  tab = open_tab("/")
  expect tab.count(css(".hour option")) == 12 and not tab.has_text(css(".hour"), "rush")
  at_first = all_stored(tab)
  set_clock(tab, 18)
  expect all_stored(tab) == at_first and tab.is_disabled("Undo")
  enter(tab, "Last hour", "16")
  expect tab.value("Hour on the clock") == "15" and hourly(tab) == "6 of 12"
  tab.click("Undo")
  expect tab.value("Hour on the clock") == "18"
  set_clock(tab, 7)
  enter(tab, "First hour", "9")
  expect tab.value("Hour on the clock") == "9"
  tab.reload()
  expect tab.value("Hour on the clock") == "12"
}

test "one of the rush's extra departures can be dragged, and takes the usual ones with it" {
  tab = open_plan(Plan {}.after([:rush_headway(:hillside, 15)]))
  set_clock(tab, 8)
  tab.hover(css(".route-2 .departure", text: "17"))
  tab.pointer_down()
  end = dial.on_ring(:hillside, 21)
  tab.point_at(css(".dial"), end.x, end.y)
  tab.pointer_up()
  expect tab.texts(css(".route-2 .departure")) == ["06", "21", "36", "51"]
  expect tab.value("Route 2 departure") == "6"
}

test "the clock's middle has just the minute, and the slider has the full time" {
  tab = open_tab("/")
  times = css(".playback b, .dial .time")
  expect tab.value("Hour on the clock") == "12" and tab.texts(times) == ["07:12", ":12"]
  tab.type("Time of day", "{8 * 60 + 5}")
  expect tab.texts(times) == ["08:05", ":05"]
  expect tab.attribute(css(".hand"), "transform") == "rotate(30.0)"
  set_clock(tab, 8)
  expect tab.texts(times) == ["08:05", ":05"]
}
