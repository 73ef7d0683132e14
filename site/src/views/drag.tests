import json
import math { pi }
import random
import test_tabs { BoundingBox, BrowserTab, css, open_blank_tab, open_tab }
import ../rules/plan { MinutePast, Plan }
import ../rules/samples { overlapping_plan, uneven_plan }
import ./helpers { all_stored, open_plan, set_clock }

with test_tabs

// The mouse, while it holds a mark. `face` is where the clock was at the press, and `start` is the
// point that was pressed, in the clock's own units.
data Mouse { tab: BrowserTab, face: BoundingBox, start: Point }

const dead_center = Point { x: 0.0, y: 0.0 }

// Presses a route's mark, this far `aside` from its middle. `tab.pointer_up()` lets it go.
fn hold_mark(tab: BrowserTab, route: Route, minute: Int, aside: Point = dead_center) -> Mouse {
  middle = dial.on_ring(route, minute)
  mark = css(".route-{route.number} .departure", text: minute.zero_pad(2))
  expect tab.attribute(mark, "transform") == "translate({middle.pair()})"

  start = Point { x: middle.x + aside.x, y: middle.y + aside.y }
  mouse = Mouse { tab, face: tab.bounding_box(css(".dial")), start }
  mouse.move_to(start)
  tab.pointer_down()
  expect tab.bounding_box(css(".dial")) == mouse.face
  mouse
}

// This goes to a pixel of the window, as a hand would that expects the clock to stay where it was.
fn Mouse.move_to(self, point: Point) {
  (whole, scale) = (@tab.bounding_box(css("html")), @face.width / 480.0)
  @tab.point_at(
    css("html"),
    @face.x + (240.0 + point.x) * scale - whole.x,
    @face.y + (240.0 + point.y) * scale - whole.y,
  )
  expect @tab.bounding_box(css(".dial")) == @face
}

// Goes to each of these angles from the press, at `reach` times its distance from the clock's
// middle.
fn Mouse.turn(self, degrees: [F64], reach: F64 = 1.0) {
  for angle in degrees {
    point = turned(@start, angle)
    @move_to(Point { x: point.x * reach, y: point.y * reach })
  }
}

// Where a point ends up if it's turned clockwise about the middle of the clock.
fn turned(point: Point, degrees: F64) -> Point {
  angle = degrees * pi / 180.0
  Point {
    x: point.x * angle.cos() - point.y * angle.sin(),
    y: point.x * angle.sin() + point.y * angle.cos(),
  }
}

// Takes route 2's :02 round to a quarter past, by way of half past, and doesn't let go.
fn hold_route_2_at_15(tab: BrowserTab) {
  hold_mark(tab, :hillside, 2).turn([168.0, 78.0])
  expect tab.texts(css(".route-2 .departure")) == ["15", "45"]
}

fn in_twos(degrees: Int) -> List<F64> { List.filled_by(degrees / 2, step => F64(2 * step + 2)) }

fn scroll_down(tab: BrowserTab, pixels: F64) {
  tab.scroll_by(css(".scoreboard"), 0.0, pixels + tab.bounding_box(css("html")).y)
  expect tab.bounding_box(css("html")).y == -pixels
}

test "a departure follows a drag, which is one step to undo" {
  tab = open_tab("/")
  hold_route_2_at_15(tab)
  tab.pointer_up()
  tab.point_at(css(".dial"), 20.0, 20.0)
  expect tab.value("Route 2 departure") == "15"
  tab.click("Undo")
  expect tab.value("Route 2 departure") == "2" and tab.is_disabled("Undo")
}

test "Escape calls off a drag" {
  tab = open_tab("/")
  hold_route_2_at_15(tab)
  tab.press("escape")
  tab.pointer_up()
  expect tab.value("Route 2 departure") == "2" and tab.is_disabled("Undo")
}

test "a mark that's let go outside the clock has moved as far as it was turned" {
  tab = open_tab("/")
  tab.resize(1366, 768)

  // The rim is at 237, so this is over the council's panel.
  hold_mark(tab, :station, 0).move_to(Point { x: 500.0, y: 0.0 })
  tab.pointer_up()
  expect tab.value("Route 3 departure") == "15" and tab.is_enabled("Undo")
}

test "the page fits a narrower window again, once a drag has been let go or called off" {
  tab = open_tab("/")
  tab.resize(1366, 768)
  hold_route_2_at_15(tab)
  if each(false, true) { tab.press("escape") }
  tab.pointer_up()
  tab.resize(390, 768)
  expect not tab.overflows_horizontally(css("html"))
}

test "one of the rush's extra departures can be dragged, and takes the usual ones with it" {
  tab = open_plan(Plan {}.after([:rush_headway(:hillside, 15)]))
  set_clock(tab, 8)
  hold_mark(tab, :hillside, 17).turn([24.0])
  tab.pointer_up()
  expect tab.texts(css(".route-2 .departure")) == ["06", "21", "36", "51"]
  expect tab.value("Route 2 departure") == "6"
}

test "a turn that makes trips overlap the rush brings up the card's line about it" {
  set_time_limit(120s)
  tab = open_plan(overlapping_plan(15))
  card = css(".route-card.route-1")
  tab.resize(1366, 768)
  expect tab.texts(css(".route-1 .pool")) == ["3 buses"] and not tab.has_text(card, "Longer trips")
  scroll_down(tab, 150.0)
  hold_mark(tab, :riverside, 15).turn(in_twos(60))
  tab.pointer_up()
  expect tab.value("Route 1 departure") == "25" and tab.texts(css(".route-1 .pool")) == ["4 buses"]
  expect tab.has_text(
    card,
    "Longer trips overlap the start of the rush, which costs 1 more bus at 15:25.",
  )
}

test "nothing is saved or announced at any minute of a drag, until it's let go" {
  set_time_limit(120s)
  route = each(Route.all)
  approved =
    Plan {}.after([:detour(:riverside_clinic, true), :links(:one_and_two), :leaves_at(:station, 1)])
  tab = open_plan(approved.after([:leaves_at(route, 15)]))
  at_first = all_stored(tab)
  mouse = hold_mark(tab, route, 15)
  for minute in 16..=60 + approved.service(route).leaves_at {
    mouse.move_to(dial.point(F64(minute), 120.0))
    expect tab.value("Route {route.number} departure") == "{minute % 30}"
    expect all_stored(tab) == at_first and tab.count(css(".toast")) == 0
  }

  tab.pointer_up()
  expect tab.stored(:local, "plan") == json.encode(approved)
  expect tab.texts(css(".tally")) == ["1 of 5 approved"] and tab.count(css(".toast")) == 1
}

test "a drag that's called off earns no stamp, though it passed a plan that would" {
  tab = open_tab("/")
  tab.click("Route 1 via Clinic")
  tab.click("Link 1 + 2")
  hold_mark(tab, :station, 0).turn([6.0])
  expect tab.texts(css(".route-3 .departure")) == ["01", "31"]
  tab.press("escape")
  tab.pointer_up()
  expect tab.texts(css(".tally")) == ["0 of 5 approved"]
}

// Opens the page on a touch screen, and puts a finger on route 2's :02.
fn touch_route_2() -> BrowserTab {
  tab = open_blank_tab()
  tab.add_touch_screen()
  tab.visit("/")
  tab.finger_down(css(".dial"), 29.0, -135.0)
  tab
}

test "a finger can drag a departure too" {
  tab = touch_route_2()
  tab.finger_move(css(".dial"), 0.0, 140.0)
  tab.finger_move(css(".dial"), 140.0, 0.0)
  tab.finger_up()
  expect tab.value("Route 2 departure") == "15"
}

test "a second finger doesn't move a departure, and an interrupted drag is called off" {
  tab = touch_route_2()
  tab.finger_move(css(".dial"), 140.0, 0.0)
  tab.finger_down(css(".dial"), 0.0, -178.0, finger: 2)
  tab.finger_move(css(".dial"), 154.0, -89.0, finger: 2)
  expect tab.value("Route 1 departure") == "0" and tab.value("Route 2 departure") == "15"
  tab.cancel_touch()
  expect tab.value("Route 2 departure") == "2" and tab.is_disabled("Undo")
}

test "a departure that's pressed off center and nudged stays where it is" {
  tab = open_tab("/")
  for (route, minute) in [(Route.station, 0), (:hillside, 2), (:riverside, 0)] {
    // These are halfway to the mark's edges, and a pixel is about 1.2.
    for aside in [7.5, -7.5] {
      mouse = hold_mark(tab, route, minute, aside: Point { x: aside, y: 0.0 })
      mouse.move_to(Point { ..mouse.start, y: mouse.start.y + 1.2 })
      tab.pointer_up()
      expect tab.value("Route {route.number} departure") == "{minute}" and tab.is_disabled("Undo")
    }
  }
}

test "a departure that's pressed off center and turned by 18 degrees moves 3 minutes" {
  tab = open_tab("/")
  hold_mark(tab, :station, 0, aside: Point { x: 7.5, y: 0.0 }).turn([18.0])
  tab.pointer_up()
  expect tab.value("Route 3 departure") == "3"
  tab.click("Undo")
  expect tab.value("Route 3 departure") == "0" and tab.is_disabled("Undo")
}

// Turns a route by some minutes, from near the edge of one of its marks. The seed picks the mark,
// the side that's held and how far from the middle the pointer ends up.
fn drag_by_an_edge(tab: BrowserTab, route: Route, minutes: F64, seed: Int) {
  var rng = random.new(seed)
  marks = tab.texts(css(".route-{route.number} .departure"))
  minute = marks[rng.below(marks.size)].to_int() else panic("no minute")
  aside = turned(Point { x: 13.0, y: 0.0 }, rng.float() * 360.0)
  reach = 0.8 + rng.float() * 0.4
  hold_mark(tab, route, minute, aside: aside).turn([minutes * 3.0, minutes * 6.0], reach: reach)
  tab.pointer_up()
}

// Routes 1 and 3 have kept a minute from a lower frequency, so it isn't the one that's shown. Route
// 1 has marks at the top and the bottom of the clock, where an angle may wrap round.
fn plan_to_turn() -> Plan {
  uneven_plan()
    .after([:headway(:riverside, 30), :leaves_at(:riverside, 30), :leaves_at(:station, 58)])
}

test "wherever a departure is held, turning it by under half a minute changes nothing" {
  set_time_limit(120s)
  tab = open_plan(plan_to_turn())
  tab.resize(each(390, 1280), 1400)
  at_first = all_stored(tab)
  for route in Route.all {
    for seed, minutes in [0.0, 0.0, 0.1, -0.1, 0.4, -0.4] {
      drag_by_an_edge(tab, route, minutes, seed + 10 * route.number)
      expect all_stored(tab) == at_first and tab.is_disabled("Undo")
    }
  }
}

test "wherever a departure is held, it moves as far as it's turned, to the nearest minute" {
  set_time_limit(120s)
  route = each(Route.all)
  service = plan_to_turn().service(route)
  tab = open_plan(plan_to_turn())
  turns = [
    (0.6, 1), (-0.6, -1), (1.4, 1), (-2.6, -3), (7.0, 7), (29.4, 29), (-31.4, -31), (47.6, 48),
  ]
  for seed, (minutes, moved) in turns {
    drag_by_an_edge(tab, route, minutes, seed + 10 * route.number)
    minute = MinutePast((service.leaves_at + moved).floor_mod(service.headway))
    expect tab.stored(:local, "plan")
      == json.encode(plan_to_turn().after([:leaves_at(route, minute)]))
    tab.click("Undo")
    expect tab.stored(:local, "plan") == json.encode(plan_to_turn()) and tab.is_disabled("Undo")
  }
}

test "on a scrolled page, a turn of 60 degrees is 10 minutes, and one step to undo" {
  set_time_limit(120s)
  tab = open_tab("/")
  tab.resize(1280, 720)
  scroll_down(tab, 150.0)
  hold_mark(tab, :station, 30).turn(in_twos(60))
  tab.pointer_up()
  expect tab.value("Route 3 departure") == "10"
  tab.click("Undo")
  expect tab.value("Route 3 departure") == "0" and tab.is_disabled("Undo")
}

// The scheduler's two suggestions go as soon as a departure moves, and its panel gets shorter.
fn scrolled_with_advice(width: Int, height: Int, leaves_at: MinutePast) -> BrowserTab {
  tab = open_plan(Plan { longest_wait: 5 }.after([
    :detour(:riverside_clinic, true),
    :rush_headway(:riverside, 15),
    :leaves_at(:station, leaves_at),
  ]))
  tab.resize(width, height)
  tab.click("Find a better plan")
  expect tab.count(css(".suggestion")) == 2
  scroll_down(tab, 150.0)
  tab
}

test "with advice showing on a scrolled page, a turn of 6 degrees is a minute later" {
  set_time_limit(120s)
  tab = scrolled_with_advice(1366, 768, 15)
  hold_mark(tab, :station, 15).turn(in_twos(6))
  tab.pointer_up()
  expect tab.value("Route 3 departure") == "16"
}

test "with advice showing on a scrolled page, a turn out and back changes nothing" {
  set_time_limit(120s)
  tab = scrolled_with_advice(1366, 768, 15)
  hold_mark(tab, :station, 45).turn([2.0, 4.0, 6.0, 4.0, 2.0, 0.0])
  tab.pointer_up()
  expect tab.value("Route 3 departure") == "15" and tab.is_disabled("Undo")
}

test "with advice showing on a scrolled page, a turn of 60 degrees is 10 minutes on any laptop" {
  set_time_limit(120s)
  (width, height) = each((1280, 720), (1366, 768), (1440, 900))
  tab = scrolled_with_advice(width, height, 0)
  hold_mark(tab, :station, 30).turn(in_twos(60))
  tab.pointer_up()
  expect tab.value("Route 3 departure") == "10"
}

// As their departures turn, these gain and lose connections, advice, buses and rows of the sheets,
// so the page gets taller and shorter.
fn restless_plans() -> List<Plan> {
  linked = Plan {}.after([:detour(:riverside_clinic, true), :links(:all_three)])
  [
    linked,
    linked.after([:leaves_at(:hillside, 1), :leaves_at(:station, 1)]),
    linked.after([:rush_headway(:riverside, 10), :longest_wait(5), :leaves_at(:hillside, 0)]),
    plan_to_turn(),
  ]
}

test "in any window and at any scroll, the clock stays still and a departure follows the turn" {
  set_time_limit(120s)
  width = each(390, 800, 1280, 1440)

  // A page that's scrolled to its very foot has to scroll back if it gets any shorter.
  shows_foot = each(false, true)
  var rng = random.new(width + Int(shows_foot))
  for plan in restless_plans() {
    tab = open_plan(plan)
    tab.resize(width, 720)
    tab.click("Find a better plan")
    whole = tab.bounding_box(css("html"))

    // The clock has to stay clear of the totals, and of the window's foot.
    furthest = (tab.bounding_box(css(".dial")).y - whole.y - 90.0).to_int_clamped(0, 2000)
    pixels = furthest - rng.below(min(furthest, 200))
    if shows_foot {
      tab.resize(width, whole.height.to_int_clamped(0, 9000) - pixels)
    }

    scroll_down(tab, F64(pixels))

    route = Route.all[rng.below(3)]
    service = plan.service(route)
    angles = List.filled_by(5, _ => 6 * (rng.below(59) - 29) + rng.below(5) - 2)
    hold_mark(tab, route, service.leaves_at).turn(angles.map(it => F64(it)))
    tab.pointer_up()
    minute = (service.leaves_at + (angles[4] + 3).floor_div(6)).floor_mod(service.headway)
    expect tab.value("Route {route.number} departure") == "{minute}"
    tab.close()
  }
}

test "the wheel doesn't scroll the clock away while a mark is held, and does once it's let go" {
  tab = open_tab("/")
  face = tab.bounding_box(css(".dial"))
  hold_route_2_at_15(tab)
  tab.scroll_by(css(".dial"), 0.0, 100.0)
  expect tab.bounding_box(css(".dial")) == face
  tab.pointer_up()
  tab.scroll_by(css(".dial"), 0.0, 100.0)
  expect tab.bounding_box(css(".dial")).y == face.y - 100.0
}
