import json
import random
import test_tabs { BrowserTab, css, open_tab }
import ../rules/plan { MinutePast, Plan }
import ../rules/samples { overlapping_plan, rushed_plan, uneven_plan }
import ./helpers { enter, open_plan }

with test_tabs

test "the clinic's price shows before it's switched on, and is what it then costs" {
  tab = open_tab("/")
  expect tab.texts(css(".route-1 .detour-switch .price")) == ["+1 bus", "+1 bus"]
  expect tab.texts(css(".route-2 .detour-switch .price")) == ["+1 bus"]
  expect tab.texts(css(".route-1 figcaption")) == ["25 driving + 4 rest = 29 min, 1 to spare"]
  tab.click("Route 1 via Clinic")
  expect tab.texts(css(".pool")) == ["2 buses", "1 bus", "1 bus"]
  expect tab.texts(css(".route-1 figcaption")) == ["28 driving + 4 rest = 32 min, 28 to spare"]
  expect tab.texts(css(".route-1 .detour-switch .price")) == ["−1 bus"]
  expect tab.count(css(".route-1 .box")) == 2
  expect tab.attribute(css(".route-1 .detouring"), "style") == "width: 5%;"
  expect (tab.attribute(css(".route-1 .driving"), "style") else "").starts_with("width: 41.66")
  expect (tab.attribute(css(".route-1 .resting"), "style") else "").starts_with("width: 6.66")
}

test "a detour that's on says what would be saved if it were off" {
  tab = open_tab("/")
  tab.click("Route 1 via Clinic")
  tab.click("Link 2 + 3")
  expect tab.texts(css(".route-1 .detour-switch :is(small, .price)")) == ["if off", "−1 bus"]
}

test "three linked routes each count the buses that they all share" {
  tab = open_tab("/")
  tab.click("Link All")
  expect tab.texts(css(".pool")) == List.filled(3, Text("3 buses shared by all"))
}

test "a route that runs more often needs more buses" {
  tab = open_tab("/")
  expect tab.texts(css("[aria-label='Route 3 frequency'] .price"))
    == ["+2 buses", "+1 bus", "+1 bus"]
  tab.click("Route 3 every 10 minutes")
  expect tab.texts(css(".pool")) == ["1 bus", "1 bus", "3 buses"]
  expect tab.is_checked("Route 3 every 10 minutes") and tab.is_checked("Route 2 every 30 minutes")
}

test "each card has its own route's minutes and buses" {
  tab = open_plan(uneven_plan())
  expect tab.texts(css("figcaption")) == [
    "29 driving + 6 rest = 35 min, 5 to spare",
    "27 driving + 9 rest = 36 min, 1 bus alone",
    "28 driving + 3 rest = 31 min, 3 buses alone",
  ]
  expect tab.texts(css(".detour-switch span > .hint"))
    == ["+3 min", "+4 min", "+6 min", "+4 min", "+5 min", "+2 min"]
}

// The rush frequencies that route 1 is offered, with their prices.
fn rush_choices(tab: BrowserTab) -> List<Text> {
  tab.texts(css("[aria-label='Route 1 rush frequency'] .choice"))
}

fn buses_and_trips(tab: BrowserTab) -> List<Text> {
  tab.texts(css(".fleet, .scoreboard dl > :last-child dd"))
}

test "a rush frequency shows its price, and adds trips and a bus" {
  tab = open_tab("/")
  expect rush_choices(tab) == ["Same", "15 +1 bus", "10 +2 buses"]
  expect tab.is_checked("Route 1 the same in the rush")
  tab.click("Route 1 every 15 minutes in the rush")
  expect buses_and_trips(tab) == ["4 buses", "80"]
  expect rush_choices(tab) == ["Same −1 bus", "15", "10 +1 bus"]
  expect tab.texts(css(".news > *"))
    == ["That costs a whole bus.", "Route 1 runs every 15 minutes in the rush."]
  expect tab.is_checked("Route 2 the same in the rush")
}

test "a rush frequency that no longer fits goes back to Same, and one Undo restores both" {
  tab = open_tab("/")
  tab.click("Route 1 every 15 minutes in the rush")
  tab.click("Route 1 every 20 minutes")
  expect tab.is_checked("Route 1 the same in the rush") and buses_and_trips(tab)[1] == "84"
  expect tab.texts(css(".news span"))
    == ["Route 1 runs every 20 minutes. Route 1 keeps its usual frequency in the rush."]
  tab.click("Undo")
  expect tab.is_checked("Route 1 every 30 minutes")
  expect tab.is_checked("Route 1 every 15 minutes in the rush")

  tab.click("Route 1 every 10 minutes in the rush")
  tab.click("Route 1 every 20 minutes")
  expect tab.is_checked("Route 1 every 10 minutes in the rush")
  expect buses_and_trips(tab) == ["5 buses", "96"]
  for minutes in [15, 10] {
    tab.click("Route 1 every {minutes} minutes")
    expect rush_choices(tab) == ["Same"] and tab.is_checked("Route 1 the same in the rush")
  }
}

test "a detour that's on has three periods with their prices, and comes back on for all day" {
  tab = open_tab("/")
  periods = css(".route-1 .detour-periods .choice")
  tab.click("Route 1 every 15 minutes in the rush")
  expect tab.count(periods) == 0
  tab.click("Route 1 via Clinic")
  expect tab.texts(css(".fleet")) == ["5 buses"] and tab.is_checked("Route 1 via Clinic: All day")
  expect tab.texts(periods) == ["All day", "Rush only", "Outside the rush −1 bus"]

  tab.click("Route 1 via Clinic: Outside the rush")
  expect tab.texts(css(".fleet, .news > *"))
    == ["4 buses", "That saves a whole bus.", "Route 1 calls at the clinic only outside the rush."]
  tab.reload()
  expect tab.is_checked("Route 1 via Clinic: Outside the rush")
  for _ in 0..2 { tab.click("Route 1 via Clinic") }
  expect tab.is_checked("Route 1 via Clinic: All day")
  for _ in 0..2 { tab.click("Undo") }
  expect tab.is_checked("Route 1 via Clinic: Outside the rush")
}

test "a card gives the rush's sum too, just where that or the frequency differs" {
  tab = open_plan(Plan {}.after([
    :rush_headway(:riverside, 10),
    :detour(:hillside_school, true),
    :detour_period(:station_school, :rush),
    :detour_period(:station_supermarket, :usual),
  ]))
  expect tab.texts(css("figcaption")) == [
    "25 driving + 4 rest = 29 min, 1 to spare",
    "Rush: 25 driving + 4 rest = 29 min, 1 to spare",
    "25 driving + 4 rest = 29 min, 1 to spare",
    "25 driving + 4 rest = 29 min, 1 to spare",
    "Rush: 28 driving + 4 rest = 32 min, 28 to spare",
  ]
  expect Route.all.map(route => tab.count(css(".route-{route.number} figure"))) == [2, 1, 2]
  expect tab.count(css(".route-1 figure:last-child .box")) == 3
}

// What each card says last, if that's about an overlap, and otherwise "".
fn overlap_lines(tab: BrowserTab) -> List<Text> {
  Route.all.map(route => {
    last = tab.texts(css(".route-card.route-{route.number} > :last-child")).join("")
    if last.starts_with("Longer trips") { last } else { "" }
  })
}

fn costs(buses_at: Str) -> Text {
  "Longer trips overlap the start of the rush, which costs {buses_at}."
}

test "a card says when the start of the rush costs a bus that its sums don't show" {
  tab = open_plan(overlapping_plan(25))
  expect tab.texts(css(".pool")) == ["4 buses", "1 bus", "1 bus"]
  expect overlap_lines(tab) == [costs("1 more bus at 15:25"), "", ""]

  (field, number, buses, line): (Str, Str, Text, Text) = each(
    ("Route 1 departure", "20", "4 buses", costs("1 more bus at 15:20")),
    ("Morning rush start", "8", "4 buses", costs("1 more bus at 08:25")),
    ("Route 1 departure", "19", "3 buses", ""),
    ("Afternoon rush length", "0", "3 buses", ""),
  )
  enter(tab, field, number)
  expect tab.texts(css(".route-1 .pool")) == [buses] and overlap_lines(tab) == [line, "", ""]
}

test "linked routes' cards all say what the overlap costs them together" {
  tab = open_plan(overlapping_plan(25))
  tab.click("Link 1 + 3")
  expect tab.texts(css(".pool b")) == ["5 buses", "1 bus", "5 buses"]
  expect overlap_lines(tab) == [costs("1 more bus at 15:25"), "", costs("1 more bus at 15:25")]

  tab.click("Route 3 every 15 minutes in the rush")
  enter(tab, "Route 3 departure", "25")
  tab.click("Route 3 via School")
  tab.click("Route 3 via School: Outside the rush")
  expect tab.texts(css(".pool b")) == ["7 buses", "1 bus", "7 buses"]
  expect overlap_lines(tab) == [costs("2 more buses at 15:25"), "", costs("2 more buses at 15:25")]
}

test "the line spreads to each route that's linked, with the time at which they all need the bus" {
  tab = open_plan(Plan {}.after([
    :rush_headway(:hillside, 10), :leaves_at(:hillside, 29),
    :detour_period(:hillside_clinic, :usual), :detour_period(:hillside_school, :usual),
  ]))
  expect tab.texts(css(".pool b")) == ["1 bus", "4 buses", "1 bus"]
  expect overlap_lines(tab) == ["", costs("1 more bus at 15:29"), ""]

  shared = costs("1 more bus at 15:30")
  tab.click("Link 2 + 3")
  expect tab.texts(css(".pool b")) == ["1 bus", "5 buses", "5 buses"]
  expect overlap_lines(tab) == ["", shared, shared]
  tab.click("Link All")
  expect tab.texts(css(".pool b")) == ["6 buses", "6 buses", "6 buses"]
  expect overlap_lines(tab) == [shared, shared, shared]
}

// The buses that are drawn in the longer of a card's bars.
fn larger_sum(tab: BrowserTab, route: Route) -> Int {
  [1, 2].map(it => tab.count(css(".route-{route.number} figure:nth-of-type({it}) .box"))).max()
    else 0
}

test "a card's sums and its last line account for all of its buses, at the chart's time" {
  set_time_limit(120s)
  var rng = random.new(each(0..4)), overlaps = 0
  tab = open_tab("/")
  for _ in 0..10 {
    plan = rushed_plan(edit rng)
    tab.store(:local, "plan", json.encode(plan))
    reasons = tab.texts(css(".reasons"))[0].split('.').list()
    for at, line in overlap_lines(tab) {
      pool = Route.all.filter(route => plan.links.joins(route, Route.all[at]))
      counted = tab.texts(css(".pool b"))[at].cut(' ').0.to_int() else panic("no count")
      unexplained = counted - pool.sum(route => larger_sum(tab, route))
      if unexplained <= 0 {
        expect line == ""
        continue
      }

      numbers = words.listed(pool.map(route => "{route.number}"))
      reason = reasons.first_where(it => it.contains(" {numbers} need")) else panic("no reason")
      time = (reason.cut_text("when the ").1 else "").cut(' ').0
      expect line
        == costs("{unexplained} more {if unexplained == 1 { "bus" } else { "buses" }} at {time}")
      overlaps += 1
    }
  }

  expect overlaps > 0
}

// Where the controls of the linked routes' cards are, from the top of the cards.
fn control_heights(tab: BrowserTab) -> List<F64> {
  top = tab.bounding_box(css(".route-card.route-1")).y
  tab.bounding_boxes(css(".route-card:not(.route-2) :is(.detour-switch, .choices, .stepper)"))
    .map(box => box.y - top)
}

test "the line moves no control on its cards, even where one of them is above the other" {
  set_time_limit(120s)
  tab = open_plan(overlapping_plan(19).after([:links(:one_and_three), :leaves_at(:station, 25)]))
  for width in [320, 390, 730, 1280, 1366] {
    tab.resize(width, 800)
    at_first = control_heights(tab)
    tab.click("Route 1 departure: more")
    expect overlap_lines(tab).map(line => line.is_empty()) == [false, true, false]
    expect control_heights(tab) == at_first
    tab.click("Route 1 departure: less")
    expect overlap_lines(tab) == ["", "", ""] and control_heights(tab) == at_first
  }
}
