import test_tabs { css, open_tab }
import ./rules/samples { peakiest_plan }
import ./views/helpers { open_plan }

with test_tabs

test "the example in README.md works as shown" {
  tab = open_tab("/")
  totals = css(".fleet, .connections dd")
  expect tab.texts(totals) == ["3 buses", "12 of 12"]
  tab.click("Route 1 via Clinic")
  expect tab.is_visible("3 extra minutes cost a whole bus.")
  expect tab.texts(totals) == ["4 buses", "10 of 12"]
  tab.click("Link 1 + 2")
  expect tab.texts(totals) == ["3 buses", "10 of 12"]
  tab.click("Route 3 departure: more")
  expect tab.texts(totals) == ["3 buses", "12 of 12"]
  expect tab.is_visible("The council approves: Three minutes to the clinic.")
}

test "the page fits a phone, a tablet and a laptop" {
  set_time_limit(120s)
  tab = open_tab("/")
  tab.click("Route 1 via Clinic")
  tab.click("Route 1 via Supermarket")
  for width in [360, 800, 1280] {
    tab.resize(width, 800)
    expect not tab.overflows_horizontally(css("html"))
    expect not tab.overflows_horizontally(css(".route-card.route-1"))
  }

  expect not tab.overflows_horizontally(css(".timetables .chosen .times"))
}

test "the cards and the totals still fit with every rush setting in use" {
  set_time_limit(120s)
  tab = open_plan(peakiest_plan())
  for width in [360, 800, 1280] {
    tab.resize(width, 800)
    for part in ["html", ".scoreboard", ".route-card.route-1", ".rush-card", ".clock-face"] {
      expect not tab.overflows_horizontally(css(part))
    }
  }

  for sheet in [".timetables", ".bus-days"] {
    expect not tab.overflows_horizontally(css("{sheet} .chosen .times"))
  }
}

test "a bus's time off makes its day no wider on a phone, and fits a laptop" {
  set_time_limit(120s)
  tab = open_tab("/")
  table = css(".bus-days .chosen table")
  tab.resize(360, 800)
  usual_width = tab.bounding_box(table).width

  tab.click("Route 1 every 15 minutes in the rush")
  tab.click(css("[role=tab]", text: "Bus D"))
  expect tab.is_visible("Off until 15:15") and tab.bounding_box(table).width <= usual_width
  tab.resize(1280, 800)
  expect not tab.overflows_horizontally(css(".bus-days .chosen .times"))
}

test "nothing that's clicked or typed makes the page panic" {
  set_time_limit(120s)
  open_tab("/").run_random_steps(60)
}

test "nor does it in a plan that varies" {
  set_time_limit(120s)
  open_plan(peakiest_plan().after([:first_hour(8), :last_hour(16)])).run_random_steps(40)
}
