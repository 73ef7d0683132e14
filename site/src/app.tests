import test_tabs { BrowserTab, css, open_tab, wait }
import ./views/helpers { enter, messages, open_plan, peakiest_plan }

with test_tabs

test "the page fits a phone, a tablet and a laptop" {
  set_time_limit(120s)
  tab = open_tab("/")
  tab.click("Route 1 via Clinic")
  tab.click("Route 1 via Supermarket")
  for width in [360, 800, 1280] {
    tab.resize(width, 800)
    expect not tab.overflows_horizontally(css("html"))
    expect not tab.overflows_horizontally(css(".route-card.route-1"))
  }

  expect not tab.overflows_horizontally(css(".timetables .chosen .times"))
}

test "the cards and the totals still fit with every rush setting in use" {
  set_time_limit(120s)
  tab = open_plan(peakiest_plan())
  for width in [360, 800, 1280] {
    tab.resize(width, 800)
    for part in ["html", ".scoreboard", ".route-card.route-1", ".rush-card", ".clock-face"] {
      expect not tab.overflows_horizontally(css(part))
    }
  }

  for sheet in [".timetables", ".bus-days"] {
    expect not tab.overflows_horizontally(css("{sheet} .chosen .times"))
  }
}

test "a bus's time off makes its day no wider on a phone, and fits a laptop" {
  set_time_limit(120s)
  tab = open_tab("/")
  table = css(".bus-days .chosen table")
  tab.resize(360, 800)
  usual_width = tab.bounding_box(table).width

  tab.click("Route 1 every 15 minutes in the rush")
  tab.click(css("[role=tab]", text: "Bus D"))
  expect tab.is_visible("Off until 15:15") and tab.bounding_box(table).width <= usual_width
  tab.resize(1280, 800)
  expect not tab.overflows_horizontally(css(".bus-days .chosen .times"))
}

test "nothing that's clicked or typed makes the page panic" {
  set_time_limit(120s)
  open_tab("/").run_random_steps(60)
}

test "nor does it in a plan that varies" {
  set_time_limit(120s)
  open_plan(peakiest_plan().after([:first_hour(8), :last_hour(16)])).run_random_steps(40)
}

// Ways in which the clerk can bring about the same message more than once.
type Cause = bad_number | copied_link | opened_link | damaged_link

fn bring_about(tab: BrowserTab, cause: Cause) {
  match cause {
    :bad_number => enter(tab, "Changing time", "soon")
    :copied_link => tab.click("Copy link")
    :opened_link => {
      wanted = if tab.value("Last hour") == "20" { 21 } else { 20 }
      tab.visit("/#" + "\{\"last_hour\":{wanted}\}".percent_encode())
    }
    :damaged_link => tab.visit("/#damaged")
  }
}

test "every message shows once beside the others, and again once it has been dismissed or has gone" {
  set_time_limit(120s)
  tab = open_tab("/")
  for count, cause in Cause.all {
    bring_about(tab, cause)
    expect messages(tab).size == count + 1
  }

  all = messages(tab)
  for cause in Cause.all {
    bring_about(tab, cause)
    expect messages(tab) == all
  }

  for at, cause in Cause.all {
    message = all[all.size - 1 - at]
    tab.click(css(".toast:last-child button"))
    expect not messages(tab).has(message)
    bring_about(tab, cause)
    expect messages(tab).sorted() == all.sorted()
  }

  wait(10s)
  expect messages(tab).is_empty()
  for cause in Cause.all { bring_about(tab, cause) }
  expect messages(tab) == all
}

test "a message that the pointer has kept on the page still shows once" {
  tab = open_tab("/")
  tab.visit("/#damaged")
  tab.hover(css(".toast"))
  wait(1m)
  expect messages(tab).size == 1
  tab.visit("/#damaged")
  expect messages(tab).size == 1
}
