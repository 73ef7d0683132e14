import test_tabs { css, open_tab }
import ../rules/plan { Plan }
import ../rules/samples { uneven_plan }
import ./helpers { open_plan }

with test_tabs

test "the extra bus halves the work of the first, and the chart says why it's needed" {
  tab = open_tab("/")
  tab.click("Route 1 via Clinic")
  expect tab.texts(css(".workload")) == [
    "12 trips, 5 h 36 min driving",
    "24 trips, 9 h 12 min driving",
    "24 trips, 8 h 24 min driving",
    "12 trips, 5 h 36 min driving",
  ]
  expect tab.texts(css(".reasons")) == [
    "Route 1 needs 2 buses, as A is out or resting when the 07:30 is due. "
      + "Route 2 needs 1 bus. Route 3 needs 1 bus.",
  ]

  // The chart runs for the 722 minutes to 19:02, and D's first trip takes 28 of them from 07:30.
  expect tab.attribute(css(".bus-3 .trip:first-child"), "style") == "left: 4.155%; width: 3.878%;"
  expect tab.attribute(css(".bus-3 .pause:nth-child(2)"), "style") == "left: 8.033%; width: 0.554%;"
}

test "the chart gives one reason for each pool, in the order of their first routes" {
  tab = open_tab("/")
  tab.click("Link All")
  expect tab.texts(css(".reasons"))
    == ["Routes 1, 2 and 3 need 3 buses, as A and B are out or resting when the 07:02 is due."]

  tab.click("Route 1 via Clinic")
  tab.click("Link 2 + 3")
  expect tab.texts(css(".reasons")) == [
    "Route 1 needs 2 buses, as A is out or resting when the 07:30 is due. "
      + "Routes 2 and 3 need 2 buses, as B is out or resting when the 07:02 is due.",
  ]

  tab.click("Link 1 + 3")
  expect tab.texts(css(".reasons")) == [
    "Routes 1 and 3 need 3 buses, as A and B are out or resting when the 07:30 is due. "
      + "Route 2 needs 1 bus.",
  ]
}

test "the rush's extra bus drives only in the rush, and the first has the rest" {
  tab = open_tab("/")
  tab.click("Route 1 every 15 minutes in the rush")
  expect tab.texts(css(".workload")) == [
    "24 trips, 10 h 0 min driving",
    "24 trips, 9 h 12 min driving",
    "24 trips, 8 h 24 min driving",
    "8 trips, 3 h 20 min driving",
  ]
}

test "a linked bus goes from route to route" {
  tab = open_tab("/")
  tab.click("Route 1 via Clinic")
  tab.click("Link 1 + 2")
  expect tab.texts(css(".bus-0 .trip")).join("") == "12".repeat(12)
  expect tab.count(css(".trip")) == 72
}

test "a trip's tip and its rest are its own route's" {
  tab = open_plan(uneven_plan())

  // The chart runs for the 569 minutes to 17:29. B's first trip is on route 3, which rests for 3.
  expect tab.attribute(css(".bus-1 .trip:first-child"), "data-tip") == "08:13 to 08:41"
  expect tab.attribute(css(".bus-1 .pause:nth-child(2)"), "style") == "left: 7.206%; width: 0.527%;"
  expect tab.attribute(css(".hours span", text: "09:00"), "style") == "left: 10.545%;"
}

test "the chart marks the rushes, as they're cut, only if the plan varies" {
  tab = open_plan(Plan { morning_start: 6, morning_hours: 3, afternoon_start: 18 })
  expect tab.count(css(".rush")) == 0
  tab.click("Route 1 via Clinic")
  expect tab.count(css(".rush")) == 0
  tab.click("Route 1 via Clinic: Outside the rush")

  // The last bus has rested by 18:59, but the chart runs for the 720 minutes to the rush's end.
  expect tab.texts(css(".rush")) == ["Rush", "Rush"]
  expect tab.attribute(css(".rush:first-child"), "style") == "left: 0%; width: 16.667%;"
  expect tab.attribute(css(".rush:last-child"), "style") == "left: 91.667%; width: 8.333%;"
  expect tab.attribute(css(".rush:last-child"), "data-tip") == "18:00 to 19:00"
}
