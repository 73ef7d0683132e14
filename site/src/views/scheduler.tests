import test_tabs { css, open_tab }
import ../rules/plan { Plan }
import ../rules/samples { peakiest_plan }
import ./helpers { enter, messages, open_plan, set_clock }

with test_tabs

test "advice does what it says, and is one step to undo" {
  tab = open_tab("/")
  tab.click("Route 1 via Clinic")
  tab.click("Find a better plan")
  expect tab.texts(css(".suggestion .hint")) == ["Routes 1 + 2 are linked. Route 3 leaves at :01."]
  tab.click("Use 3 buses, 12 of 12 connections")
  expect tab.texts(css(".fleet, .scoreboard dd"))[..2] == ["3 buses", "12 of 12"]
  tab.click("Undo")
  expect tab.texts(css(".fleet, .scoreboard dd"))[..2] == ["4 buses", "10 of 12"]
}

test "an answer goes when the plan changes" {
  tab = open_tab("/")
  answer = "No other links or departure times would save a bus or add a connection."
  tab.click("Find a better plan")
  expect tab.is_visible(answer)
  tab.click("Route 1 via Clinic")
  expect not tab.is_visible(answer) and tab.is_visible("Find a better plan")
}

test "advice that can't make every connection says how many it makes" {
  tab = open_tab("/")
  tab.click("Route 1 every 60 minutes")
  tab.click("Route 1 via Clinic")
  tab.click("Find a better plan")
  tab.click("Use 3 buses, 8 of 10 connections")
  expect tab.texts(css(".fleet, .scoreboard dd"))[..2] == ["3 buses", "8 of 10"]
}

test "advice that meets a request earns its stamp" {
  tab = open_tab("/")
  for number in 1..=3 { tab.click("Route {number} every 20 minutes") }
  tab.click("Find a better plan")
  expect tab.texts(css(".suggestion p > *")) == [
    "5 buses, 15 of 18 connections",
    "Routes 1 + 2 are linked. Route 2 leaves at :09. Route 3 leaves at :14.",
  ]
  tab.click("Use 5 buses, 15 of 18 connections")
  expect messages(tab) == ["The council approves: Every twenty minutes."]
  expect tab.texts(css(".tally")) == ["1 of 5 approved"]
}

const daily_note = "The plan varies, so it counts connections a day."

test "a plan that doesn't vary is advised by noon, whatever the clock shows" {
  tab = open_plan(Plan {}.after([:detour(:riverside_clinic, true), :leaves_at(:station, 20)]))
  set_clock(tab, 7)
  tab.click("Find a better plan")
  expect tab.texts(css(".scoreboard dd"))[0].ends_with(" of 10")
  expect tab.texts(css(".suggestion b")) == ["3 buses, 12 of 12 connections"]
  expect not tab.is_visible(daily_note)
}

test "a plan that varies is advised by the day, and the council isn't satisfied by that" {
  tab = open_plan(Plan {}.after([:detour_period(:station_school, :rush)]))
  tab.click("Find a better plan")
  expect tab.count(css(".suggestion")) == 1 and tab.is_visible(daily_note)
  tab.click("Use 3 buses, 138 of 144 connections a day")
  expect tab.texts(css(".fleet, .scoreboard dd"))[..3] == ["3 buses", "12 of 12", "138 of 144"]
  expect tab.is_checked("Route 3 via School: Rush only") and tab.count(css(".stamp")) == 0
  expect tab.texts(css(".school li:not(.met)"))
    == ["Not yet: All routes every 30 min, with a bus to the school"]
}

test "the cheapest plan comes before the best connected one, and each has its own changes" {
  tab = open_tab("/")
  tab.click("Route 1 via Clinic")
  tab.click("Route 1 every 15 minutes in the rush")
  enter(tab, "Longest wait", "5")
  tab.click("Find a better plan")
  expect tab.texts(css(".suggestion p > *")) == [
    "4 buses, 54 of 160 connections a day",
    "All three routes are linked. Route 1 leaves at :27. Route 2 leaves at :14.",
    "5 buses, 94 of 160 connections a day",
    "Route 1 leaves at :26. Route 3 leaves at :28.",
  ]
}

test "the largest search has a cheapest plan and a best connected one" {
  set_time_limit(120s)
  tab = open_plan(peakiest_plan())
  tab.click("Find a better plan")
  expect tab.texts(css(".suggestion b"))
    == ["14 buses, 221 of 288 connections a day", "15 buses, 234 of 288 connections a day"]
}
