import test_tabs { css, open_tab }
import ../rules/samples { peakiest_plan }
import ./helpers { enter, open_plan }

with test_tabs

test "the clinic costs a bus and two connections, and a link wins the bus back" {
  tab = open_tab("/")
  expect tab.texts(css(".fleet, .scoreboard dd")) == ["3 buses", "12 of 12", "0 of 3", "72"]

  tab.click("Route 1 via Clinic")
  expect tab.texts(css(".fleet, .scoreboard dd")) == ["4 buses", "10 of 12", "1 of 3", "72"]
  expect tab.texts(css(".news > *"))
    == ["3 extra minutes cost a whole bus.", "Route 1 calls at the clinic."]
  expect tab.count(css(".coach")) == 4 and tab.count(css(".coach.new")) == 1

  tab.click("Link 1 + 2")
  expect tab.texts(css(".fleet, .news strong")) == ["3 buses", "That saves a whole bus."]
  expect tab.texts(css(".pool")) == ["2 buses shared with 2", "2 buses shared with 1", "1 bus"]
  expect tab.count(css(".coach.saved")) == 1
}

test "the news greets a newcomer, and gives every change that Start over or Undo makes" {
  tab = open_tab("/")
  expect tab.texts(css(".news strong")) == ["Every bus meets every other. For now."]
  for name in [
    "Route 1 every 60 minutes", "Route 1 every 20 minutes in the rush", "Route 3 via School",
    "Route 3 via School: Rush only", "Link 2 + 3", "Start over",
  ] {
    tab.click(name)
  }

  expect tab.texts(css(".news > *")) == [
    "That saves a whole bus.",
    "No routes are linked. Route 3 skips the school. Route 1 runs every 30 minutes. "
      + "Route 1 keeps its usual frequency in the rush.",
  ]
  tab.click("Undo")
  expect tab.texts(css(".news > *")) == [
    "That costs a whole bus.",
    "Routes 2 + 3 are linked. Route 3 calls at the school only in the rush. "
      + "Route 1 runs every 60 minutes. Route 1 runs every 20 minutes in the rush.",
  ]
}

test "the riders' times and the hours change the totals" {
  tab = open_tab("/")
  for (name, number) in [
    ("Changing time", 6), ("Longest wait", 8), ("First hour", 9), ("Last hour", 16),
  ] {
    enter(tab, name, "{number}")
  }

  expect tab.texts(css(".scoreboard dd")) == ["8 of 12", "0 of 3", "42"]
}

test "the totals have the day's connections just while the plan varies" {
  tab = open_tab("/")
  totals = css(".fleet, .scoreboard dd")
  tab.click("Route 1 every 15 minutes in the rush")
  expect tab.texts(css(".scoreboard dt"))
    == ["hourly connections", "connections a day", "places served", "trips a day"]
  expect tab.texts(totals) == ["4 buses", "12 of 12", "138 of 160", "0 of 3", "80"]
  tab.click("Route 1 via Clinic")
  tab.click("Route 1 via Clinic: Outside the rush")
  expect tab.texts(totals) == ["4 buses", "10 of 12", "123 of 160", "1 of 3", "80"]

  tab.click("Start over")
  tab.click("Route 3 via School")
  expect tab.texts(totals) == ["4 buses", "10 of 12", "1 of 3", "72"]
  tab.click("Route 3 via School: Rush only")
  expect tab.texts(totals) == ["4 buses", "12 of 12", "130 of 144", "1 of 3", "72"]
}

test "one fleet is counted for the whole day, however quiet noon is, and a phone shows its connections" {
  tab = open_plan(peakiest_plan())
  expect tab.texts(css(".fleet, .scoreboard dd"))
    == ["15 buses", "0 of 6", "150 of 288", "3 of 3", "144"]
  tab.resize(360, 800)
  expect tab.texts(css(".scoreboard dd")) == ["0 of 6", "150 of 288"]
}
