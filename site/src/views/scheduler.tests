import test_tabs { css, open_tab }

with test_tabs

test "advice does what it says, and is one step to undo" {
  tab = open_tab("/")
  tab.click("Route 1 via Clinic")
  tab.click("Find a better plan")
  expect tab.texts(css(".suggestion .hint")) == ["Routes 1 + 2 are linked. Route 3 leaves at :01."]
  tab.click("Use 3 buses, 12 of 12 connections")
  expect tab.texts(css(".fleet, .scoreboard dd"))[..2] == ["3 buses", "12 of 12"]
  tab.click("Undo")
  expect tab.texts(css(".fleet, .scoreboard dd"))[..2] == ["4 buses", "10 of 12"]
}

test "an answer goes when the plan changes" {
  tab = open_tab("/")
  answer = "No other links or departure times would save a bus or add a connection."
  tab.click("Find a better plan")
  expect tab.is_visible(answer)
  tab.click("Route 1 via Clinic")
  expect not tab.is_visible(answer) and tab.is_visible("Find a better plan")
}

test "advice that can't make every connection says how many it makes" {
  tab = open_tab("/")
  tab.click("Route 1 every 60 minutes")
  tab.click("Route 1 via Clinic")
  tab.click("Find a better plan")
  tab.click("Use 3 buses, 8 of 10 connections")
  expect tab.texts(css(".fleet, .scoreboard dd"))[..2] == ["3 buses", "8 of 10"]
}
