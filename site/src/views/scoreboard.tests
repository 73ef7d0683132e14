import test_tabs { css, open_tab }

with test_tabs

test "the clinic costs a bus and two connections, and a link wins the bus back" {
  tab = open_tab("/")
  expect tab.texts(css(".fleet, .scoreboard dd")) == ["3 buses", "12 of 12", "0 of 3", "72"]

  tab.click("Route 1 via Clinic")
  expect tab.texts(css(".fleet, .scoreboard dd")) == ["4 buses", "10 of 12", "1 of 3", "72"]
  expect tab.texts(css(".news > *"))
    == ["3 extra minutes cost a whole bus.", "Route 1 calls at the clinic."]
  expect tab.count(css(".coach")) == 4 and tab.count(css(".coach.new")) == 1

  tab.click("Link 1 + 2")
  expect tab.texts(css(".fleet, .news strong")) == ["3 buses", "That saves a whole bus."]
  expect tab.texts(css(".pool")) == ["2 buses shared with 2", "2 buses shared with 1", "1 bus"]
  expect tab.count(css(".coach.saved")) == 1
}

test "the riders' times and the hours change the totals" {
  tab = open_tab("/")
  for (name, number) in [
    ("Changing time", 6), ("Longest wait", 8), ("First hour", 9), ("Last hour", 16),
  ] {
    tab.type(name, "{number}")
    tab.press("enter")
  }

  expect tab.texts(css(".scoreboard dd")) == ["8 of 12", "0 of 3", "42"]
}
