import json
import test_tabs { css, open_tab, wait }
import ../rules/plan { Plan }
import ../rules/samples { uneven_plan }
import ./helpers { enter }

with test_tabs

test "the step that tips a route over warns of it" {
  tab = open_tab("/")
  expect tab.count(css(".stepper .price")) == 0
  tab.click("Route 1 rest: more")
  expect tab.texts(css(".stepper button:last-child .price")) == ["+1 bus"]
  tab.click("Route 1 rest: more")
  expect tab.texts(css(".route-1 .pool")) == ["2 buses"]
}

test "a rest stops at 0, but a departure goes round the clock" {
  tab = open_tab("/")
  enter(tab, "Route 1 rest", " 0")
  expect tab.is_disabled("Route 1 rest: less")
  tab.click("Route 1 departure: less")
  expect tab.value("Route 1 departure") == "29"
}

test "an entry that isn't a whole number in range is turned down" {
  tab = open_tab("/")
  for entry in ["", "2.5", "16", "-1", "soon"] {
    enter(tab, "Route 1 rest", entry)
    expect tab.value("Route 1 rest") == "4"
    expect tab.has_text(css(".toast"), "Route 1 rest has to be a whole number from 0 to 15.")
    wait(10s)
    expect tab.count(css(".toast")) == 0
  }
}

test "every control on the cards sets its own part of the plan, and shows it" {
  tab = open_tab("/")
  choices = [
    "Route 1 via Supermarket",
    "Route 2 via Clinic",
    "Route 3 via School",
    "Route 1 every 20 minutes",
    "Route 2 every 60 minutes",
    "Route 3 every 15 minutes",
    "Link 2 + 3",
  ]
  numbers = [
    ("Route 1 rest", "6"), ("Route 2 rest", "9"), ("Route 3 rest", "3"), ("Route 1 departure", "7"),
    ("Route 2 departure", "41"), ("Route 3 departure", "13"), ("Changing time", "4"),
    ("Longest wait", "12"), ("First hour", "8"), ("Last hour", "17"),
  ]
  for name in choices { tab.click(name) }
  for (name, number) in numbers { enter(tab, name, number) }

  expect json.try_decode<Plan>(tab.stored(:local, "plan") else "") == uneven_plan()
  for name in choices { expect tab.is_checked(name) }
  for (name, number) in numbers { expect tab.value(name) == number }
}
