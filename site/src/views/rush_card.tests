import json
import test_tabs { css, open_tab }
import ../rules/plan { Plan }
import ./helpers { enter, messages }

with test_tabs

test "each of the rushes' numbers sets its own part of the plan, and the card shows them as cut" {
  tab = open_tab("/")
  spans = css(".rush-card .hint")
  expect tab.texts(spans) == ["07:00 to 09:00 and 15:00 to 17:00"]

  numbers = [
    ("Morning rush start", "5"),
    ("Morning rush length", "3"),
    ("Afternoon rush start", "18"),
    ("Afternoon rush length", "1"),
  ]
  for (name, number) in numbers { enter(tab, name, number) }
  for (name, number) in numbers { expect tab.value(name) == number }
  expect json.try_decode<Plan>(tab.stored(:local, "plan") else "")
    == Plan { morning_start: 5, morning_hours: 3, afternoon_start: 18, afternoon_hours: 1 }
  expect tab.texts(spans) == ["07:00 to 08:00 and 18:00 to 19:00"]

  tab.click("First hour: more")
  tab.click("Last hour: less")
  expect tab.texts(spans) == ["None in the day’s hours"]
}

test "a rush of 4 hours gets a warning, and changes nothing" {
  tab = open_tab("/")
  enter(tab, "Afternoon rush length", "4")
  expect messages(tab) == ["Afternoon rush length has to be a whole number from 0 to 3."]
  expect tab.value("Afternoon rush length") == "2" and tab.is_disabled("Undo")
}
