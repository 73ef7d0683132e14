import test_tabs { css, open_tab }

with test_tabs

test "a timetable has the detour's stop, and only the connection that can be made" {
  tab = open_tab("/")
  tab.click("Route 1 via Clinic")
  expect tab.texts(css(".timetables .chosen thead th")).join(", ")
    == "Bus, Square, Library, Clinic, Chapel, Old Mill, Wharf, Bridge, Square, For 2, For 3"
  expect tab.texts(css(".timetables .chosen tbody tr:nth-child(2) > *")).join(" ")
    == "D 07:30 07:34 07:37 07:41 07:46 07:51 07:55 07:58 08:02 –"
  expect tab.count(css(".timetables .chosen tbody tr")) == 24

  tab.click(css("[role=tab]", text: "3 Station"))
  expect tab.texts(css(".timetables .chosen tbody tr:last-child > *")).join(" ")
    == "B 18:30 18:34 18:38 18:42 18:45 18:49 18:53 – –"
}

test "a bus's day shows its idle time, and gives way when the bus is no longer needed" {
  tab = open_tab("/")
  first_rows = css(".bus-days .chosen tbody tr:nth-child(-n + 2) > *")
  tab.click("Route 1 via Clinic")
  tab.click(css("[role=tab]", text: "Bus D"))
  expect tab.texts(first_rows)[..5] == ["1 Riverside", "07:30", "07:58", "08:02", "28 min"]

  tab.click("Link 1 + 2")
  expect tab.texts(css(".bus-days .chosen h3")) == ["Bus A"]
  expect tab.texts(first_rows).join(" ")
    == "1 Riverside 07:00 07:28 07:32 0 min 2 Hillside 07:32 07:53 07:57 3 min"
}
