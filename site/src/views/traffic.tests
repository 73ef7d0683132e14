import test_tabs { css, open_tab, wait }
import ../rules/plan { Plan }
import ../rules/samples { heavy_rush_plan }
import ./helpers { open_plan }

with test_tabs

test "the buses are where the timetable says" {
  tab = open_tab("/")
  tab.click("Route 1 via Clinic")
  tab.type("Time of day", "{7 * 60 + 7}")
  expect tab.attribute(css(".bus.route-1"), "transform") == "translate(286.0 100.0)"

  // At 07:31, A is resting, D has had to take its next trip, and C leaves in a minute.
  tab.type("Time of day", "{7 * 60 + 31}")
  expect tab.texts(css(".bus.parked")) == ["A", "C"] and tab.texts(css(".bus.route-1")) == ["D"]
  expect tab.attribute(css(".hand"), "transform") == "rotate(186.0)"
}

test "the day runs, pauses, stops at the last arrival, and runs again from the start" {
  tab = open_tab("/")
  tab.set_frame_rate(10)
  tab.click("Run the day")
  wait(2.25s)
  tab.click("Pause")
  wait(1s)
  expect tab.texts(css(".playback b")) == ["07:18"]

  tab.type("Time of day", "{18 * 60 + 54}")
  tab.click("Run the day")
  wait(1s)
  expect tab.texts(css(".playback b")) == ["18:55"] and tab.count(css(".bus.parked")) == 3
  tab.click("Run the day")
  expect tab.texts(css(".playback b")) == ["07:00"]
}

test "a later start takes the time of day with it" {
  tab = open_tab("/")
  tab.click("First hour: more")
  expect tab.texts(css(".playback b")) == ["08:00"]
}

test "a bus is on the road from the minute that it leaves until the minute that it's back" {
  tab = open_tab("/")
  for (minute, on_the_road) in [(1, 0), (2, 1), (22, 1), (23, 0)] {
    tab.type("Time of day", "{7 * 60 + minute}")
    expect tab.count(css(".bus.route-2")) == on_the_road
  }
}

test "between the rushes, the extra bus stays parked while the first makes every trip" {
  tab = open_plan(Plan {}.after([:rush_headway(:riverside, 15)]))
  for minute in [10, 40] {
    tab.type("Time of day", "{12 * 60 + minute}")
    expect tab.texts(css(".bus.route-1")) == ["A"] and tab.texts(css(".bus.parked")) == ["D"]
  }
}

test "each bus follows its own trip's road, though the rush has ended" {
  tab = open_plan(heavy_rush_plan())

  // F left at 08:52, and calls at the clinic and the school. C left at 09:02, and goes straight on.
  for (minute, bus, point) in [
    (0, "F", "354.0 100.0"), (16, "F", "495.0 356.0"), (9, "C", "485.0 55.0"),
  ] {
    tab.type("Time of day", "{9 * 60 + minute}")
    expect tab.attribute(css(".bus.route-2", text: bus), "transform") == "translate({point})"
  }
}
