import test_tabs { BrowserTab, css, open_tab, wait }
import ../rules/plan { Plan }
import ../rules/samples { heavy_rush_plan, uneven_plan }
import ./helpers { all_stored, enter, open_plan, set_clock }

with test_tabs

test "the clock has each route's minutes, and a thread for every connection" {
  tab = open_tab("/")
  expect tab.texts(css(".departure")) == ["00", "30", "02", "32", "00", "30"]
  expect tab.count(css(".thread")) == 12 and tab.count(css(".rest.late")) == 0
  expect tab.texts(css(".pairings .met b"))
    == ["7 min", "5 min", "7 min", "7 min", "7 min", "9 min"]
}

test "a change that's one minute short has no thread, until it's given that minute" {
  tab = open_tab("/")
  tab.click("Route 1 via Clinic")
  expect tab.count(css(".thread.from-1.to-3")) == 0
  expect tab.texts(css(".pairings .missed > *")) == ["1", "3", "1 min short"]
  tab.click("Route 3 departure: more")
  expect tab.count(css(".thread.from-1.to-3")) == 2
}

test "a rest that runs past a departure is marked until a link makes up for it" {
  tab = open_tab("/")
  tab.click("Route 1 via Clinic")
  tab.click("Link 1 + 3")
  expect tab.count(css(".rest.late")) == 2 and tab.count(css(".route-1 .rest.late")) == 2
  tab.click("Link 1 + 2")
  expect tab.count(css(".rest.late")) == 0
}

test "only some buses meet an hourly route, and its thread runs from :25 to :32" {
  tab = open_tab("/")
  tab.click("Route 1 every 60 minutes")
  expect tab.texts(css(".pairings .mixed b")) == ["1 of 2 work", "1 of 2 work"]

  // 25 minutes is 150 degrees round a ring of radius 178, and 32 is 192 round one of 138.
  thread = tab.attribute(css(".thread.from-1.to-2"), "d") else ""
  expect thread.starts_with("M89.0 154.2") and thread.ends_with("L-28.7 135.0")
  expect tab.attribute(css(".route-1 .arrival"), "transform") == "translate(89.0 154.2)"
  expect (tab.attribute(css(".route-1 .rest"), "d") else "").ends_with("L18.6 177.0")
}

test "a wait that's too long isn't a connection" {
  tab = open_tab("/")
  for _ in 0..2 { tab.click("Longest wait: less") }
  expect tab.texts(css(".pairings .missed b")) == ["9 min wait"]
  expect tab.count(css(".thread")) == 10
}

test "pointing at a pair of routes picks out their threads" {
  tab = open_tab("/")
  tab.hover(css(".pairings li:first-child"))
  expect tab.count(css(".dimmed")) == 10 and tab.count(css(".dimmed.from-1.to-2")) == 0
  tab.hover(css("h1"))
  expect tab.count(css(".dimmed")) == 0
}

test "an uneven plan has just its six threads, each from its own arrival to its own departure" {
  tab = open_plan(uneven_plan())
  expect tab.texts(css(".departure")) == ["07", "27", "47", "41", "13", "28", "43", "58"]
  expect tab.texts(css(".pairings b"))
    == ["1 of 3 work", "2 of 3 work", "19 min wait", "5 min", "2 of 4 work", "4 min short"]

  threads: List<(Route, Int, Route, Int)> = [
    (:riverside, 16, :station, 28),
    (:riverside, 36, :hillside, 41),
    (:riverside, 36, :station, 43),
    (:hillside, 8, :station, 13),
    (:station, 41, :riverside, 47),
    (:station, 56, :riverside, 60 + 7),
  ]
  expect tab.count(css(".thread")) == threads.size
  for (from, arrives, to, leaves) in threads {
    expect tab.count(css(".thread[d='{dial.sweep(from, arrives, to, leaves)}']")) == 1
  }

  expect tab.attribute(css(".route-2 .rest"), "d") == dial.sweep(:hillside, 8, :hillside, 17)
  expect tab.name_of(css(".route-2 .arrival")) == "Route 2 arrives at :08"
}

test "riders who need longer to change than they'll wait aren't said to be minutes short" {
  tab = open_plan(Plan { changing_time: 10, longest_wait: 8 })
  why = "Nothing can connect, since riders need 10 minutes to change and wait only 8."
  expect tab.texts(css(".pairings .missed b")) == List.filled(6, Text("can’t work"))
  expect tab.is_visible(why)

  // With just enough time, moving a departure helps again.
  for _ in 0..2 { tab.click("Longest wait: more") }
  expect tab.texts(css(".pairings b"))[0] == "3 min short"
  expect not tab.has_text(css("main"), "Nothing can connect")
}

fn hourly(tab: BrowserTab) -> Text { tab.texts(css(".scoreboard dd"))[0] }

test "the clock shows the rush's extra departures only in a rush hour" {
  tab = open_plan(Plan {}.after([:rush_headway(:riverside, 15)]))
  expect tab.value("Hour on the clock") == "12" and hourly(tab) == "12 of 12"
  expect tab.texts(css(".route-1 .departure")) == ["00", "30"]
  expect tab.texts(css(".hour option"))[1..3] == ["08:00 to 09:00, rush", "09:00 to 10:00"]
  set_clock(tab, 8)
  expect hourly(tab) == "12 of 16" and tab.texts(css(".pairings b"))[0] == "2 of 4 work"
  expect tab.texts(css(".route-1 .departure")) == ["00", "15", "30", "45"]
  expect tab.count(css(".thread")) == 12
}

test "a detour for the rush only is a minute short in the rush only" {
  tab = open_plan(Plan {}.after([:detour_period(:station_school, :rush)]))
  set_clock(tab, 8)
  expect hourly(tab) == "10 of 12" and tab.count(css(".route-3 .rest.late")) == 2
  expect tab.texts(css(".pairings .missed > *")) == ["3", "1", "1 min short"]
  set_clock(tab, 9)
  expect hourly(tab) == "12 of 12" and tab.count(css(".rest.late")) == 0
}

test "the hour after a rush has the arrivals of the rush's last trips" {
  tab = open_plan(heavy_rush_plan())
  set_clock(tab, 9)
  expect hourly(tab) == "14 of 18" and tab.texts(css(".route-2 .departure")) == ["02", "32"]
  expect tab.count(css(".route-2 .arrival")) == 5 and tab.count(css(".route-2 .rest")) == 5
  for (minute, count) in [(3, 1), (13, 1), (23, 2), (53, 1)] {
    place = "translate({dial.on_ring(:hillside, minute).pair()})"
    expect tab.count(css(".route-2 .arrival[transform='{place}']")) == count
  }
}

test "a pair says so if the day's first or last hour has no bus for it" {
  tab = open_plan(Plan {}.after([
    :headway(:riverside, 60), :leaves_at(:riverside, 40), :headway(:station, 60),
  ]))
  set_clock(tab, 7)
  expect tab.texts(css(".pairings b"))[..2] == ["no bus", "no bus"]
  expect tab.count(css(".route-1 .arrival")) == 0
  set_clock(tab, 18)
  expect tab.texts(css(".pairings b"))[..2] == ["27 min wait", "no bus"]

  enter(tab, "Longest wait", "2")
  expect tab.texts(css(".pairings b")) == List.filled(6, Text("can’t work"))
}

test "the clock's hour stays inside the day, and is neither saved nor undone" {
  tab = open_tab("/")
  expect tab.count(css(".hour option")) == 12 and not tab.has_text(css(".hour"), "rush")
  at_first = all_stored(tab)
  set_clock(tab, 18)
  expect all_stored(tab) == at_first and tab.is_disabled("Undo")
  enter(tab, "Last hour", "16")
  expect tab.value("Hour on the clock") == "15" and hourly(tab) == "6 of 12"
  tab.click("Undo")
  expect tab.value("Hour on the clock") == "18"
  set_clock(tab, 7)
  enter(tab, "First hour", "9")
  expect tab.value("Hour on the clock") == "9"
  tab.reload()
  expect tab.value("Hour on the clock") == "12"
}

test "each tab has its own hour" {
  (first, second) = (open_tab("/"), open_tab("/"))
  set_clock(first, 8)
  wait(1s)
  expect first.value("Hour on the clock") == "8" and second.value("Hour on the clock") == "12"
}

test "the clock's middle has just the minute, and the slider has the full time" {
  tab = open_tab("/")
  times = css(".playback b, .dial .time")
  expect tab.value("Hour on the clock") == "12" and tab.texts(times) == ["07:12", ":12"]
  tab.type("Time of day", "{8 * 60 + 5}")
  expect tab.texts(times) == ["08:05", ":05"]
  expect tab.attribute(css(".hand"), "transform") == "rotate(30.0)"
  set_clock(tab, 8)
  expect tab.texts(times) == ["08:05", ":05"]
}
