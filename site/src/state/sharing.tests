import test_tabs { BrowserTab, css, open_tab }
import ../rules/samples { old_plan, peakiest_plan, uneven_plan }
import ../views/helpers { enter, messages, open_plan, set_clock }

with test_tabs

// Presses Copy link, and gives the link as an address that a test's tab can open.
fn copy_link_in(tab: BrowserTab) -> Text {
  tab.click("Copy link")
  "/#" + (tab.copied()?.cut('#').1 else panic("no link was copied"))
}

test "a link opens the plan for a friend, whose later changes outlast a reload" {
  tab = open_tab("/")
  tab.click("Route 1 via Clinic")
  friend = open_tab(copy_link_in(tab), browser: "phone")
  expect friend.is_checked("Route 1 via Clinic") and not friend.is_disabled("Undo")
  friend.click("Link All")
  friend.reload()
  expect friend.is_checked("Link All")
}

test "a link that was cut short leaves the plan alone" {
  tab = open_tab("/")
  tab.click("Route 1 via Clinic")
  tab.visit("/#%7B%22services")
  expect tab.is_checked("Route 1 via Clinic")
  expect tab.is_visible("That link has no plan that can be read, so yours is unchanged.")
}

test "a link carries every setting, and opening it again is nothing to undo" {
  tab = open_plan(uneven_plan())
  link = copy_link_in(tab)
  friend = open_tab(link, browser: "phone")
  expect friend.stored(:local, "plan") == json.encode(uneven_plan())
  tab.visit(link)
  expect tab.is_disabled("Undo")
}

test "a link carries the rushes' settings, and not the clock's hour" {
  plan = peakiest_plan()
    .after([:morning_start(5), :afternoon_start(18), :detour_period(:station_school, :usual)])
  tab = open_plan(plan)
  set_clock(tab, 8)
  friend = open_tab(copy_link_in(tab), browser: "phone")
  expect friend.stored(:local, "plan") == json.encode(plan)
  expect friend.value("Hour on the clock") == "12"
}

test "a link with an impossible rush setting is refused" {
  shared: Str = each(
    `{"services":[{"headway":30,"rush_headway":20},{},{}]}`,
    `{"services":[{"headway":30,"rush_headway":30},{},{}]}`,
    `{"only_in":[["station_school","rush"]]}`,
    `{"morning_hours":4}`,
  )
  tab = open_plan(uneven_plan())
  tab.visit("/#" + shared.percent_encode())
  expect messages(tab) == ["That link has no plan that can be read, so yours is unchanged."]
  expect tab.stored(:local, "plan") == json.encode(uneven_plan()) and tab.is_disabled("Undo")
}

// All that's on the sheets that are showing, as each one is chosen in turn.
fn every_sheet(tab: BrowserTab) -> List<Text> {
  var texts = List<Text>()
  for name in ["1 Riverside", "2 Hillside", "3 Station", "Bus A", "Bus B", "Bus C"] {
    tab.click(css("[role=tab]", text: name))
    texts.append(
      tab.texts(
        css(if name.starts_with("Bus") { ".bus-days .chosen" } else { ".timetables .chosen" })
      )
    )
  }

  texts
}

test "a link from before the rushes opens as a plan that doesn't vary" {
  set_time_limit(120s)
  tab = open_tab("/#" + old_plan.percent_encode())
  expect tab.is_checked("Route 1 via Clinic: All day")
  for number in 1..=3 { expect tab.is_checked("Route {number} the same in the rush") }
  expect tab.texts(css(".fleet, .scoreboard dd")) == ["3 buses", "10 of 12", "1 of 3", "72"]
  expect tab.texts(css(".bus-days .chosen tbody tr > *"))[0] == "1 Riverside via Clinic"

  history = tab.stored(:local, "history")
  set_clock(tab, 18)
  expect tab.texts(css(".scoreboard dd"))[0] == "5 of 12"
    and tab.stored(:local, "history") == history

  sheets = every_sheet(tab)
  enter(tab, "Morning rush start", "8")
  expect tab.value("Morning rush start") == "8" and every_sheet(tab) == sheets
}
