import json
import random
import test_tabs { BrowserTab, css, open_tab, wait }
import ../rules/plan { Links, LongestWait, Plan }
import ./helpers { enter, messages, open_plan, peakiest_plan, set_clock, uneven_plan }

with test_tabs

fn link_to(plan: Plan) -> Text { "/#{json.encode(plan).percent_encode()}" }

test "changes can be undone and redone, and so can starting over" {
  tab = open_tab("/")
  expect tab.is_disabled("Undo") and tab.is_disabled("Start over")
  tab.click("Route 1 via Clinic")
  tab.click("Link 1 + 2")
  tab.click("Undo")
  expect tab.texts(css(".fleet")) == ["4 buses"] and tab.is_checked("Link None")
  tab.click("Redo")
  tab.click("Start over")
  expect not tab.is_checked("Route 1 via Clinic")
  tab.click("Undo")
  expect tab.is_checked("Route 1 via Clinic") and tab.is_checked("Link 1 + 2")
}

test "the plan outlasts a reload, and a damaged one gives way to the first plan" {
  tab = open_tab("/")
  tab.click("Route 1 via Clinic")
  tab.reload()
  expect tab.texts(css(".news")) == ["This plan needs 4 buses."]
  tab.store(:local, "plan", `{"changing_time":-4}`)
  tab.reload()
  expect tab.texts(css(".fleet")) == ["3 buses"] and tab.value("Changing time") == "3"
}

test "the page goes on working when nothing can be saved" {
  tab = open_tab("/")
  tab.set_storage_full(true)
  tab.click("Route 1 via Clinic")
  tab.click("Route 2 via Clinic")
  expect tab.texts(css(".fleet")) == ["5 buses"]
  for (button, fleet) in [("Undo", "4 buses"), ("Undo", "3 buses"), ("Redo", "4 buses")] {
    tab.click(button)
    expect tab.texts(css(".fleet")) == [fleet]
  }
}

test "two tabs work on one plan, and Undo in either takes back just the latest change" {
  (first, second) = (open_tab("/"), open_tab("/"))
  first.click("Route 1 via Clinic")
  second.click("Route 2 via School")
  wait(1s)
  expect first.is_checked("Route 2 via School") and second.is_checked("Route 1 via Clinic")
  first.click("Undo")
  wait(1s)
  for tab in [first, second] {
    expect tab.is_checked("Route 1 via Clinic") and not tab.is_checked("Route 2 via School")
  }

  second.click("Redo")
  expect second.is_checked("Route 2 via School")
}

test "a tab that missed another's change doesn't lose it" {
  button: Str = each("Link All", "Start over", "Undo")
  tab = open_tab("/")
  tab.click("Route 1 via Clinic")
  tab.store(:local, "plan", json.encode(uneven_plan()), is_heard: false)
  tab.click(button)
  tab.click(if button == "Undo" { "Redo" } else { "Undo" })
  expect tab.stored(:local, "plan") == json.encode(uneven_plan())
}

test "a link opens the plan for a friend, whose later changes outlast a reload" {
  tab = open_tab("/")
  tab.click("Route 1 via Clinic")
  tab.click("Copy link")
  link = tab.copied() else ""
  friend = open_tab("/#" + (link.cut('#').1 else ""), browser: "phone")
  expect friend.is_checked("Route 1 via Clinic") and not friend.is_disabled("Undo")
  friend.click("Link All")
  friend.reload()
  expect friend.is_checked("Link All")
}

test "a link that was cut short leaves the plan alone" {
  tab = open_tab("/")
  tab.click("Route 1 via Clinic")
  tab.visit("/#%7B%22services")
  expect tab.is_checked("Route 1 via Clinic")
  expect tab.is_visible("That link has no plan that can be read, so yours is unchanged.")
}

test "the notice about an opened link shows once for two links" {
  tab = open_tab("/")
  tab.visit(link_to(Plan { links: :all_three }))
  tab.visit(link_to(Plan { links: :one_and_two }))
  expect tab.is_checked("Link 1 + 2")
  expect messages(tab) == ["This is the plan from the link. Undo brings back the one before."]
}

test "a link carries every setting, and opening it again is nothing to undo" {
  tab = open_plan(uneven_plan())
  tab.click("Copy link")
  link = "/#" + ((tab.copied() else "").cut('#').1 else "")
  friend = open_tab(link, browser: "phone")
  expect friend.stored(:local, "plan") == json.encode(uneven_plan())
  tab.visit(link)
  expect tab.is_disabled("Undo")
}

test "a clerk who looks at a link in a new tab, and closes it, can get their own plan back" {
  own = open_plan(uneven_plan())
  open_tab(link_to(Plan { links: :all_three })).close()
  wait(1s)
  expect own.is_checked("Link All") and own.is_enabled("Undo")
  own.click("Undo")
  expect own.stored(:local, "plan") == json.encode(uneven_plan())
}

test "a link carries the rushes' settings, and not the clock's hour" {
  plan = peakiest_plan()
    .after([:morning_start(5), :afternoon_start(18), :detour_period(:station_school, :usual)])
  tab = open_plan(plan)
  set_clock(tab, 8)
  tab.click("Copy link")
  friend = open_tab("/#" + ((tab.copied() else "").cut('#').1 else ""), browser: "phone")
  expect friend.stored(:local, "plan") == json.encode(plan)
  expect friend.value("Hour on the clock") == "12"
}

test "a link with an impossible rush setting is refused" {
  shared: Str = each(
    `{"services":[{"headway":30,"rush_headway":20},{},{}]}`,
    `{"services":[{"headway":30,"rush_headway":30},{},{}]}`,
    `{"only_in":[["station_school","rush"]]}`,
    `{"morning_hours":4}`,
  )
  tab = open_plan(uneven_plan())
  tab.visit("/#" + shared.percent_encode())
  expect messages(tab) == ["That link has no plan that can be read, so yours is unchanged."]
  expect tab.stored(:local, "plan") == json.encode(uneven_plan()) and tab.is_disabled("Undo")
}

// Route 1 goes via the clinic and is linked to route 2, as the page wrote it before the rushes.
const old_plan = `{"services":[{"headway":30,"rest":4,"leaves_at":0},`
  + `{"headway":30,"rest":4,"leaves_at":2},{"headway":30,"rest":4,"leaves_at":0}],`
  + `"detours":["riverside_clinic"],"links":"one_and_two",`
  + `"changing_time":3,"longest_wait":10,"first_hour":7,"last_hour":19}`

// All that's on the sheets that are showing, as each one is chosen in turn.
fn every_sheet(tab: BrowserTab) -> List<Text> {
  var texts = List<Text>()
  for name in ["1 Riverside", "2 Hillside", "3 Station", "Bus A", "Bus B", "Bus C"] {
    tab.click(css("[role=tab]", text: name))
    texts.append(
      tab.texts(
        css(if name.starts_with("Bus") { ".bus-days .chosen" } else { ".timetables .chosen" })
      )
    )
  }

  texts
}

test "a link from before the rushes opens as a plan that doesn't vary" {
  set_time_limit(120s)
  tab = open_tab("/#" + old_plan.percent_encode())
  expect tab.is_checked("Route 1 via Clinic: All day")
  for number in 1..=3 { expect tab.is_checked("Route {number} the same in the rush") }
  expect tab.texts(css(".fleet, .scoreboard dd")) == ["3 buses", "10 of 12", "1 of 3", "72"]
  expect tab.texts(css(".bus-days .chosen tbody tr > *"))[0] == "1 Riverside via Clinic"

  history = tab.stored(:local, "history")
  set_clock(tab, 18)
  expect tab.texts(css(".scoreboard dd"))[0] == "5 of 12"
    and tab.stored(:local, "history") == history

  sheets = every_sheet(tab)
  enter(tab, "Morning rush start", "8")
  expect tab.value("Morning rush start") == "8" and every_sheet(tab) == sheets
}

test "a plan and a history that were saved before the rushes open with the first rush settings" {
  tab = test_tabs.open_blank_tab()
  (past, future) =
    (old_plan.replace("one_and_two", "separate"), old_plan.replace("one_and_two", "all_three"))
  tab.store(:local, "plan", old_plan)
  tab.store(:local, "history", "\{\"past\":[{past}],\"future\":[{future}]\}")
  tab.visit("/")
  expect tab.is_checked("Link 1 + 2")
  steps: List<(Text, Links)> = [("Undo", :separate), ("Redo", :one_and_two), ("Redo", :all_three)]
  for (button, links) in steps {
    tab.click(button)
    expect tab.stored(:local, "plan")
      == json.encode(Plan { links }.after([:detour(:riverside_clinic, true)]))
  }
}

type Move = switch_clinic | start_over | open_link | undo | redo
type Visit = same_tab | reloaded | new_tab | reopened | first_tab

// Every move after every kind of visit, in an order that the seed picks.
fn session(seed: Int) -> List<(Visit, Move)> {
  var steps = Visit.all.flat_map(visit => Move.all.map(move => (visit, move)))
  var rng = random.new(seed)
  rng.shuffle(edit steps)
  steps
}

// What the cards show of the two things that a session changes.
fn shown(tab: BrowserTab) -> (Bool, Text) {
  (tab.is_checked("Route 1 via Clinic"), tab.value("Longest wait"))
}

test "however the clerk comes and goes, Undo leads back through all their plans" {
  set_time_limit(300s)
  var tabs: List<BrowserTab> = [open_plan(Plan { longest_wait: 30 })]
  var plans: List<(Bool, Text)> = [(false, "30")], at = 0
  for number, (visit, move) in session(each(0..4)) {
    match visit {
      :same_tab => {}
      :reloaded => tabs[0].reload()
      :new_tab => tabs.insert(0, open_tab("/"))
      :reopened => {
        for tab in tabs { tab.close() }
        tabs = [open_tab("/")]
      }
      :first_tab => tabs.reverse()
    }

    var next = copy plans[at]
    match move {
      :switch_clinic => {
        tabs[0].click("Route 1 via Clinic")
        next.0 = not next.0
      }
      :start_over => {
        if tabs[0].is_enabled("Start over") { tabs[0].click("Start over") }
        next = (false, "10")
      }
      :open_link => {
        tabs[0].visit(link_to(Plan { longest_wait: LongestWait(number + 1) }))
        next = (false, "{number + 1}")
      }
      :undo | :redo => {
        (button, wanted) = if move == :undo { ("Undo", at - 1) } else { ("Redo", at + 1) }
        expect tabs[0].is_enabled(button) == (0 <= wanted < plans.size)
        next = plans.get(wanted) else continue
        tabs[0].click(button)
        at = wanted
      }
    }

    if next != plans[at] {
      at += 1
      plans.truncate(at)
      plans.push(next)
    }

    wait(1s)
    for tab in tabs { expect shown(tab) == plans[at] }
  }

  for plan in reverse plans[..at] {
    expect tabs[0].is_enabled("Undo")
    tabs[0].click("Undo")
    expect shown(tabs[0]) == plan
  }

  expect tabs[0].is_disabled("Undo")
}
