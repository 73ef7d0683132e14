// Undo and Redo, which desk.stet shares among tabs.
import json
import random
import test_tabs { BrowserTab, css, open_tab, wait }
import ../rules/plan { LongestWait, Plan }
import ../rules/samples { uneven_plan }
import ../views/helpers { link_to, open_plan }

with test_tabs

test "changes can be undone and redone, and so can starting over" {
  tab = open_tab("/")
  expect tab.is_disabled("Undo") and tab.is_disabled("Start over")
  tab.click("Route 1 via Clinic")
  tab.click("Link 1 + 2")
  tab.click("Undo")
  expect tab.texts(css(".fleet")) == ["4 buses"] and tab.is_checked("Link None")
  tab.click("Redo")
  tab.click("Start over")
  expect not tab.is_checked("Route 1 via Clinic")
  tab.click("Undo")
  expect tab.is_checked("Route 1 via Clinic") and tab.is_checked("Link 1 + 2")
}

test "two tabs work on one plan, and Undo in either takes back just the latest change" {
  (first, second) = (open_tab("/"), open_tab("/"))
  first.click("Route 1 via Clinic")
  second.click("Route 2 via School")
  wait(1s)
  expect first.is_checked("Route 2 via School") and second.is_checked("Route 1 via Clinic")
  first.click("Undo")
  wait(1s)
  for tab in [first, second] {
    expect tab.is_checked("Route 1 via Clinic") and not tab.is_checked("Route 2 via School")
  }

  second.click("Redo")
  expect second.is_checked("Route 2 via School")
}

test "a clerk who looks at a link in a new tab, and closes it, can get their own plan back" {
  own = open_plan(uneven_plan())
  open_tab(link_to(Plan { links: :all_three })).close()
  wait(1s)
  expect own.is_checked("Link All") and own.is_enabled("Undo")
  own.click("Undo")
  expect own.stored(:local, "plan") == json.encode(uneven_plan())
}

type Move = switch_clinic | start_over | open_link | undo | redo
type Visit = same_tab | reloaded | new_tab | reopened | first_tab

// Every move after every kind of visit, in an order that the seed picks.
fn session(seed: Int) -> List<(Visit, Move)> {
  var steps = Visit.all.flat_map(visit => Move.all.map(move => (visit, move)))
  var rng = random.new(seed)
  rng.shuffle(edit steps)
  steps
}

// What the cards show of the two things that a session changes.
fn shown(tab: BrowserTab) -> (Bool, Text) {
  (tab.is_checked("Route 1 via Clinic"), tab.value("Longest wait"))
}

test "however the clerk comes and goes, Undo leads back through all their plans" {
  set_time_limit(300s)
  var tabs: List<BrowserTab> = [open_plan(Plan { longest_wait: 30 })]
  var plans: List<(Bool, Text)> = [(false, "30")], at = 0
  for number, (visit, move) in session(each(0..4)) {
    match visit {
      :same_tab => {}
      :reloaded => tabs[0].reload()
      :new_tab => tabs.insert(0, open_tab("/"))
      :reopened => {
        for tab in tabs { tab.close() }
        tabs = [open_tab("/")]
      }
      :first_tab => tabs.reverse()
    }

    var next = copy plans[at]
    match move {
      :switch_clinic => {
        tabs[0].click("Route 1 via Clinic")
        next.0 = not next.0
      }
      :start_over => {
        if tabs[0].is_enabled("Start over") { tabs[0].click("Start over") }
        next = (false, "10")
      }
      :open_link => {
        tabs[0].visit(link_to(Plan { longest_wait: LongestWait(number + 1) }))
        next = (false, "{number + 1}")
      }
      :undo | :redo => {
        (button, wanted) = if move == :undo { ("Undo", at - 1) } else { ("Redo", at + 1) }
        expect tabs[0].is_enabled(button) == (0 <= wanted < plans.size)
        next = plans.get(wanted) else continue
        tabs[0].click(button)
        at = wanted
      }
    }

    if next != plans[at] {
      at += 1
      plans.truncate(at)
      plans.push(next)
    }

    wait(1s)
    for tab in tabs { expect shown(tab) == plans[at] }
  }

  for plan in reverse plans[..at] {
    expect tabs[0].is_enabled("Undo")
    tabs[0].click("Undo")
    expect shown(tabs[0]) == plan
  }

  expect tabs[0].is_disabled("Undo")
}
