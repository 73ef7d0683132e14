import test_tabs { BrowserTab, css, open_tab, wait }
import ../rules/plan { Plan }
import ../views/helpers { enter, link_to, messages }

with test_tabs

test "a warning shows once however often it's earned, and comes back once it has gone" {
  tab = open_tab("/")
  first = "Route 1 rest has to be a whole number from 0 to 15."
  second = "Route 2 rest has to be a whole number from 0 to 15."
  for _ in 0..3 { enter(tab, "Route 1 rest", "99") }
  expect messages(tab) == [first] and tab.value("Route 1 rest") == "4"
  enter(tab, "Route 2 rest", "99")
  expect messages(tab) == [second, first]
  wait(10s)
  expect messages(tab).is_empty()
  enter(tab, "Route 1 rest", "99")
  expect messages(tab) == [first]
}

test "repeating a message doesn't make it stay longer" {
  tab = open_tab("/")
  enter(tab, "Route 1 rest", "99")
  var seconds = 0
  while not messages(tab).is_empty() {
    wait(1s)
    seconds += 1
  }

  enter(tab, "Route 1 rest", "99")
  wait(1s * (seconds - 1))
  enter(tab, "Route 1 rest", "99")
  expect messages(tab).size == 1
  wait(1s)
  expect messages(tab).is_empty()
}

test "the notice about an opened link shows once for two links" {
  tab = open_tab("/")
  tab.visit(link_to(Plan { links: :all_three }))
  tab.visit(link_to(Plan { links: :one_and_two }))
  expect tab.is_checked("Link 1 + 2")
  expect messages(tab) == ["This is the plan from the link. Undo brings back the one before."]
}

// Ways in which the clerk can bring about the same message more than once.
type Cause = bad_number | copied_link | opened_link | damaged_link

fn bring_about(tab: BrowserTab, cause: Cause) {
  match cause {
    :bad_number => enter(tab, "Changing time", "soon")
    :copied_link => tab.click("Copy link")
    :opened_link => {
      wanted = if tab.value("Last hour") == "20" { 21 } else { 20 }
      tab.visit("/#" + "\{\"last_hour\":{wanted}\}".percent_encode())
    }
    :damaged_link => tab.visit("/#damaged")
  }
}

test "every message shows once beside the others, and again once it has been dismissed or has gone" {
  set_time_limit(120s)
  tab = open_tab("/")
  for count, cause in Cause.all {
    bring_about(tab, cause)
    expect messages(tab).size == count + 1
  }

  all = messages(tab)
  for cause in Cause.all {
    bring_about(tab, cause)
    expect messages(tab) == all
  }

  for at, cause in Cause.all {
    message = all[all.size - 1 - at]
    tab.click(css(".toast:last-child button"))
    expect not messages(tab).has(message)
    bring_about(tab, cause)
    expect messages(tab).sorted() == all.sorted()
  }

  wait(10s)
  expect messages(tab).is_empty()
  for cause in Cause.all { bring_about(tab, cause) }
  expect messages(tab) == all
}

test "a message that the pointer has kept on the page still shows once" {
  tab = open_tab("/")
  tab.visit("/#damaged")
  tab.hover(css(".toast"))
  wait(1m)
  expect messages(tab).size == 1
  tab.visit("/#damaged")
  expect messages(tab).size == 1
}
