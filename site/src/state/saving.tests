// What desk.stet keeps in the browser.
import json
import test_tabs { css, open_blank_tab, open_tab }
import ../rules/plan { Links, Plan }
import ../rules/samples { old_plan, uneven_plan }

with test_tabs

test "the plan outlasts a reload, and a damaged one gives way to the first plan" {
  tab = open_tab("/")
  tab.click("Route 1 via Clinic")
  tab.reload()
  expect tab.texts(css(".news")) == ["This plan needs 4 buses."]
  tab.store(:local, "plan", `{"changing_time":-4}`)
  tab.reload()
  expect tab.texts(css(".fleet")) == ["3 buses"] and tab.value("Changing time") == "3"
}

test "the page goes on working when nothing can be saved" {
  tab = open_tab("/")
  tab.set_storage_full(true)
  tab.click("Route 1 via Clinic")
  tab.click("Route 2 via Clinic")
  expect tab.texts(css(".fleet")) == ["5 buses"]
  for (button, fleet) in [("Undo", "4 buses"), ("Undo", "3 buses"), ("Redo", "4 buses")] {
    tab.click(button)
    expect tab.texts(css(".fleet")) == [fleet]
  }
}

test "a tab that missed another's change doesn't lose it" {
  button: Str = each("Link All", "Start over", "Undo")
  tab = open_tab("/")
  tab.click("Route 1 via Clinic")
  tab.store(:local, "plan", json.encode(uneven_plan()), is_heard: false)
  tab.click(button)
  tab.click(if button == "Undo" { "Redo" } else { "Undo" })
  expect tab.stored(:local, "plan") == json.encode(uneven_plan())
}

test "a plan and a history that were saved before the rushes open with the first rush settings" {
  tab = open_blank_tab()
  (past, future) =
    (old_plan.replace("one_and_two", "separate"), old_plan.replace("one_and_two", "all_three"))
  tab.store(:local, "plan", old_plan)
  tab.store(:local, "history", "\{\"past\":[{past}],\"future\":[{future}]\}")
  tab.visit("/")
  expect tab.is_checked("Link 1 + 2")
  steps: List<(Text, Links)> = [("Undo", :separate), ("Redo", :one_and_two), ("Redo", :all_three)]
  for (button, links) in steps {
    tab.click(button)
    expect tab.stored(:local, "plan")
      == json.encode(Plan { links }.after([:detour(:riverside_clinic, true)]))
  }
}
