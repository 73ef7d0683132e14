import test_tabs { css, open_tab }
import ../rules/plan { Plan }
import ./helpers { link_to, set_clock }

with test_tabs

test "a request that's met keeps its stamp" {
  tab = open_tab("/")
  expect tab.texts(css(".tally")) == ["0 of 5 approved"]
  tab.click("Route 2 via School")
  expect tab.is_visible("The council approves: The school run.")
  tab.click("Start over")
  tab.reload()
  expect tab.texts(css(".tally")) == ["1 of 5 approved"] and tab.count(css(".school .stamp")) == 1
}

test "a plan from a link earns its stamp, and Undo doesn't take it back" {
  tab = open_tab(link_to(Plan {}.after([:detour(:hillside_school, true)])))
  tab.click("Undo")
  expect not tab.is_checked("Route 2 via School") and tab.count(css(".school .stamp")) == 1
}

test "the council won't have a rest cut short" {
  tab = open_tab("/")
  tab.click("Route 1 rest: less")
  tab.click("Route 2 via School")
  expect tab.count(css(".stamp")) == 0
  expect tab.texts(css(".school li:not(.met)"))
    == ["Not yet: Rest 4 min, 3 to change, wait 10 at most"]
}

test "the council goes by noon, whatever the clock shows, and says so if the plan varies" {
  tab = open_tab("/")
  set_clock(tab, 18)
  tab.click("Route 3 via Supermarket")
  expect not tab.has_text(css(".requests"), "noon’s connections")
  tab.click("Route 3 via Supermarket: Rush only")
  expect tab.has_text(css(".requests"), "noon’s connections")
  tab.click("Route 2 via School")
  expect tab.texts(css(".scoreboard dd"))[0] == "6 of 12" and tab.count(css(".school .stamp")) == 1
}
