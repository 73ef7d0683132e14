import test_tabs { css, open_tab }

with test_tabs

test "a click on a detour sends the line that way, and a second brings it back" {
  tab = open_tab("/")
  line = css(".line.route-2")
  direct = tab.attribute(line, "d") else ""
  expect not direct.contains("495.0 356.0")

  tab.click(css(".route-2.to-school circle"))
  expect tab.is_checked("Route 2 via School")
  expect (tab.attribute(line, "d") else "").contains("495.0 356.0")
  expect tab.texts(css(".place.served")) == ["School"]

  tab.click(css(".route-2.to-school circle"))
  expect tab.attribute(line, "d") == direct and tab.count(css(".place.served")) == 0
}

test "each detour is marked with the minutes that it adds" {
  expect open_tab("/").texts(css(".detour text")) == ["+3", "+4", "+6", "+4", "+5", "+2"]
}

test "a part-day detour is marked beside the direct road, and a click switches it off" {
  tab = open_tab("/")
  direct = tab.attribute(css(".line.route-2"), "d")
  for name in ["Route 1 via Clinic", "Route 2 via Clinic", "Route 2 via School"] { tab.click(name) }
  tab.click("Route 2 via Clinic: Outside the rush")
  tab.click("Route 2 via School: Rush only")
  expect tab.count(css(".detour.on")) == 3 and tab.count(css(".part-day")) == 2
  expect tab.texts(css(".route-2.to-clinic .when text")) == ["Outside", "the rush"]
  expect tab.texts(css(".route-2.to-school .when text")) == ["Rush", "only"]
  expect tab.attribute(css(".line.route-2"), "d") == direct
  expect tab.texts(css(".place.served")) == ["Clinic", "School"]

  tab.click(css(".route-2.to-school circle"))
  expect not tab.is_checked("Route 2 via School") and tab.count(css(".when")) == 1
}
