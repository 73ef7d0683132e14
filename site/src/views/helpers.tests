// What the page tests share.
import json
import test_tabs { BrowserTab, open_blank_tab }
import ../rules/plan { Plan }

// Opens the page as a clerk would who had saved this plan.
pub fn open_plan(plan: Plan) -> BrowserTab {
  tab = open_blank_tab()
  tab.store(:local, "plan", json.encode(plan))
  tab.visit("/")
  tab
}
