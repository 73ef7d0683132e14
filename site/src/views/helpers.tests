// The steps and questions that the page tests share.
import json
import test_tabs { BrowserTab, css, open_blank_tab }
import ../rules/plan { Plan }

// Opens the page as a clerk would who had saved this plan.
pub fn open_plan(plan: Plan) -> BrowserTab {
  tab = open_blank_tab()
  tab.store(:local, "plan", json.encode(plan))
  tab.visit("/")
  tab
}

pub fn link_to(plan: Plan) -> Text { "/#{json.encode(plan).percent_encode()}" }

pub fn enter(tab: BrowserTab, field: Str, text: Str) {
  tab.type(field, text)
  tab.press("enter")
}

// What the toasts say, newest first.
pub fn messages(tab: BrowserTab) -> List<Text> { tab.texts(css(".toast > span")) }

pub fn all_stored(tab: BrowserTab) -> List<(Text, Text?)> {
  tab.stored_keys(:local).sorted().map(key => (key, tab.stored(:local, key)))
}

pub fn set_clock(tab: BrowserTab, hour: Int) { tab.type("Hour on the clock", "{hour}") }
