// What the page tests share.
import json
import test_tabs { BrowserTab, css, open_blank_tab }
import ../rules/plan { Change, Plan, Service }
import ../rules/town { Detour }

// Opens the page as a clerk would who had saved this plan.
pub fn open_plan(plan: Plan) -> BrowserTab {
  tab = open_blank_tab()
  tab.store(:local, "plan", json.encode(plan))
  tab.visit("/")
  tab
}

pub fn link_to(plan: Plan) -> Text { "/#{json.encode(plan).percent_encode()}" }

pub fn enter(tab: BrowserTab, field: Str, text: Str) {
  tab.type(field, text)
  tab.press("enter")
}

// What the toasts say, newest first.
pub fn messages(tab: BrowserTab) -> List<Text> { tab.texts(css(".toast > span")) }

pub fn all_stored(tab: BrowserTab) -> List<(Text, Text?)> {
  tab.stored_keys(:local).sorted().map(key => (key, tab.stored(:local, key)))
}

// No two routes have a setting in common, and none is as it was at first. So a view that reads the
// wrong route or the wrong setting shows a wrong figure. The routes drive for 29, 27 and 28
// minutes.
pub fn uneven_plan() -> Plan {
  Plan {
    services: [
      Service { headway: 20, rest: 6, leaves_at: 7 },
      Service { headway: 60, rest: 9, leaves_at: 41 },
      Service { headway: 15, rest: 3, leaves_at: 13 },
    ],
    detours: Set.of([Detour.riverside_supermarket, :hillside_clinic, :station_school]),
    links: :two_and_three,
    changing_time: 4,
    longest_wait: 12,
    first_hour: 8,
    last_hour: 17,
  }
}

pub fn set_clock(tab: BrowserTab, hour: Int) { tab.type("Hour on the clock", "{hour}") }

// Every route is hourly but for the longest rushes, which have every detour. No plan gives the
// scheduler more to try.
pub fn peakiest_plan() -> Plan {
  service = Service { headway: 60, rush_headway: 10, rest: 15 }
  Plan {
    services: [service, Service { ..service, leaves_at: 2 }, service],
    first_hour: 5,
    last_hour: 23,
    morning_hours: 3,
    afternoon_hours: 3,
  }.after(Detour.all.map(detour => Change.detour_period(detour, :rush)))
}

// Route 1 goes via the clinic and is linked to route 2, as the page wrote it before the rushes.
pub const old_plan = `{"services":[{"headway":30,"rest":4,"leaves_at":0},`
  + `{"headway":30,"rest":4,"leaves_at":2},{"headway":30,"rest":4,"leaves_at":0}],`
  + `"detours":["riverside_clinic"],"links":"one_and_two",`
  + `"changing_time":3,"longest_wait":10,"first_hour":7,"last_hour":19}`
