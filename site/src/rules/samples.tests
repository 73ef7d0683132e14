// The plans that several files' tests share.
import random
import ./plan {
  Change, Links, MinutePast, MorningHour, Period, Plan, Rest, RushHours, Service, headways,
}
import ./roster { Roster }
import ./town { Detour, Route }

// The plan without whatever makes it vary.
pub fn steady(plan: Plan) -> Plan {
  Plan { ..plan, only_in: Map() }.after(Route.all.map(route => Change.rush_headway(route, none)))
}

pub fn roster_after(changes: [Change]) -> Roster { Roster(Plan {}.after(changes)) }

// Few plans have an overlap, so these lean toward a frequent rush and detours outside it.
pub fn rushed_plan(edit rng: random.Rng) -> Plan {
  var changes: List<Change> = [
    :links(Links.all[rng.below(5)]),
    :morning_start(MorningHour(5 + rng.below(4))),
    :afternoon_hours(RushHours(rng.below(4))),
  ]
  minute = rng.below(50)
  for route in Route.all {
    changes.push(:headway(route, headways[2 + rng.below(3)]))
    changes.push(:rush_headway(route, headways[rng.below(2)]))
    changes.push(:rest(route, Rest(rng.below(8))))
    changes.push(:leaves_at(route, MinutePast(minute + rng.below(3))))
  }

  periods: List<Period?> = [none, :rush, :usual, :usual, :usual, :usual]
  for detour in Detour.all { changes.push(:detour_period(detour, periods[rng.below(6)])) }
  Plan {}.after(changes)
}

// Outside the rush, route 1's trip and rest take 33 minutes. In it they take 29, every 10.
pub fn overlapping_plan(leaves_at: MinutePast) -> Plan {
  Plan {}.after([
    :rush_headway(:riverside, 10),
    :leaves_at(:riverside, leaves_at),
    :detour_period(:riverside_supermarket, :usual),
  ])
}

// Route 2 takes both of its detours in the rush. They're switched on in the opposite order to the
// one in which they're driven, so that a sheet can't list them rightly by chance.
pub fn rush_detours_plan() -> Plan {
  Plan {}.after([:detour_period(:hillside_school, :rush), :detour_period(:hillside_clinic, :rush)])
}

// Route 2 also runs every 10 minutes then, so three more buses come out for each rush.
pub fn heavy_rush_plan() -> Plan { rush_detours_plan().after([:rush_headway(:hillside, 10)]) }

// Routes 1 and 2 are hourly and take turns, until route 1's rush has them both leave at half past.
pub fn turn_taking_plan() -> Plan {
  Plan {}.after([
    :headway(:riverside, 60), :rush_headway(:riverside, 30), :headway(:hillside, 60),
    :leaves_at(:hillside, 30), :links(:one_and_two),
  ])
}

// No two routes have a setting in common, and none is as it was at first. So a view that reads the
// wrong route or the wrong setting shows a wrong figure. The routes drive for 29, 27 and 28
// minutes.
pub fn uneven_plan() -> Plan {
  Plan {
    services: [
      Service { headway: 20, rest: 6, leaves_at: 7 },
      Service { headway: 60, rest: 9, leaves_at: 41 },
      Service { headway: 15, rest: 3, leaves_at: 13 },
    ],
    detours: Set.of([Detour.riverside_supermarket, :hillside_clinic, :station_school]),
    links: :two_and_three,
    changing_time: 4,
    longest_wait: 12,
    first_hour: 8,
    last_hour: 17,
  }
}

// Every route is hourly but for the longest rushes, which have every detour. No plan gives the
// scheduler more to try.
pub fn peakiest_plan() -> Plan {
  service = Service { headway: 60, rush_headway: 10, rest: 15 }
  Plan {
    services: [service, Service { ..service, leaves_at: 2 }, service],
    first_hour: 5,
    last_hour: 23,
    morning_hours: 3,
    afternoon_hours: 3,
  }.after(Detour.all.map(detour => Change.detour_period(detour, :rush)))
}

// Route 1 goes via the clinic and is linked to route 2, as the page wrote it before the rushes.
pub const old_plan = `{"services":[{"headway":30,"rest":4,"leaves_at":0},`
  + `{"headway":30,"rest":4,"leaves_at":2},{"headway":30,"rest":4,"leaves_at":0}],`
  + `"detours":["riverside_clinic"],"links":"one_and_two",`
  + `"changing_time":3,"longest_wait":10,"first_hour":7,"last_hour":19}`
