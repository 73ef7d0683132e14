// What the rules' tests share.
import random
import ./plan { Change, Links, MinutePast, MorningHour, Period, Plan, Rest, RushHours, headways }
import ./roster { Roster }
import ./town { Detour, Route }

// The plan without whatever makes it vary.
pub fn steady(plan: Plan) -> Plan {
  Plan { ..plan, only_in: Map() }.after(Route.all.map(route => Change.rush_headway(route, none)))
}

pub fn roster_after(changes: [Change]) -> Roster { Roster(Plan {}.after(changes)) }

// Few plans have an overlap, so these lean toward a frequent rush and detours outside it.
pub fn rushed_plan(edit rng: random.Rng) -> Plan {
  var changes: List<Change> = [
    :links(Links.all[rng.below(5)]),
    :morning_start(MorningHour(5 + rng.below(4))),
    :afternoon_hours(RushHours(rng.below(4))),
  ]
  minute = rng.below(50)
  for route in Route.all {
    changes.push(:headway(route, headways[2 + rng.below(3)]))
    changes.push(:rush_headway(route, headways[rng.below(2)]))
    changes.push(:rest(route, Rest(rng.below(8))))
    changes.push(:leaves_at(route, MinutePast(minute + rng.below(3))))
  }

  periods: List<Period?> = [none, :rush, :usual, :usual, :usual, :usual]
  for detour in Detour.all { changes.push(:detour_period(detour, periods[rng.below(6)])) }
  Plan {}.after(changes)
}
