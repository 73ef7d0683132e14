import ./plan { Change, Period }
import ./town { Route }

fn met_by(changes: [Change]) -> List<Request> {
  plan = Plan {}.after(changes)
  Request.all.filter(request => request.is_met(plan, noon_score(plan)))
}

test "every request can be met, and none is at the start" {
  clinic = Change.detour(:riverside_clinic, true)
  school = Change.detour(:hillside_school, true)
  everywhere: List<Change> = [
    clinic,
    school,
    :detour(:station_supermarket, true),
    :links(:all_three),
  ]
  hourly = Route.all.map(route => Change.headway(route, 60))
  frequent = Route.all.map(route => Change.headway(route, 20))

  expect met_by([]).is_empty()
  expect met_by([school]) == [Request.school]
  expect met_by([clinic, :links(:one_and_two), :leaves_at(:station, 1)]) == [Request.clinic]
  expect met_by(everywhere + [:leaves_at(:station, 1)]).has(:everywhere)
  expect met_by(everywhere + hourly + [:leaves_at(:station, 32)]) == [Request.lean]
  expect met_by(
    frequent + [:links(:one_and_two), :leaves_at(:hillside, 9), :leaves_at(:station, 14)]
  ) == [Request.frequent]
}

// Which conditions of the school run hold: its service, its buses, its connections and fairness.
fn school_ticks(changes: [Change], buses: Int = 3, connections: Int = 12) -> List<Bool> {
  plan = Plan {}.after([:detour(:hillside_school, true)]).after(changes)
  Request.school.conditions(plan, Score { buses, connections }).map(it => it.is_met)
}

test "each condition holds at its limit, and fails one step past it" {
  expect school_ticks([]) == [true, true, true, true]
  expect school_ticks([:headway(:station, 60)]) == [false, true, true, true]
  expect school_ticks([:detour(:hillside_school, false)]) == [false, true, true, true]
  expect school_ticks([], buses: 4) == [true, false, true, true]
  expect school_ticks([], connections: 11) == [true, true, false, true]
  for unfair in [Change.rest(:station, 3), :changing_time(2), :longest_wait(11)] {
    expect school_ticks([unfair]) == [true, true, true, false]
  }
}

test "a rush frequency or a part-day detour meets no request" {
  expect school_ticks([:headway(:station, 60), :rush_headway(:station, 30)])
    == [false, true, true, true]
  for period in Period.all {
    expect school_ticks([:detour_period(:hillside_school, period)]) == [false, true, true, true]
  }
}

test "the council counts the rush's buses, and not its connections" {
  school = Change.detour(:hillside_school, true)
  expect noon_score(Plan {}.after([school, :rush_headway(:riverside, 15)]))
    == Score { buses: 4, connections: 12 }
  expect met_by([school, :rush_headway(:riverside, 15)]).is_empty()
  expect met_by([school, :detour_period(:station_supermarket, :rush)]) == [Request.school]
}
