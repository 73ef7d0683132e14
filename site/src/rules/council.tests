import ./plan { Change }
import ./town { Route }

fn met_by(changes: [Change]) -> List<Request> {
  plan = Plan {}.after(changes)
  Request.all.filter(request => request.is_met(plan, advice.score_of(plan)))
}

test "every request can be met, and none is at the start" {
  clinic = Change.detour(:riverside_clinic, true)
  school = Change.detour(:hillside_school, true)
  everywhere: List<Change> = [
    clinic,
    school,
    :detour(:station_supermarket, true),
    :links(:all_three),
  ]
  hourly = Route.all.map(route => Change.headway(route, 60))
  frequent = Route.all.map(route => Change.headway(route, 20))

  expect met_by([]).is_empty()
  expect met_by([school]) == [Request.school]
  expect met_by([clinic, :links(:one_and_two), :leaves_at(:station, 1)]) == [Request.clinic]
  expect met_by(everywhere + [:leaves_at(:station, 1)]).has(:everywhere)
  expect met_by(everywhere + hourly + [:leaves_at(:station, 32)]) == [Request.lean]
  expect met_by(
    frequent + [:links(:one_and_two), :leaves_at(:hillside, 9), :leaves_at(:station, 14)]
  ) == [Request.frequent]
}
