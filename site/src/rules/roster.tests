import ./plan { Change }

fn roster_after(changes: [Change]) -> Roster { Roster(Plan {}.after(changes)) }

test "three extra minutes cost a whole bus" {
  expect roster_after([]).fleet() == 3
  expect roster_after([:detour(:riverside_clinic, true)]).fleet() == 4
}

test "a bus may leave the minute that its rest ends, and no sooner" {
  expect roster_after([:rest(:riverside, 5)]).fleet() == 3
  expect roster_after([:rest(:riverside, 6)]).fleet() == 4
}

test "linked routes share their spare minutes, and their buses take turns" {
  roster = roster_after([:detour(:riverside_clinic, true), :links(:one_and_two)])
  expect roster.fleet() == 3
  expect roster.day_of(0)[..3] == [
    Trip { route: :riverside, leaves: 420, arrives: 448 },
    Trip { route: :hillside, leaves: 452, arrives: 473 },
    Trip { route: :riverside, leaves: 480, arrives: 508 },
  ]
  expect roster.day_of(1).all(trip => trip.route == :station)
}

test "a link saves nothing if the other route leaves during the rest" {
  changes: List<Change> = [:detour(:riverside_clinic, true), :links(:one_and_two)]
  expect roster_after(changes + [:leaves_at(:hillside, 1)]).fleet() == 4
  expect roster_after(changes + [:leaves_at(:hillside, 1), :rest(:hillside, 0)]).fleet() == 4
}

test "every bus has work to do" (plan: Plan) {
  roster = Roster(plan)
  for bus in 0..roster.fleet() { expect roster.bus_of[roster.pinch[bus]] == bus }
}

test "a route on its own needs a bus for each departure in its cycle" (plan: Plan, route: Route) {
  expect Roster(plan.after([:links(:separate)])).pool_size(route) == plan.buses_alone(route)
}

test "a pool's other buses are all busy when its last one is called out" (
  plan: Plan,
  route: Route,
) {
  roster = Roster(plan)
  pinch = roster.pinch.map(at => roster.trips[at]).filter(it => plan.links.joins(route, it.route))
  moment = pinch[pinch.size - 1].leaves
  for trip in pinch { expect trip.leaves <= moment < trip.rested(plan) }
}
