import random
import ./plan { Change }
import ./samples { roster_after, rushed_plan, steady }

test "a route on its own needs a bus for each departure in its cycle" (drawn: Plan, route: Route) {
  plan = steady(drawn).after([:links(:separate)])
  roster = Roster(plan)
  expect Pool(roster, route).buses() == plan.buses_alone(route, :usual)
}

test "a pool's other buses are all busy when its last one is called out" (
  plan: Plan,
  route: Route,
) {
  roster = Roster(plan)
  pinch = roster.pinch.map(at => roster.trips[at]).filter(it => plan.links.joins(route, it.route))
  moment = pinch[pinch.size - 1].leaves
  for trip in pinch { expect trip.leaves <= moment < trip.rested(plan) }
}

test "the reason for a bus names the ones that are busy when it's called out" {
  plan = Plan {}.after([
    :links(:one_and_two), :detour(:station_school, true), :headway(:station, 20),
    :rest(:station, 15), :leaves_at(:station, 19),
  ])
  expect reasons_for_fleet(Roster(plan)) == [
    "Routes 1 and 2 need 2 buses, as A is out or resting when the 07:02 is due.",
    "Route 3 needs 3 buses, as C and D are out or resting when the 07:59 is due.",
  ]
}

test "where a card blames an overlap, a longer trip from before the rush really is still out" {
  var rng = random.new(each(0..10)), overlaps = 0
  for _ in 0..50 {
    plan = rushed_plan(edit rng)
    roster = Roster(plan)
    for route in Route.all {
      overlap = Pool(roster, route).overlap() else continue
      still_out = roster.trips
        .filter(it => it.leaves < overlap.minute < it.rested(plan))
        .filter(it => plan.links.joins(it.route, route) and plan.period_at(it.leaves) == :usual)
      expect plan.period_at(overlap.minute) == :rush
      expect still_out.count(it => plan.can_overlap(it.route)) >= overlap.buses
      overlaps += 1
    }
  }

  expect overlaps > 0
}

test "a rest is marked late if its route leaves during it, and no link saves a bus" (
  drawn: Plan,
  route: Route,
) {
  plan = steady(drawn)
  roster = Roster(plan)
  trips = roster.trips.filter(trip => trip.route == route)
  leaves_during_rest = trips.any(it => trips[0].arrives <= it.leaves < trips[0].rested(plan))
  is_linked = route.others().any(other => plan.links.joins(route, other))
  saves_a_bus = is_linked and roster.fleet() < Roster(plan.after([:links(:separate)])).fleet()
  for trip in trips.filter(it => it.arrives / 60 == 12) {
    expect rests_too_late(roster, trip) == (leaves_during_rest and not saves_a_bus)
  }
}

// The times at which the buses of route 1 leave that then rest too late, from 07:00 to 13:00.
fn late_rests(changes: [Change]) -> List<Int> {
  roster = roster_after(changes)
  late = roster.trips.filter(it => it.route == :riverside and rests_too_late(roster, it))
  late.map(it => it.leaves - 7 * 60).filter(it => it < 6 * 60)
}

test "a rest is marked late by its own trip's road, and by what a link saves in its own hour" {
  expect late_rests([:detour_period(:riverside_clinic, :rush)]) == [0, 30, 60, 90]

  // The link makes up for the clinic at noon, though it saves nothing in the rush.
  linked: List<Change> = [:detour(:riverside_clinic, true), :links(:one_and_two)]
  expect late_rests(linked + [:rush_headway(:riverside, 10)]) == List.filled_by(9, i => i * 10)
}
