import ./plan { Change, Period }
import ./pools { Pool }
import ./samples { heavy_rush_plan, roster_after, rush_detours_plan, steady, turn_taking_plan }
import ./town { Route }
import ./words

test "three extra minutes cost a whole bus" {
  expect roster_after([]).fleet() == 3
  expect roster_after([:detour(:riverside_clinic, true)]).fleet() == 4
}

test "a bus may leave the minute that its rest ends, and no sooner" {
  expect roster_after([:rest(:riverside, 5)]).fleet() == 3
  expect roster_after([:rest(:riverside, 6)]).fleet() == 4
}

test "linked routes share their spare minutes, and their buses take turns" {
  roster = roster_after([:detour(:riverside_clinic, true), :links(:one_and_two)])
  expect roster.fleet() == 3
  expect roster.day_of(0)[..3] == [
    Trip { route: :riverside, leaves: 420, arrives: 448 },
    Trip { route: :hillside, leaves: 452, arrives: 473 },
    Trip { route: :riverside, leaves: 480, arrives: 508 },
  ]
  expect roster.day_of(1).all(trip => trip.route == :station)
}

test "a link saves nothing if the other route leaves during the rest" {
  changes: List<Change> = [:detour(:riverside_clinic, true), :links(:one_and_two)]
  expect roster_after(changes + [:leaves_at(:hillside, 1)]).fleet() == 4
  expect roster_after(changes + [:leaves_at(:hillside, 1), :rest(:hillside, 0)]).fleet() == 4
}

test "every bus has work to do" (plan: Plan) {
  roster = Roster(plan)
  for bus in 0..roster.fleet() { expect roster.bus_of[roster.pinch[bus]] == bus }
}

test "the bus that has been ready longest goes first, and a tie goes to the earlier letter" {
  roster = roster_after(Route.all.map(route => Change.headway(route, 60)) + [:links(:all_three)])

  // A is ready at 07:29, and B and C both at 07:27. The next three trips leave from 08:00.
  expect roster.trips[..3].map(trip => trip.rested(roster.plan)) == [449, 447, 447]
  expect roster.bus_of[..6] == [0, 1, 2, 1, 2, 0]
}

test "a plan that varies goes by letter all day, even if its rushes are empty" {
  hourly = Route.all.map(route => Change.headway(route, 60)) + [:links(:all_three)]
  varying = each(Change.rush_headway(:station, 30), Change.detour_period(:station_school, :rush))
  roster = roster_after(hourly + [varying, :morning_hours(0), :afternoon_hours(0)])
  expect roster.bus_of == List.filled_by(36, at => Bus(at % 3))
}

// When a bus leaves on these routes.
fn departures(roster: Roster, bus: Bus, routes: [Route] = Route.all) -> List<Text> {
  roster.day_of(bus).filter(it => routes.has(it.route)).map(it => words.time_of_day(it.leaves))
}

fn trip_counts(roster: Roster) -> List<Int> {
  List.filled_by(roster.fleet(), bus => Int(roster.day_of(bus).size))
}

test "the rush's extra bus makes just the rush's extra trips, linked or not" {
  roster = roster_after([:rush_headway(:riverside, 15)])
  expect trip_counts(roster) == [24, 24, 24, 8]
  expect roster.day_of(0)
    == roster.trips.filter(it => it.route == :riverside and it.leaves % 30 == 0)
  expect departures(roster, 3).join(" ") == "07:15 07:45 08:15 08:45 15:15 15:45 16:15 16:45"
  expect roster_after([:rush_headway(:riverside, 15), :links(:all_three)]).bus_of == roster.bus_of
}

test "one bus has all of a route's trips between the rushes" {
  roster = Roster(heavy_rush_plan())
  expect trip_counts(roster) == [24, 24, 22, 6, 6, 6]
  between =
    roster.trips.filter(it => it.route == :hillside and 9 * 60 + 2 <= it.leaves <= 15 * 60 + 2)
  expect between.size == 13 and between.all(trip => roster.day_of(2).has(trip))
}

test "a bus that's only needed for the rush's detours works only in the rush" {
  roster = Roster(rush_detours_plan())
  expect trip_counts(roster) == [24, 24, 20, 4]
  expect departures(roster, 3).join(" ") == "07:32 08:32 15:32 16:32"
}

test "the earliest letter takes a linked route's trip, and a shared minute goes in route order" {
  roster = Roster(turn_taking_plan())
  expect roster.fleet() == 3
  expect departures(roster, 0, routes: [:riverside])[..6].join(" ")
    == "07:00 07:30 08:00 08:30 09:00 10:00"
  expect departures(roster, 0, routes: [:hillside])[0] == "09:30"
  expect departures(roster, 2).join(" ") == "07:30 08:30 15:30 16:30"
  expect roster.day_of(2).all(trip => trip.route == :hillside)
}

test "linked buses still take turns in a plan that doesn't vary" {
  expect roster_after([:links(:all_three)]).day_of(1)[..3].map(it => (it.route.number, it.leaves))
    == [(3, 7 * 60), (1, 7 * 60 + 30), (2, 8 * 60 + 2)]
}

data ModelBus { route: Route, ready_at: Int }

// The bus for each trip, and the buses as the day ends. Rested buses queue at the square, either as
// they come or by their letters.
fn queue_up(plan: Plan, by_letter: Bool) -> (List<Bus>, List<ModelBus>) {
  var buses = List<ModelBus>(), queue = List<Bus>(), sent = List<Bus>()
  for minute in plan.first_hour * 60..plan.last_hour * 60 {
    for number, bus in buses {
      if bus.ready_at == minute { queue.push(number) }
    }

    if by_letter { queue.sort() }
    is_rush = 0 <= minute / 60 - plan.morning_start < plan.morning_hours
      or 0 <= minute / 60 - plan.afternoon_start < plan.afternoon_hours
    for route in Route.all {
      service = plan.services[route.number - 1]
      is_usual = (minute - service.leaves_at) % service.headway == 0
      is_extra = is_rush
        and service.rush_headway is some(every_so_often)
        and (minute - service.leaves_at) % every_so_often == 0
      if not (is_usual or is_extra) { continue }
      var ready_at = minute + town.direct_minutes(route) + service.rest
      for detour in plan.detours {
        is_skipped = plan.only_in.get(detour) == if is_rush { Period.usual } else { Period.rush }
        if detour.route == route and not is_skipped { ready_at += detour.minutes }
      }

      out = ModelBus { route, ready_at }
      if queue.find_where(number => plan.links.joins(buses[number].route, route)) is some(place) {
        buses[queue[place]] = out
        sent.push(queue.remove(place))
      } else {
        sent.push(buses.size)
        buses.push(out)
      }
    }
  }

  (sent, buses)
}

test "the roster agrees with a queue of rested buses at the square" (drawn: Plan) {
  for plan in [drawn, steady(drawn)] {
    varies = plan.only_in.size > 0 or plan.services.any(it => it.rush_headway is not none)
    (sent, buses) = queue_up(plan, varies)
    roster = Roster(plan)
    expect roster.bus_of == sent and roster.fleet() == buses.size
    for route in Route.all {
      expect Pool(roster, route).buses() == buses.count(bus => plan.links.joins(bus.route, route))
    }
  }
}

test "going by letter calls out the same buses for the same trips as taking turns" (plan: Plan) {
  roster = Roster(plan)
  (sent, buses) = queue_up(plan, false)
  expect roster.fleet() == buses.size
  for bus in 0..buses.size { expect roster.bus_of.find(bus) == sent.find(bus) }
}
