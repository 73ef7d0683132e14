// The trips that a plan calls for, and when each one reaches its stops.
import ./plan { Plan }
import ./town { Detour, Route, Stop, direct_minutes }

// One loop of a route, from the square back to the square.
pub data Trip { route: Route, leaves: Int, arrives: Int }

// When the bus that made this trip has had its rest.
pub fn Trip.rested(self, plan: Plan) -> Int {
  claim result - @arrives == plan.services[@route.number - 1].rest

  @arrives + plan.service(@route).rest
}

// A trip keeps the road that it set out on, even if a rush starts or ends on the way.
pub fn Trip.takes(self, plan: Plan, detour: Detour) -> Bool {
  detour.route == @route and plan.takes(detour, plan.period_at(@leaves))
}

// The trip's detours, in the order that they're driven.
pub fn Trip.detours(self, plan: Plan) -> List<Detour> {
  claim every detour: Detour { result.has(detour) == @takes(plan, detour) }
  claim every i in 1..result.size { result[i - 1].after.minute < result[i].after.minute }

  Detour.all.filter(detour => @takes(plan, detour))
}

pub spec fn is_called_for(plan: Plan, trip: Trip) -> Bool {
  service = plan.service(trip.route)
  period = plan.period_at(trip.leaves)
  headway = service.headway_in(period)
  plan.first_hour * 60 <= trip.leaves < plan.last_hour * 60
    and trip.leaves % headway == service.leaves_at % headway
    and trip.arrives == trip.leaves + plan.driving_minutes(trip.route, period)
}

spec fn comes_before(a: Trip, b: Trip) -> Bool {
  a.leaves < b.leaves or (a.leaves == b.leaves and Int(a.route) < Int(b.route))
}

// The trips are listed as they leave, and none is listed twice.
pub spec fn are_in_order(trips: [Trip]) -> Bool {
  every later in 0..trips.size {
    every earlier in 0..later { comes_before(trips[earlier], trips[later]) }
  }
}

pub fn trips_of(plan: Plan) -> List<Trip> {
  claim every trip: Trip { result.has(trip) == is_called_for(plan, trip) }
  claim are_in_order(result)
  claim every trip in result { trip.leaves < trip.arrives < 24 * 60 }

  var trips = List<Trip>()
  for minute in plan.day_start()..plan.day_end() {
    // The list has just the trips that leave before this minute.
    invariant every trip: Trip {
      trips.has(trip) == (is_called_for(plan, trip) and trip.leaves < minute)
    }

    period = plan.period_at(minute)
    for index, route in Route.all {
      invariant every trip: Trip {
        trips.has(trip)
          == (is_called_for(plan, trip)
            and (trip.leaves < minute or (trip.leaves == minute and Int(trip.route) < index)))
      }

      service = plan.service(route)
      headway = service.headway_in(period)
      if minute % headway == service.leaves_at % headway {
        arrives = minute + plan.driving_minutes(route, period)
        trips.push(Trip { route, leaves: minute, arrives })
      }
    }
  }

  trips
}

// Nobody who counts on a usual departure loses it to a rush, and outside the rushes there are no
// others.
pub proof fn a_rush_only_adds_departures(plan: Plan, route: Route, minute: Int) {
  require plan.day_start() <= minute < plan.day_end()

  spec service = plan.service(route)
  spec is_usual = minute % service.headway == service.leaves_at % service.headway
  spec arrives = minute + plan.driving_minutes(route, plan.period_at(minute))
  claim if is_usual { is_called_for(plan, Trip { route, leaves: minute, arrives }) }
  claim if not is_usual and plan.period_at(minute) == :usual {
    not is_called_for(plan, Trip { route, leaves: minute, arrives })
  }

  // In a rush it leaves as often as its rush frequency says, in step with its usual departures.
  claim if plan.period_at(minute) == :rush {
    is_called_for(plan, Trip { route, leaves: minute, arrives })
      == if service.rush_headway is some(headway) {
        (minute - service.first_minute()) % headway == 0
      } else {
        is_usual
      }
  }
}

// A plan that doesn't vary has the trips that it had before the town had rushes, whenever those
// are.
pub proof fn a_steady_plan_ignores_the_rushes(plan: Plan, trip: Trip) {
  require not plan.varies()

  spec service = plan.service(trip.route)
  spec extra = trip.route.detours().sum(it => if plan.detours.has(it) { it.minutes } else { 0 })
  claim is_called_for(plan, trip)
    == (plan.first_hour * 60 <= trip.leaves < plan.last_hour * 60
      and trip.leaves % service.headway == service.leaves_at % service.headway
      and trip.arrives == trip.leaves + direct_minutes(trip.route) + extra)
}

pub type Halt = square | stop(Stop) | detour(Detour)

pub fn Halt.title(self) -> Str {
  match self {
    :square => "Square"
    :stop(stop) => stop.title
    :detour(detour) => detour.place.title
  }
}

// Of two halts on one route, the one that's driven to first has the lower number.
pub spec fn Halt.order(self) -> Int {
  match self {
    :square => 0
    :stop(stop) => 2 * stop.minute
    :detour(detour) => 2 * detour.after.minute + 1
  }
}

// A bus reaches `halt` this many minutes after it leaves the square.
pub data Call { halt: Halt, minute: Int }

spec fn added(detours: [Detour], detour: Detour) -> Int {
  if detours.has(detour) { detour.minutes } else { 0 }
}

// A stop is delayed by the detours that the bus takes on its way there.
spec fn delay_at(detours: [Detour], stop: Stop) -> Int {
  match stop {
    :library | :church | :market => 0
    :chapel | :mill | :wharf => added(detours, :riverside_clinic)
    :bridge => added(detours, :riverside_clinic) + added(detours, :riverside_supermarket)
    :common | :beacon | :orchard => added(detours, :hillside_clinic)
    :park => added(detours, :hillside_clinic) + added(detours, :hillside_school)
    :brewery | :station | :foundry => added(detours, :station_school)
    :baths => added(detours, :station_school) + added(detours, :station_supermarket)
  }
}

spec fn delay_in_all(detours: [Detour], route: Route) -> Int {
  match route {
    :riverside => added(detours, :riverside_clinic) + added(detours, :riverside_supermarket)
    :hillside => added(detours, :hillside_clinic) + added(detours, :hillside_school)
    :station => added(detours, :station_school) + added(detours, :station_supermarket)
  }
}

// The calls of a bus that goes round the route by way of these detours.
pub fn calls_of(route: Route, detours: [Detour]) -> List<Call> {
  // The times run forward, from the square to the square.
  claim result.first() == Call { halt: :square, minute: 0 }
  claim result.last()
    == Call { halt: :square, minute: direct_minutes(route) + delay_in_all(detours, route) }

  claim every i in 1..result.size { result[i - 1].minute < result[i].minute }
  claim every call in result { 0 <= call.minute < 60 }
  claim every i in 1..result.size - 1 { result[i - 1].halt.order() < result[i].halt.order() }

  claim every stop: Stop {
    result.any(call => call.halt == :stop(stop)) == (stop.route == route)
  }

  claim every detour: Detour {
    result.any(call => call.halt == :detour(detour))
      == (detour.route == route and detours.has(detour))
  }

  claim every call in result {
    if call.halt is :stop(stop) { call.minute == stop.minute + delay_at(detours, stop) }
  }

  var calls: List<Call> = [Call { halt: :square, minute: 0 }], delay = 0
  for stop in route.stops() {
    calls.push(Call { halt: :stop(stop), minute: stop.minute + delay })
    detour = Detour.all.first_where(it => it.after == stop and detours.has(it)) else continue

    // The place is halfway along its detour, which rejoins the route at the next stop.
    around = detour.before().minute - stop.minute + detour.minutes
    calls.push(Call { halt: :detour(detour), minute: stop.minute + delay + around / 2 })
    delay += detour.minutes
  }

  calls.push(Call { halt: :square, minute: direct_minutes(route) + delay })
  calls
}

pub fn Trip.calls(self, plan: Plan) -> List<Call> {
  // They end with the arrival that the trip's rest and connections are counted from.
  claim if is_called_for(plan, self) {
    result.last() == Call { halt: :square, minute: @arrives - @leaves }
  }

  // Its road is settled by the minute that it leaves, and by nothing later.
  claim every detour: Detour {
    result.any(call => call.halt == :detour(detour))
      == (detour.route == @route and plan.takes(detour, plan.period_at(@leaves)))
  }

  claim every stop: Stop {
    result.any(call => call.halt == :stop(stop)) == (stop.route == @route)
  }

  claim every call in result {
    if call.halt is :stop(stop) { call.minute == stop.minute + delay_at(@detours(plan), stop) }
  }

  calls_of(@route, @detours(plan))
}
