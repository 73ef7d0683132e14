// The trips that a plan calls for, and when each one reaches its stops.
import ./plan { Plan }
import ./town { Detour, Route, Stop, direct_minutes }

// One loop of a route, from the square back to the square.
pub data Trip { route: Route, leaves: Int, arrives: Int }

// When the bus that made this trip has had its rest.
pub fn Trip.rested(self, plan: Plan) -> Int {
  claim result - @arrives == plan.services[@route.number - 1].rest

  @arrives + plan.service(@route).rest
}

pub spec fn is_called_for(plan: Plan, trip: Trip) -> Bool {
  service = plan.service(trip.route)
  headway = service.headway_in(plan.period_at(trip.leaves))
  plan.first_hour * 60 <= trip.leaves < plan.last_hour * 60
    and trip.leaves % headway == service.leaves_at % headway
    and trip.arrives == trip.leaves + plan.driving_minutes(trip.route)
}

spec fn comes_before(a: Trip, b: Trip) -> Bool {
  a.leaves < b.leaves or (a.leaves == b.leaves and Int(a.route) < Int(b.route))
}

// The trips are listed as they leave, and none is listed twice.
pub spec fn are_in_order(trips: [Trip]) -> Bool {
  every later in 0..trips.size {
    every earlier in 0..later { comes_before(trips[earlier], trips[later]) }
  }
}

pub fn trips_of(plan: Plan) -> List<Trip> {
  claim every trip: Trip { result.has(trip) == is_called_for(plan, trip) }
  claim are_in_order(result)
  claim every trip in result { trip.leaves < trip.arrives < 24 * 60 }

  var trips = List<Trip>()
  for minute in plan.day_start()..plan.day_end() {
    // The list has just the trips that leave before this minute.
    invariant every trip: Trip {
      trips.has(trip) == (is_called_for(plan, trip) and trip.leaves < minute)
    }

    period = plan.period_at(minute)
    for index, route in Route.all {
      invariant every trip: Trip {
        trips.has(trip)
          == (is_called_for(plan, trip)
            and (trip.leaves < minute or (trip.leaves == minute and Int(trip.route) < index)))
      }

      service = plan.service(route)
      headway = service.headway_in(period)
      if minute % headway == service.leaves_at % headway {
        trips.push(Trip { route, leaves: minute, arrives: minute + plan.driving_minutes(route) })
      }
    }
  }

  trips
}

pub type Halt = square | stop(Stop) | detour(Detour)

pub fn Halt.title(self) -> Str {
  match self {
    :square => "Square"
    :stop(stop) => stop.title
    :detour(detour) => detour.place.title
  }
}

// A bus reaches `halt` this many minutes after it leaves the square.
pub data Call { halt: Halt, minute: Int }

// A stop is delayed by the detours that the bus takes on its way there.
spec fn delay_at(plan: Plan, stop: Stop) -> Int {
  match stop {
    :library | :church | :market => 0
    :chapel | :mill | :wharf => plan.added_by(:riverside_clinic)
    :bridge => plan.added_by(:riverside_clinic) + plan.added_by(:riverside_supermarket)
    :common | :beacon | :orchard => plan.added_by(:hillside_clinic)
    :park => plan.added_by(:hillside_clinic) + plan.added_by(:hillside_school)
    :brewery | :station | :foundry => plan.added_by(:station_school)
    :baths => plan.added_by(:station_school) + plan.added_by(:station_supermarket)
  }
}

pub fn calls_of(plan: Plan, route: Route) -> List<Call> {
  // The times run forward, and end with the arrival that rests and connections are counted from.
  claim result.first() == Call { halt: :square, minute: 0 }
  claim result.last() == Call { halt: :square, minute: plan.driving_minutes(route) }
  claim every i in 1..result.size { result[i - 1].minute < result[i].minute }
  claim every call in result { 0 <= call.minute < 60 }

  claim every stop: Stop {
    result.any(call => call.halt == :stop(stop)) == (stop.route == route)
  }

  claim every detour: Detour {
    result.any(call => call.halt == :detour(detour))
      == (detour.route == route and plan.detours.has(detour))
  }

  claim every call in result {
    if call.halt is :stop(stop) { call.minute == stop.minute + delay_at(plan, stop) }
  }

  var calls: List<Call> = [Call { halt: :square, minute: 0 }], delay = 0
  for stop in route.stops() {
    calls.push(Call { halt: :stop(stop), minute: stop.minute + delay })
    detour = Detour.all.first_where(it => it.after == stop and plan.detours.has(it)) else continue

    // The place is halfway along its detour, which rejoins the route at the next stop.
    around = detour.before().minute - stop.minute + detour.minutes
    calls.push(Call { halt: :detour(detour), minute: stop.minute + delay + around / 2 })
    delay += detour.minutes
  }

  calls.push(Call { halt: :square, minute: direct_minutes(route) + delay })
  calls
}
