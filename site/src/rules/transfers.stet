// What happens to a rider who arrives at the square and wants another route.
import ./roster { Roster }
import ./town { Route }
import ./trips { Trip }

// Only `connects` is a connection. `too_tight` has the bus that the rider watches leave, and
// `too_long` the one that they'd have to wait for.
pub type Outcome = connects(Trip) | too_tight(Trip) | too_long(Trip) | last_has_gone

pub spec fn is_connection(roster: Roster, arriving: Trip, to: Route, leaving: Trip) -> Bool {
  leaving.route == to
    and roster.plan.changing_time <= leaving.leaves - arriving.arrives <= roster.plan.longest_wait
}

// No bus on the route leaves between the rider's arrival and this one.
spec fn is_next_out(roster: Roster, arriving: Trip, to: Route, leaving: Trip) -> Bool {
  roster.trips.has(leaving)
    and leaving.route == to
    and leaving.leaves >= arriving.arrives
    and every trip in roster.trips {
      trip.route != to or trip.leaves < arriving.arrives or trip.leaves >= leaving.leaves
    }
}

// Other files can't make one of these, so whatever shows a connection has it from here.
pub type Transfer {
  pub readonly arriving: Trip,
  pub readonly to: Route,
  pub readonly outcome: Outcome,
}

pub fn Transfer.new(roster: Roster, arriving: Trip, to: Route) -> Transfer {
  claim result.arriving == arriving and result.to == to

  // Nobody is sent for a bus that doesn't run, or that they haven't the full time to reach.
  claim if result.outcome is :connects(leaving) {
    roster.trips.has(leaving) and arriving.arrives + roster.plan.changing_time <= leaving.leaves
  }

  // If there are any connections, this is the first of them.
  claim if result.outcome is :connects(leaving) { is_connection(roster, arriving, to, leaving) }
  claim every trip in roster.trips {
    if is_connection(roster, arriving, to, trip) {
      result.outcome is :connects(leaving) and leaving.leaves <= trip.leaves
    }
  }

  // If there are none, the reason is true of the next bus to leave, or else there's no such bus.
  claim if result.outcome is :too_tight(leaving) {
    is_next_out(roster, arriving, to, leaving)
      and leaving.leaves - arriving.arrives < roster.plan.changing_time
  }

  claim if result.outcome is :too_long(leaving) {
    is_next_out(roster, arriving, to, leaving)
      and leaving.leaves - arriving.arrives >= roster.plan.changing_time
      and leaving.leaves - arriving.arrives > roster.plan.longest_wait
  }

  claim (result.outcome == :last_has_gone)
    == every trip in roster.trips { trip.route != to or trip.leaves < arriving.arrives }

  Transfer { arriving, to, outcome: outcome_of(roster, arriving, to) }
}

fn outcome_of(roster: Roster, arriving: Trip, to: Route) -> Outcome {
  next = first_departure(roster, to, arriving.arrives + roster.plan.changing_time)
  if next is some(trip) and trip.leaves <= arriving.arrives + roster.plan.longest_wait {
    return :connects(trip)
  }

  seen = first_departure(roster, to, arriving.arrives) else return :last_has_gone
  if seen == next { :too_long(seen) } else { :too_tight(seen) }
}

fn first_departure(roster: Roster, route: Route, from: Int) -> Trip? {
  roster.trips.first_where(trip => trip.route == route and trip.leaves >= from)
}

pub fn Transfer.connects(self) -> Bool { @outcome is :connects(_) }

// The minutes from the rider's arrival to the departure that the outcome names.
pub fn Transfer.gap(self) -> Int? {
  claim (result is none) == (@outcome == :last_has_gone)
  claim if @outcome is :connects(leaving) | :too_tight(leaving) | :too_long(leaving) {
    result is some(minutes) and @arriving.arrives + minutes == leaving.leaves
  }

  match @outcome {
    :connects(trip) | :too_tight(trip) | :too_long(trip) => trip.leaves - @arriving.arrives
    :last_has_gone => none
  }
}

// Buses run on both sides of noon, and no rush comes near it, so that hour shows the usual service.
pub const typical_hour = 12

spec fn is_in_the_hour(hour: Int, arriving: Trip, to: Route) -> Bool {
  hour * 60 <= arriving.arrives < hour * 60 + 60 and to != arriving.route
}

// A transfer from each bus that arrives in the hour to each of the other routes.
pub fn hourly_transfers(roster: Roster, hour: Int = typical_hour) -> List<Transfer> {
  // None is left out, made up or listed twice.
  claim every trip in roster.trips {
    every to: Route {
      result.count(it => it.arriving == trip and it.to == to)
        == if is_in_the_hour(hour, trip, to) { 1 } else { 0 }
    }
  }

  // Each keeps the promises of `Transfer.new`, such as the rider's full changing time.
  claim every it in result {
    roster.trips.has(it.arriving) and it == Transfer(roster, it.arriving, it.to)
  }

  var transfers = List<Transfer>()
  for at, trip in roster.trips {
    invariant every position, arriving in roster.trips {
      every to: Route {
        transfers.count(it => it.arriving == arriving and it.to == to)
          == if position < at and is_in_the_hour(hour, arriving, to) { 1 } else { 0 }
      }
    }

    if trip.arrives / 60 != hour { continue }
    for to in trip.route.others() { transfers.push(Transfer(roster, trip, to)) }
  }

  transfers
}

// A transfer from each of the day's trips to each of the other routes.
pub fn daily_transfers(roster: Roster) -> List<Transfer> {
  claim result.size == 2 * roster.trips.size
  claim every at, trip in roster.trips {
    result[2 * at] == Transfer(roster, trip, trip.route.others()[0])
      and result[2 * at + 1] == Transfer(roster, trip, trip.route.others()[1])
  }

  var transfers = List<Transfer>()
  for trip in roster.trips {
    for to in trip.route.others() { transfers.push(Transfer(roster, trip, to)) }
  }

  transfers
}

// The typical hour has an arrival on every route, and every route leaves again after it. So the
// hour's transfers cover every pair of routes, and none of them is `last_has_gone`.
pub proof fn the_typical_hour_is_full(roster: Roster, route: Route) {
  claim any trip in roster.trips { trip.route == route and trip.arrives / 60 == typical_hour }
  claim any trip in roster.trips { trip.route == route and trip.leaves / 60 > typical_hour }

  minute = roster.plan.service(route).first_minute()
  driving = roster.plan.driving_minutes(route, :usual)
  leaves = if minute + driving < 60 { 12 * 60 + minute } else { 11 * 60 + minute }
  prove roster.trips.has(Trip { route, leaves, arrives: leaves + driving })
  prove roster.trips.has(Trip {
    route,
    leaves: 13 * 60 + minute,
    arrives: 13 * 60 + minute + driving,
  })
}
