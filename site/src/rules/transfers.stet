// What happens to a rider who arrives at the square and wants another route.
import ./roster { Roster }
import ./town { Route }
import ./trips { Trip }

// Only `connects` is a connection. `too_tight` has the bus that the rider watches leave, and
// `too_long` the one that they'd have to wait for.
pub type Outcome = connects(Trip) | too_tight(Trip) | too_long(Trip) | last_has_gone

spec fn is_connection(roster: Roster, arriving: Trip, to: Route, leaving: Trip) -> Bool {
  leaving.route == to
    and roster.plan.changing_time <= leaving.leaves - arriving.arrives <= roster.plan.longest_wait
}

// Other files can't make one of these, so whatever shows a connection has it from here.
pub type Transfer {
  pub readonly arriving: Trip,
  pub readonly to: Route,
  pub readonly outcome: Outcome,
}

pub fn Transfer.new(roster: Roster, arriving: Trip, to: Route) -> Transfer {
  claim result.arriving == arriving and result.to == to

  // Nobody is sent for a bus that doesn't run, or that they haven't the full time to reach.
  claim if result.outcome is :connects(leaving) {
    roster.trips.has(leaving) and arriving.arrives + roster.plan.changing_time <= leaving.leaves
  }

  // If there are any connections, this is the first of them.
  claim if result.outcome is :connects(leaving) { is_connection(roster, arriving, to, leaving) }
  claim every trip in roster.trips {
    if is_connection(roster, arriving, to, trip) {
      result.outcome is :connects(leaving) and leaving.leaves <= trip.leaves
    }
  }

  Transfer { arriving, to, outcome: outcome_of(roster, arriving, to) }
}

fn outcome_of(roster: Roster, arriving: Trip, to: Route) -> Outcome {
  next = first_departure(roster, to, arriving.arrives + roster.plan.changing_time)
  if next is some(trip) and trip.leaves <= arriving.arrives + roster.plan.longest_wait {
    return :connects(trip)
  }

  seen = first_departure(roster, to, arriving.arrives) else return :last_has_gone
  if seen == next { :too_long(seen) } else { :too_tight(seen) }
}

fn first_departure(roster: Roster, route: Route, from: Int) -> Trip? {
  roster.trips.first_where(trip => trip.route == route and trip.leaves >= from)
}

pub fn Transfer.connects(self) -> Bool { @outcome is :connects(_) }

// The minutes from the rider's arrival to the departure that the outcome names.
pub fn Transfer.gap(self) -> Int? {
  match @outcome {
    :connects(trip) | :too_tight(trip) | :too_long(trip) => trip.leaves - @arriving.arrives
    :last_has_gone => none
  }
}

// Buses run for hours on both sides of noon, so the hour from noon stands for any other.
pub const typical_hour = 12

// A transfer from each bus that arrives in a typical hour to each of the other routes.
pub fn hourly_transfers(roster: Roster) -> List<Transfer> {
  claim every transfer in result {
    if transfer.outcome is :connects(leaving) {
      leaving.leaves - transfer.arriving.arrives >= roster.plan.changing_time
    }
  }

  var transfers = List<Transfer>()
  for trip in roster.trips {
    if trip.arrives / 60 != typical_hour { continue }
    for to in trip.route.others() { transfers.push(Transfer(roster, trip, to)) }
  }

  transfers
}
