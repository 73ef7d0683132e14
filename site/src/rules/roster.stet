// Which bus makes each trip.
import ./plan { Plan }
import ./trips { Trip, are_in_order, is_called_for, trips_of }

// Buses are numbered from 0, in the order that they first leave the square.
pub type Bus = Size

// One bus can make both trips only if it may go from the one route to the other, and it has
// arrived and taken its whole rest by the time that it has to leave.
spec fn can_follow(plan: Plan, first: Trip, second: Trip) -> Bool {
  plan.links.joins(first.route, second.route)
    and second.leaves - first.arrives >= plan.service(first.route).rest
}

// `bus_of` gives each trip one of `fleet` buses, and asks nothing impossible of any of them.
spec fn is_workable(plan: Plan, trips: [Trip], bus_of: [Bus], fleet: Int) -> Bool {
  bus_of.size == trips.size and every later in 0..trips.size {
    bus_of[later] < fleet and every earlier in 0..later {
      if bus_of[earlier] == bus_of[later] { can_follow(plan, trips[earlier], trips[later]) }
    }
  }
}

// No bus could make two of the trips at these positions.
spec fn all_clash(plan: Plan, trips: [Trip], positions: [Size]) -> Bool {
  (every at in positions { at < trips.size }) and every a in 0..positions.size {
    every b in 0..positions.size {
      if a != b {
        positions[a] != positions[b]
          and not can_follow(plan, trips[positions[a]], trips[positions[b]])
      }
    }
  }
}

pub spec fn ready_from(plan: Plan, trip: Trip) -> Int {
  trip.arrives + plan.service(trip.route).rest
}

// The bus that made the trip at `done` has made no other by the time of the trip at `at`.
spec fn is_latest_before(bus_of: [Bus], done: Int, at: Int) -> Bool {
  0 <= done < at <= bus_of.size and every since in done + 1..at { bus_of[since] != bus_of[done] }
}

// If a bus is standing ready for the trip at `at`, then that trip goes to a bus that's already in
// service, and has been ready for at least as long.
spec fn goes_to_readiest(plan: Plan, trips: [Trip], bus_of: [Bus], at: Int) -> Bool {
  0 <= at < bus_of.size <= trips.size and every done in 0..at {
    if is_latest_before(bus_of, done, at) and can_follow(plan, trips[done], trips[at]) {
      (any own in 0..at { bus_of[own] == bus_of[at] }) and every own in 0..at {
        if bus_of[own] == bus_of[at] {
          ready_from(plan, trips[own]) <= ready_from(plan, trips[done])
        }
      }
    }
  }
}

// No letter before the one that makes the trip at `at` could have made it, since each is already in
// service, and has made some trip that this one can't follow.
spec fn goes_to_earliest_letter(plan: Plan, trips: [Trip], bus_of: [Bus], at: Int) -> Bool {
  0 <= at < bus_of.size <= trips.size and every passed_over in 0..bus_of[at] {
    any done in 0..at {
      bus_of[done] == passed_over and not can_follow(plan, trips[done], trips[at])
    }
  }
}

spec fn goes_by_the_rule(plan: Plan, trips: [Trip], bus_of: [Bus], at: Int) -> Bool {
  if plan.varies() {
    goes_to_earliest_letter(plan, trips, bus_of, at)
  } else {
    goes_to_readiest(plan, trips, bus_of, at)
  }
}

// `bus_of` has the bus for each of `trips`. `pinch` has the position of one trip for each bus, and
// since those all clash, it's the evidence that the plan can't be run with fewer.
pub type Roster {
  pub readonly plan: Plan,
  pub readonly trips: List<Trip>,
  pub readonly bus_of: List<Bus>,
  pub readonly pinch: List<Size>,
}
  claim every trip: Trip { @trips.has(trip) == is_called_for(@plan, trip) }
  claim every trip in @trips { 0 <= trip.leaves < trip.arrives < 24 * 60 }
  claim are_in_order(@trips)
  claim is_workable(@plan, @trips, @bus_of, @pinch.size)
  claim all_clash(@plan, @trips, @pinch)
  claim every at in 0..@trips.size { goes_by_the_rule(@plan, @trips, @bus_of, at) }

// Each trip goes to the bus that has been ready for longest, unless the plan varies. Then it goes
// to the earliest letter that's ready, so that a rush's extra buses can go home. A bus is added
// only if none is ready.
pub fn Roster.new(plan: Plan) -> Roster {
  claim result.plan == plan and result.trips == trips_of(plan)

  trips = trips_of(plan)
  var bus_of = List<Bus>(), latest = List<Size>(), pinch = List<Size>()
  for at, trip in trips {
    invariant latest.size == pinch.size
    invariant is_workable(plan, trips[..at], bus_of, latest.size)
    invariant every bus in 0..latest.size { latest[bus] < at and bus_of[latest[bus]] == bus }
    invariant every done in 0..at { done <= latest[bus_of[done]] }
    invariant every bus in 0..pinch.size { pinch[bus] < at and bus_of[pinch[bus]] == bus }
    invariant all_clash(plan, trips, pinch)
    invariant every done in 0..at { goes_by_the_rule(plan, trips, bus_of, done) }

    chosen = if plan.varies() {
      earliest_letter(plan, trips, latest, trip)
    } else {
      readiest(plan, trips, latest, trip)
    }

    if chosen is some(bus) {
      bus_of.push(bus)
      latest[bus] = at
    } else {
      // Every bus that may run this route is busy now, so their trips clash with this one.
      pinch = List.filled_by(latest.size, bus => {
        is_linked = plan.links.joins(trips[latest[bus]].route, trip.route)
        if is_linked { latest[bus] } else { pinch[bus] }
      })

      bus_of.push(latest.size)
      latest.push(at)
      pinch.push(at)
    }
  }

  Roster { plan, trips, bus_of, pinch }
}

// For these two, `latest` has the position in `trips` of each bus's latest trip.
fn earliest_letter(plan: Plan, trips: [Trip], latest: [Size], next: Trip) -> Bus? {
  proved require every at in latest { at < trips.size }

  latest.find_where(at => {
    trips[at].rested(plan) <= next.leaves and plan.links.joins(trips[at].route, next.route)
  })
}

fn readiest(plan: Plan, trips: [Trip], latest: [Size], next: Trip) -> Bus? {
  proved require every at in latest { at < trips.size }
  claim match result {
    some(bus) => bus < latest.size and can_follow(plan, trips[latest[bus]], next)
    none => every at in latest { not can_follow(plan, trips[at], next) }
  }

  // Of the buses that could go, it has been ready for longest. A tie goes to the earlier letter.
  claim every other, at in latest {
    if result is some(bus) and can_follow(plan, trips[at], next) {
      (ready_from(plan, trips[latest[bus]]), bus) <= (ready_from(plan, trips[at]), other)
    }
  }

  var best: Bus? = none, ready_since = next.leaves
  for bus, at in latest {
    invariant if best is some(chosen) {
      chosen < bus and ready_since == ready_from(plan, trips[latest[chosen]])
    }

    rested = trips[at].rested(plan)
    is_better = if best is none { rested <= next.leaves } else { rested < ready_since }
    if is_better and plan.links.joins(trips[at].route, next.route) {
      (best, ready_since) = (bus, rested)
    }
  }

  best
}

pub fn Roster.fleet(self) -> Size { @pinch.size }

// A bus's trips, in the order that it makes them.
pub fn Roster.day_of(self, bus: Bus) -> List<Trip> {
  claim every at in 0..@trips.size { result.has(@trips[at]) == (@bus_of[at] == bus) }
  claim every trip in result { @trips.has(trip) }
  claim every later in 0..result.size {
    every earlier in 0..later { can_follow(@plan, result[earlier], result[later]) }
  }

  var day = List<Trip>()
  for at, trip in @trips {
    if @bus_of[at] == bus { day.push(trip) }
  }

  day
}

pub proof fn every_trip_has_exactly_one_bus(roster: Roster, trip: Trip) {
  require roster.trips.has(trip)
  claim any owner in 0..roster.fleet() {
    every bus: Bus { roster.day_of(bus).has(trip) == (bus == owner) }
  }

  owner = roster.bus_of[roster.trips.find(trip) else 0]
  prove owner < roster.fleet() and every bus: Bus { roster.day_of(bus).has(trip) == (bus == owner) }
}

// If the plan varies, no driver is kept at work for a trip that an earlier letter could have made.
pub proof fn no_earlier_letter_could_have_gone(roster: Roster, bus: Bus, trip: Trip, earlier: Bus) {
  require roster.plan.varies() and roster.day_of(bus).has(trip) and earlier < bus
  claim any other in roster.day_of(earlier) {
    other.leaves <= trip.leaves
      and (trip.leaves < ready_from(roster.plan, other)
        or not roster.plan.links.joins(other.route, trip.route))
  }
}

// The town is never told to pay for a bus that it could do without.
pub proof fn no_smaller_fleet_works(roster: Roster, bus_of: [Bus], fleet: Size) {
  require is_workable(roster.plan, roster.trips, bus_of, fleet)
  claim roster.fleet() <= fleet

  pigeonhole_in_range(roster.pinch, at => bus_of.get(at) else 0, 0, fleet)
}
