// A quick way to count a whole day's buses and connections for any departure times, without a
// roster for each. It's only used to search, and no figure on the page comes from it.
import ./plan { Links, MinutePast, Plan }
import ./town { Route }
import ./trips { trips_of }

// The last rest is over before midnight.
const minutes_a_day = 24 * 60

// One route's day. For each minute, `busy` has how many of its buses are out or resting, and
// `can_board` whether a rider who arrives then on another route connects with this one.
type Timing {
  departures: List<Int> = [],
  arrivals: List<Int> = [],
  busy: List<Int> = List.filled(minutes_a_day, 0),
  can_board: List<Bool> = List.filled(minutes_a_day, false),
}

const no_trips = Timing {}

fn Timing.new(plan: Plan, route: Route) -> Timing {
  var timing = Timing {}
  for trip in trips_of(plan).filter(it => it.route == route) {
    timing.departures.push(trip.leaves)
    timing.arrivals.push(trip.arrives)
    for minute in trip.leaves..trip.rested(plan) { timing.busy[minute] += 1 }
    for wait in plan.changing_time..=plan.longest_wait {
      timing.can_board[trip.leaves - wait] = true
    }
  }

  timing
}

// A route's day for each minute at which it could first leave.
fn timings_of(plan: Plan, route: Route) -> List<Timing> {
  List.filled_by(plan.service(route).headway, minute => {
    Timing(plan.after([:leaves_at(route, MinutePast(minute))]), route)
  })
}

// The connections both ways between two routes, by the first one's minute and then the second's.
fn connections_between(firsts: [Timing], seconds: [Timing]) -> List<List<Int>> {
  firsts.map(a => seconds.map(b => {
    a.arrivals.count(minute => b.can_board[minute])
      + b.arrivals.count(minute => a.can_board[minute])
  }))
}

// Linked routes need as many buses as are ever busy at once, which is as one of them leaves.
fn most_busy(a: Timing, b: Timing, c: Timing) -> Int {
  var most = 0
  for at in a.departures { most = max(most, a.busy[at] + b.busy[at] + c.busy[at]) }
  for at in b.departures { most = max(most, a.busy[at] + b.busy[at] + c.busy[at]) }
  for at in c.departures { most = max(most, a.busy[at] + b.busy[at] + c.busy[at]) }
  most
}

pub type Timings {
  ones: List<Timing>,
  twos: List<Timing>,
  threes: List<Timing>,
  one_and_two: List<List<Int>>,
  one_and_three: List<List<Int>>,
  two_and_three: List<List<Int>>,
}

pub fn Timings.new(plan: Plan) -> Timings {
  ones = timings_of(plan, :riverside)
  twos = timings_of(plan, :hillside)
  threes = timings_of(plan, :station)
  Timings {
    one_and_two: connections_between(ones, twos),
    one_and_three: connections_between(ones, threes),
    two_and_three: connections_between(twos, threes),
    ones,
    twos,
    threes,
  }
}

// These two take the first minute of each of the three routes.
pub fn Timings.connections(self, one: Int, two: Int, three: Int) -> Int {
  @one_and_two[one][two] + @one_and_three[one][three] + @two_and_three[two][three]
}

pub fn Timings.buses(self, one: Int, two: Int, three: Int, links: Links) -> Int {
  a = @ones[one]
  b = @twos[two]
  c = @threes[three]
  match links {
    :separate => most_busy(a, no_trips, no_trips)
      + most_busy(b, no_trips, no_trips)
      + most_busy(c, no_trips, no_trips)
    :one_and_two => most_busy(a, b, no_trips) + most_busy(c, no_trips, no_trips)
    :one_and_three => most_busy(a, c, no_trips) + most_busy(b, no_trips, no_trips)
    :two_and_three => most_busy(b, c, no_trips) + most_busy(a, no_trips, no_trips)
    :all_three => most_busy(a, b, c)
  }
}
