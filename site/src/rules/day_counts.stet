// A quick way to count a whole day's buses and connections for any departure times, without a
// roster for each. It's only used to search, and no figure on the page comes from it.
import ./plan { Links, MinutePast, Plan }
import ./town { Route }
import ./trips { trips_of }

// The last rest is over before midnight.
const minutes_a_day = 24 * 60

// One route's day. For each minute, `busy` has how many of its buses are out or resting, and
// `can_board` whether a rider who arrives then on another route connects with this one.
type RouteDay {
  departures: List<Int> = [],
  arrivals: List<Int> = [],
  busy: List<Int> = List.filled(minutes_a_day, 0),
  can_board: List<Bool> = List.filled(minutes_a_day, false),
}

const no_trips = RouteDay {}

fn RouteDay.new(plan: Plan, route: Route) -> RouteDay {
  var day = RouteDay {}
  for trip in trips_of(plan).filter(it => it.route == route) {
    day.departures.push(trip.leaves)
    day.arrivals.push(trip.arrives)
    for minute in trip.leaves..trip.rested(plan) { day.busy[minute] += 1 }
    for wait in plan.changing_time..=plan.longest_wait { day.can_board[trip.leaves - wait] = true }
  }

  day
}

// A route's day for each minute at which it could first leave.
fn days_of(plan: Plan, route: Route) -> List<RouteDay> {
  List.filled_by(plan.service(route).headway, minute => {
    RouteDay(plan.after([:leaves_at(route, MinutePast(minute))]), route)
  })
}

// The connections both ways between two routes, by the first one's minute and then the second's.
fn connections_between(firsts: [RouteDay], seconds: [RouteDay]) -> List<List<Int>> {
  firsts.map(a => seconds.map(b => {
    a.arrivals.count(minute => b.can_board[minute])
      + b.arrivals.count(minute => a.can_board[minute])
  }))
}

// Linked routes need as many buses as are ever busy at once, which is as one of them leaves.
fn most_busy(a: RouteDay, b: RouteDay, c: RouteDay) -> Int {
  var most = 0
  for at in a.departures { most = max(most, a.busy[at] + b.busy[at] + c.busy[at]) }
  for at in b.departures { most = max(most, a.busy[at] + b.busy[at] + c.busy[at]) }
  for at in c.departures { most = max(most, a.busy[at] + b.busy[at] + c.busy[at]) }
  most
}

// Each route's day by its first minute, and the connections between each pair of those days.
pub type DayCounts {
  ones: List<RouteDay>,
  twos: List<RouteDay>,
  threes: List<RouteDay>,
  one_and_two: List<List<Int>>,
  one_and_three: List<List<Int>>,
  two_and_three: List<List<Int>>,
}

pub fn DayCounts.new(plan: Plan) -> DayCounts {
  ones = days_of(plan, :riverside)
  twos = days_of(plan, :hillside)
  threes = days_of(plan, :station)
  DayCounts {
    one_and_two: connections_between(ones, twos),
    one_and_three: connections_between(ones, threes),
    two_and_three: connections_between(twos, threes),
    ones,
    twos,
    threes,
  }
}

// These two take the first minute of each of the three routes.
pub fn DayCounts.connections(self, one: Int, two: Int, three: Int) -> Int {
  @one_and_two[one][two] + @one_and_three[one][three] + @two_and_three[two][three]
}

pub fn DayCounts.buses(self, one: Int, two: Int, three: Int, links: Links) -> Int {
  a = @ones[one]
  b = @twos[two]
  c = @threes[three]
  match links {
    :separate => most_busy(a, no_trips, no_trips)
      + most_busy(b, no_trips, no_trips)
      + most_busy(c, no_trips, no_trips)
    :one_and_two => most_busy(a, b, no_trips) + most_busy(c, no_trips, no_trips)
    :one_and_three => most_busy(a, c, no_trips) + most_busy(b, no_trips, no_trips)
    :two_and_three => most_busy(b, c, no_trips) + most_busy(a, no_trips, no_trips)
    :all_three => most_busy(a, b, c)
  }
}
