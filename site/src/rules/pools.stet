// Linked routes share a pool of buses, and a route that isn't linked has a pool to itself. This is
// what the cards, the chart and the clock say about why a pool needs the buses that it does.
import ./plan { Plan, first_in_pool }
import ./roster { Roster, ready_from }
import ./town { Route }
import ./trips { Trip }
import ./words

// The pool that `route` is in. `pinch` is its part of the roster's, which has the position of one
// trip for each bus.
pub type Pool {
  roster: read Roster,
  route: Route,
  pub readonly routes: List<Route>,
  pinch: List<Size>,
}
  claim @routes == Route.all.filter(other => @roster.plan.links.joins(other, @route))
  claim @pinch
    == @roster.pinch.filter(at => @roster.plan.links.joins(@roster.trips[at].route, @route))

pub fn Pool.new(roster: Roster, route: Route) -> Pool {
  claim result.roster == roster and result.route == route

  routes = Route.all.filter(other => roster.plan.links.joins(other, route))
  pinch = roster.pinch.filter(at => routes.has(roster.trips[at].route))
  Pool { roster, route, routes, pinch }
}

pub fn Pool.buses(self) -> Size { @pinch.size }

// The minute at which the pool first needs all of its buses.
fn Pool.busiest_minute(self) -> Int? {
  claim (result is none) == (@buses() == 0)

  // Each of those buses really has a trip that it's making or resting from then.
  claim every at in @pinch {
    if result is some(minute) {
      @roster.trips[at].leaves <= minute < ready_from(@roster.plan, @roster.trips[at])
    }
  }

  @pinch.map(at => @roster.trips[at].leaves).max()
}

// Why the plan can't do with fewer buses, in a sentence for each pool.
pub fn reasons_for_fleet(roster: Roster) -> List<Text> {
  firsts = Route.all.filter(route => first_in_pool(roster.plan.links, route) == route)
  firsts.map(route => Pool(roster, route).reason())
}

fn Pool.reason(self) -> Text {
  numbers = words.listed(@routes.map(route => "{route.number}"))
  subject = if @routes.size == 1 { "Route {numbers} needs" } else { "Routes {numbers} need" }
  if @buses() == 1 { return "{subject} 1 bus." }

  // The latest of the trips is the one that's due, and the others keep their buses from making it.
  due = @pinch.max()
  busy = @pinch.filter(at => at != due).map(at => @roster.bus_of[at]).sorted()
  letters = words.listed(busy.map(bus => words.letter(bus)))
  verb = if busy.size == 1 { "is" } else { "are" }
  moment = words.time_of_day(@busiest_minute() else panic("every route has trips"))
  "{subject} {@buses()} buses, as {letters} {verb} out or resting when the {moment} is due."
}

// Buses that are only needed because longer trips are still out as a rush starts.
pub data Overlap { buses: Int, minute: Int }

// What the cards' sums account for: the larger sum of this route, and of each that's linked to it.
spec fn buses_in_sums(plan: Plan, route: Route) -> Int {
  Route.all.sum(other => if plan.links.joins(other, route) {
    max(plan.buses_alone(other, :usual), plan.buses_alone(other, :rush))
  } else {
    0
  })
}

pub fn Pool.overlap(self) -> Overlap? {
  // No bus is left unexplained, and none is blamed on an overlap that the sums have room for.
  claim match result {
    none => @buses() <= buses_in_sums(@roster.plan, @route)
    some(overlap) =>
      overlap.buses > 0 and @buses() == buses_in_sums(@roster.plan, @route) + overlap.buses
  }

  claim if result is some(overlap) { @busiest_minute() == overlap.minute }

  plan = @roster.plan
  in_sums = @routes.sum(it => max(plan.buses_alone(it, :usual), plan.buses_alone(it, :rush)))
  if @buses() <= in_sums { return none }
  Overlap { buses: @buses() - in_sums, minute: try @busiest_minute() }
}

// Whether a trip's bus is still resting when its route next leaves, with no link to make up for it
// by saving a bus in that hour.
pub fn rests_too_late(roster: Roster, trip: Trip) -> Bool {
  due = roster.trips.first_where(it => it.route == trip.route and it.leaves >= trip.arrives)
    else return false
  due.leaves < trip.rested(roster.plan)
    and not Pool(roster, trip.route).saves_a_bus_in(due.leaves / 60)
}

fn Pool.saves_a_bus_in(self, hour: Int) -> Bool {
  most_busy(@roster, @routes, hour) < @routes.sum(route => most_busy(@roster, [route], hour))
}

// The most buses that are out or resting on these routes at any one minute of the hour.
fn most_busy(roster: Roster, routes: [Route], hour: Int) -> Int {
  var busy = [0; 60]
  for trip in roster.trips {
    if not routes.has(trip.route) { continue }
    for minute in max(trip.leaves - hour * 60, 0)..min(trip.rested(roster.plan) - hour * 60, 60) {
      busy[minute] += 1
    }
  }

  busy.max() else 0
}
