// A quick way to count a plan's buses and connections from one hour of it, without a roster. It's
// only used to search, and no figure on the page comes from it.
import ./plan { Links, Plan, first_in_pool }
import ./town { Route }

// How a route runs in every hour of a plan that doesn't vary. Its `cycle` is a trip and its rest.
pub data Rhythm { route: Route, leaves_at: Int, headway: Int, driving: Int, cycle: Int }

pub fn rhythms_of(plan: Plan) -> List<Rhythm> {
  Route.all.map(route => Rhythm {
    route,
    leaves_at: plan.service(route).first_minute(),
    headway: plan.service(route).headway,
    driving: plan.driving_minutes(route, :usual),
    cycle: plan.cycle_minutes(route, :usual),
  })
}

// How many of the route's trips have left by this minute, and haven't finished their rest.
fn Rhythm.busy_at(self, minute: Int) -> Int {
  (minute - @leaves_at).floor_div(@headway) - (minute - @leaves_at - @cycle).floor_div(@headway)
}

pub fn buses(rhythms: [Rhythm], links: Links) -> Int {
  var peaks = [0; 3]
  for rhythm in rhythms {
    pool = Int(first_in_pool(links, rhythm.route))
    for trip in 0..60 / rhythm.headway {
      minute = rhythm.leaves_at + trip * rhythm.headway
      busy =
        rhythms.sum(it => if links.joins(it.route, rhythm.route) { it.busy_at(minute) } else { 0 })
      peaks[pool] = max(peaks[pool], busy)
    }
  }

  peaks.sum()
}

pub fn connections(rhythms: [Rhythm], plan: Plan) -> Int {
  var made = 0
  for from in rhythms {
    for trip in 0..60 / from.headway {
      ready = from.leaves_at + trip * from.headway + from.driving + plan.changing_time
      made += rhythms.count(to => {
        wait = plan.changing_time + (to.leaves_at - ready).floor_mod(to.headway)
        to.route != from.route and wait <= plan.longest_wait
      })
    }
  }

  made
}
