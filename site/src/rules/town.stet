// The town as it stands, which the clerk can't change. Each route is a loop that starts and ends at
// the square, and each place lies between two of the loops.
import json { Json }

pub table Route | number: Int | title: Str {
  riverside     | 1           | "Riverside"
  hillside      | 2           | "Hillside"
  station       | 3           | "Station"
}

pub table Place | title: Str {
  clinic        | "Clinic"
  school        | "School"
  supermarket   | "Supermarket"
}

// `minutes` is what a detour adds to the loop. It leaves the route at the stop `after`.
pub table Detour        | route: Route | place: Place | minutes: Int | after: Stop {
  riverside_clinic      | :riverside   | :clinic      | 3            | :library
  riverside_supermarket | :riverside   | :supermarket | 4            | :wharf
  hillside_clinic       | :hillside    | :clinic      | 6            | :church
  hillside_school       | :hillside    | :school      | 4            | :orchard
  station_school        | :station     | :school      | 5            | :market
  station_supermarket   | :station     | :supermarket | 2            | :foundry
}

pub Detour is Json

// No driver is asked to fit a detour into the time of the direct loop.
claim every detour: Detour { detour.minutes > 0 }

// `minute` is how long the bus takes to get there from the square, without any detour.
pub table Stop | route: Route | title: Str | minute: Int {
  library      | :riverside   | "Library"  | 4
  chapel       | :riverside   | "Chapel"   | 8
  mill         | :riverside   | "Old Mill" | 13
  wharf        | :riverside   | "Wharf"    | 18
  bridge       | :riverside   | "Bridge"   | 22
  church       | :hillside    | "Church"   | 3
  common       | :hillside    | "Common"   | 7
  beacon       | :hillside    | "Beacon"   | 11
  orchard      | :hillside    | "Orchard"  | 15
  park         | :hillside    | "Park"     | 18
  market       | :station     | "Market"   | 4
  brewery      | :station     | "Brewery"  | 8
  station      | :station     | "Station"  | 12
  foundry      | :station     | "Foundry"  | 15
  baths        | :station     | "Baths"    | 19
}

// How long a loop takes without any detour.
pub table direct_minutes(route: Route) -> Int {
  :riverside => 25
  :hillside  => 21
  :station   => 23
}

pub fn Route.detours(self) -> List<Detour> { Detour.all.filter(detour => detour.route == self) }

pub fn Route.stops(self) -> List<Stop> { Stop.all.filter(stop => stop.route == self) }

pub fn Route.others(self) -> List<Route> { Route.all.filter(other => other != self) }

// The stop at which a detour rejoins its route.
pub fn Detour.before(self) -> Stop { Stop.all[Int(@after) + 1] }

claim every detour: Detour { detour.after.route == detour.route == detour.before().route }
