test "a half-hourly route makes two trips an hour, and none at the closing hour" {
  trips = trips_of(Plan {}).filter(trip => trip.route == :riverside)
  expect trips.size == 24
  expect trips.first() == Trip { route: :riverside, leaves: 7 * 60, arrives: 7 * 60 + 25 }
  expect trips.last() == Trip { route: :riverside, leaves: 18 * 60 + 30, arrives: 18 * 60 + 55 }
}

test "a route that leaves at :50 every 20 minutes also leaves at :10 and :30" {
  plan = Plan {}.after([:leaves_at(:station, 50), :headway(:station, 20)])
  times = trips_of(plan).filter(trip => trip.route == :station).map(trip => trip.leaves - 7 * 60)
  expect times[..4] == [10, 30, 50, 70]
}

test "a detour delays the stops after it, and not those before" {
  expect calls_of(:riverside, Detour.all).map(call => "{call.halt.title()} {call.minute}") == [
    "Square 0", "Library 4", "Clinic 7", "Chapel 11", "Old Mill 16", "Wharf 21", "Supermarket 25",
    "Bridge 29", "Square 32",
  ]
}

test "routes 2 and 3 keep the town's times, with each place halfway along its detour" {
  expect calls_of(:hillside, Detour.all).map(call => "{call.halt.title()} {call.minute}") == [
    "Square 0", "Church 3", "Clinic 8", "Common 13", "Beacon 17", "Orchard 21", "School 24",
    "Park 28", "Square 31",
  ]
  expect calls_of(:station, Detour.all).map(call => "{call.halt.title()} {call.minute}") == [
    "Square 0", "Market 4", "School 8", "Brewery 13", "Station 17", "Foundry 20", "Supermarket 23",
    "Baths 26", "Square 30",
  ]
}

test "the calls run forward in time, and end when the trip arrives" (plan: Plan) {
  for trip in trips_of(plan) {
    calls = trip.calls(plan)
    for i in 1..calls.size { expect calls[i - 1].minute < calls[i].minute }
    expect calls.last() == Call { halt: :square, minute: trip.arrives - trip.leaves }
  }
}

test "a rush's departures are in step with the usual ones, and stop at its end" {
  plan = Plan {}.after([:rush_headway(:riverside, 15), :leaves_at(:riverside, 20)])
  times = trips_of(plan).filter(it => it.route == :riverside).map(it => it.leaves - 7 * 60)
  expect times[..9] == [5, 20, 35, 50, 65, 80, 95, 110, 140]
}
