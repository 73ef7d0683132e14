// Which of the town's places a day's trips really reach.
import ./roster { Roster }
import ./town { Detour, Place }

// The detours that some trip takes. One that's for the rush only has none if the day has no rush.
pub fn detours_taken(roster: Roster) -> List<Detour> {
  claim every detour: Detour {
    result.has(detour) == any trip in roster.trips { trip.takes(roster.plan, detour) }
  }

  Detour.all.filter(detour => roster.trips.any(trip => trip.takes(roster.plan, detour)))
}

pub fn is_served(roster: Roster, place: Place) -> Bool {
  claim result == any detour: Detour {
    detour.place == place and any trip in roster.trips { trip.takes(roster.plan, detour) }
  }

  detours_taken(roster).any(detour => detour.place == place)
}
