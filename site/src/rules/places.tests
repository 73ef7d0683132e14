import ./plan { Change }
import ./samples { roster_after }

fn served_after(changes: [Change]) -> List<Place> {
  roster = roster_after(changes)
  Place.all.filter(place => is_served(roster, place))
}

test "a place is served if any trip calls there" {
  expect served_after([:detour(:hillside_clinic, true), :detour(:hillside_school, true)])
    == [Place.clinic, Place.school]

  part_day: List<Change> = [
    :detour_period(:hillside_clinic, :usual), :detour_period(:hillside_school, :rush),
  ]
  expect served_after(part_day + [:first_hour(9)]) == [Place.clinic, Place.school]
  expect served_after(part_day + [:first_hour(9), :afternoon_hours(0)]) == [Place.clinic]
}
