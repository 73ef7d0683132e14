test "a detour lengthens only its own route" {
  plan = Plan {}.after([:detour(:hillside_clinic, true), :detour(:hillside_school, true)])
  expect Route.all.map(route => plan.driving_minutes(route, :usual)) == [25, 31, 23]
  expect Route.all.map(route => plan.cycle_minutes(route, :usual)) == [29, 35, 27]
}

test "a detour that's switched on twice counts once, and switches off" {
  plan = Plan {}.after([:detour(:riverside_clinic, true), :detour(:riverside_clinic, true)])
  expect plan.detour_minutes(:riverside, :usual) == 3
  expect plan.after([:detour(:riverside_clinic, false)]) == Plan {}
}

test "a plan reads back as it was saved" (plan: Plan) {
  expect json.try_decode<Plan>(json.encode(plan)) == plan
}

test "a saved plan with a setting that's out of range isn't read" {
  expect json.try_decode<Plan>(`{"services":[{"headway":20},{},{}]}`) is not none
  expect json.try_decode<Plan>(`{"services":[{"headway":0},{},{}]}`) is none
  expect json.try_decode<Plan>(`{"services":[{"rest":-1},{},{}]}`) is none
  expect json.try_decode<Plan>(`{"services":[{},{}]}`) is none
  expect json.try_decode<Plan>(`{"changing_time":2.5}`) is none
}

test "the clerk is offered every frequency, from the most buses to the fewest" {
  expect headways == List.filled_by(61, minutes => minutes).filter_map(it => Headway.of(it))
}

test "a rush has the minute that it starts, and not the one that it ends" {
  periods = [419, 420, 539, 540, 899, 900, 1019, 1020].map(minute => Plan {}.period_at(minute))
  expect periods == [Period.usual, :rush, :rush, :usual, :usual, :rush, :rush, :usual]
}

test "a saved plan with a rush that's out of range isn't read" {
  for (name, low, high) in [
    ("morning_start", 5, 8), ("afternoon_start", 14, 18), ("morning_hours", 0, 3),
    ("afternoon_hours", 0, 3),
  ] {
    for number in low - 1..=high + 1 {
      plan = json.try_decode<Plan>("\{\"{name}\":{number}\}")
      expect (plan is not none) == (low <= number <= high)
    }
  }
}

test "a rush frequency is a shorter one that divides the usual one" {
  offered = headways.map(headway => Service { headway }.rush_headways().map(it => "{it}").join(" "))
  expect offered == ["", "", "10", "15 10", "30 20 15 10"]
  for headway in headways {
    for minutes in 0..=60 {
      text = "\{\"headway\":{headway},\"rush_headway\":{minutes}\}"
      expect (json.try_decode<Service>(text) is not none)
        == Service { headway }.rush_headways().any(it => it == minutes)
    }
  }
}

test "a rush frequency that doesn't fit is passed over" {
  plan = Plan {}.after([:rush_headway(:riverside, 10)])
  expect plan.after([:rush_headway(:riverside, 20)]) == plan
}

test "a part-day detour lengthens only its own period, and is all day once it's switched on again" {
  plan = Plan {}.after([
    :detour_period(:hillside_clinic, :rush), :detour_period(:hillside_school, :usual),
  ])
  expect Period.all.map(period => plan.driving_minutes(:hillside, period)) == [25, 27]
  off = plan.after([:detour(:hillside_clinic, false), :detour(:hillside_school, false)])
  expect plan.varies() and off == Plan {}
  expect off.after([:detour(:hillside_clinic, true)]).runs_all_day(:hillside_clinic)
}

test "a saved plan isn't read if it gives a period to a detour that's off, or an unknown one" {
  text = `{"detours":["station_school"],"only_in":[["station_school","rush"]]}`
  expect json.try_decode<Plan>(text) == Plan {}.after([:detour_period(:station_school, :rush)])
  expect json.try_decode<Plan>(text.replace(`["station_school"]`, "[]")) is none
  expect json.try_decode<Plan>(text.replace("rush", "night")) is none
}
