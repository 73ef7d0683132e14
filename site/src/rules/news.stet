// Says in words how two plans differ, and what the difference costs.
import ./plan { Change, Period, Plan }
import ./roster { Roster }
import ./town { Detour, Route }
import ./words

pub fn changes_between(before: Plan, after: Plan) -> List<Change> {
  var wanted: List<Change> = [:links(after.links)]
  for detour in Detour.all {
    (is_on, period) = (after.detours.has(detour), after.only_in.get(detour))
    is_about_period = is_on and (period is not none or before.only_in.has(detour))
    wanted.push(
      if is_about_period { :detour_period(detour, period) } else { :detour(detour, is_on) }
    )
  }

  for route in Route.all {
    service = after.service(route)
    wanted.push(:headway(route, service.headway))
    wanted.push(:rest(route, service.rest))
    wanted.push(:leaves_at(route, service.leaves_at))
  }

  wanted.push(:changing_time(after.changing_time))
  wanted.push(:longest_wait(after.longest_wait))
  wanted.push(:first_hour(after.first_hour))
  wanted.push(:last_hour(after.last_hour))
  wanted.push(:morning_start(after.morning_start))
  wanted.push(:morning_hours(after.morning_hours))
  wanted.push(:afternoon_start(after.afternoon_start))
  wanted.push(:afternoon_hours(after.afternoon_hours))
  var changes = wanted.filter(change => before.after([change]) != before)

  // A rush frequency may only fit once the usual one has changed, so it can't be tried by itself.
  for route in Route.all {
    minutes = after.service(route).rush_headway
    if minutes != before.service(route).rush_headway { changes.push(:rush_headway(route, minutes)) }
  }

  changes
}

pub fn describe(changes: [Change]) -> Text { changes.map(sentence).join(" ") }

fn sentence(change: Change) -> Text {
  match change {
    :detour(detour, is_on) => {
      verb = if is_on { "calls at" } else { "skips" }
      "Route {detour.route.number} {verb} the {detour.place.name}."
    }
    :detour_period(detour, period) => {
      part = match period {
        none => "all day"
        some(:rush) => "only in the rush"
        some(:usual) => "only outside the rush"
      }

      "Route {detour.route.number} calls at the {detour.place.name} {part}."
    }
    :headway(route, minutes) => "Route {route.number} runs every {minutes} minutes."
    :rush_headway(route, some(minutes)) =>
      "Route {route.number} runs every {minutes} minutes in the rush."
    :rush_headway(route, none) => "Route {route.number} keeps its usual frequency in the rush."
    :rest(route, minutes) => "Route {route.number} rests for {words.minutes(minutes)}."
    :leaves_at(route, minute) => "Route {route.number} leaves at {words.past_the_hour(minute)}."
    :links(:separate) => "No routes are linked."
    :links(:all_three) => "All three routes are linked."
    :links(pair) => "Routes {pair.label} are linked."
    :changing_time(minutes) => "Riders need {words.minutes(minutes)} to change."
    :longest_wait(minutes) => "Riders wait up to {words.minutes(minutes)}."
    :first_hour(hour) => "The day starts at {words.time_of_day(hour * 60)}."
    :last_hour(hour) => "The day ends at {words.time_of_day(hour * 60)}."
    :morning_start(hour) => "The morning rush starts at {words.time_of_day(hour * 60)}."
    :morning_hours(hours) => "The morning rush lasts {words.hours(hours)}."
    :afternoon_start(hour) => "The afternoon rush starts at {words.time_of_day(hour * 60)}."
    :afternoon_hours(hours) => "The afternoon rush lasts {words.hours(hours)}."
  }
}

pub fn headline(before: Plan, after: Plan) -> Text {
  fleet = Roster(after).fleet()
  added: Int = fleet - Roster(before).fleet()
  amount: Text = if added.abs() == 1 { "a whole bus" } else { "{added.abs()} whole buses" }
  minutes = extra_minutes(before, after)
  if added < 0 {
    "That saves {amount}."
  } else if added > 0 and minutes > 0 {
    "{minutes.with_noun("extra minute costs", "extra minutes cost")} {amount}."
  } else if added > 0 {
    "That costs {amount}."
  } else if minutes > 0 {
    "{minutes.with_noun("extra minute", "extra minutes")}, and no extra bus."
  } else {
    "Still {words.buses(fleet)}."
  }
}

// Detours and rests are only blamed for a bus if nothing else changed with them, and no route got
// shorter, since the minutes that one route saves may be of no use to another. If a rush and
// the rest of the day gain different minutes, it's the greater number.
fn extra_minutes(before: Plan, after: Plan) -> Int {
  // The clerk is never told of fewer extra minutes than some route has really gained.
  claim every route: Route {
    every period: Period {
      if result > 0 and after.has_period(period) {
        after.cycle_minutes(route, period) - before.cycle_minutes(route, period) <= result
      }
    }
  }

  changes = changes_between(before, after)
  if not changes.all(it => it is :detour(_, _) | :detour_period(_, _) | :rest(_, _)) { return 0 }
  usual = minutes_gained(before, after, :usual) else return 0
  if not after.has_period(:rush) { return usual }
  rush = minutes_gained(before, after, :rush) else return 0
  max(usual, rush)
}

// What the three routes gain together, or none if one of them got shorter.
fn minutes_gained(before: Plan, after: Plan, period: Period) -> Int? {
  claim every route: Route {
    if result is some(total) {
      after.cycle_minutes(route, period) - before.cycle_minutes(route, period) <= total
    }
  }

  gained =
    Route.all.map(route => after.cycle_minutes(route, period) - before.cycle_minutes(route, period))
  if gained.any(minutes => minutes < 0) { none } else { gained.sum() }
}
