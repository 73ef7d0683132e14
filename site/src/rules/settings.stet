// The numbers in a plan that are typed, or stepped up and down.
import ./plan {
  AfternoonHour, Change, ChangingTime, FirstHour, LastHour, LongestWait, MinutePast, MorningHour,
  Plan, Rest, RushHours,
}
import ./town { Route }

pub type Setting =
  | rest(Route)
  | leaves_at(Route)
  | changing_time
  | longest_wait
  | first_hour
  | last_hour
  | morning_start
  | morning_hours
  | afternoon_start
  | afternoon_hours

pub fn Setting.value_in(self, plan: Plan) -> Int {
  match self {
    :rest(route) => plan.service(route).rest
    :leaves_at(route) => plan.service(route).first_minute()
    :changing_time => plan.changing_time
    :longest_wait => plan.longest_wait
    :first_hour => plan.first_hour
    :last_hour => plan.last_hour
    :morning_start => plan.morning_start
    :morning_hours => plan.morning_hours
    :afternoon_start => plan.afternoon_start
    :afternoon_hours => plan.afternoon_hours
  }
}

pub fn Setting.limits(self) -> (Int, Int) {
  match self {
    :rest(_) => (0, 15)
    :leaves_at(_) => (0, 59)
    :changing_time => (0, 10)
    :longest_wait => (1, 30)
    :first_hour => (5, 9)
    :last_hour => (16, 23)
    :morning_start => (5, 8)
    :afternoon_start => (14, 18)
    :morning_hours | :afternoon_hours => (0, 3)
  }
}

pub fn Setting.change_to(self, number: Int) -> Change? {
  // The limits that the clerk is told are the ones that are kept.
  claim (result is not none) == (@limits().0 <= number <= @limits().1)

  match self {
    :rest(route) => :rest(route, try Rest.of(number))
    :leaves_at(route) => :leaves_at(route, try MinutePast.of(number))
    :changing_time => :changing_time(try ChangingTime.of(number))
    :longest_wait => :longest_wait(try LongestWait.of(number))
    :first_hour => :first_hour(try FirstHour.of(number))
    :last_hour => :last_hour(try LastHour.of(number))
    :morning_start => :morning_start(try MorningHour.of(number))
    :morning_hours => :morning_hours(try RushHours.of(number))
    :afternoon_start => :afternoon_start(try AfternoonHour.of(number))
    :afternoon_hours => :afternoon_hours(try RushHours.of(number))
  }
}

// A number that the clerk enters is the one that's then shown, and no other number moves. A
// departure is shown as the first of its hour.
pub proof fn an_entry_sets_just_its_own_number(
  plan: Plan,
  setting: Setting,
  number: Int,
  other: Setting,
) {
  claim if setting.change_to(number) is some(change) and plan.after([change]) returns changed {
    other.value_in(changed)
      == if other != setting {
        other.value_in(plan)
      } else if setting is :leaves_at(route) {
        number % plan.service(route).headway
      } else {
        number
      }
  }
}

// Departures go round the clock. The other settings stop at their limits. A step that ends where
// it began is no change, since a departure may have kept a later minute than the one that's shown.
pub fn Setting.step(self, plan: Plan, amount: Int) -> Change? {
  // A departure moves by just that many minutes, and if that's none, the plan is left alone.
  claim if self is :leaves_at(route) {
    service = plan.service(route)
    if amount.floor_mod(service.headway) == 0 {
      result is none
    } else {
      result is some(:leaves_at(moved, minute))
        and moved == route
        and (minute - service.leaves_at - amount).floor_mod(service.headway) == 0
    }
  }

  var number = @value_in(plan) + amount
  if self is :leaves_at(route) { number = number.floor_mod(plan.service(route).headway) }
  if number == @value_in(plan) { none } else { @change_to(number) }
}
