// Everything that the clerk chooses. All times are whole minutes, and a time of day is the number
// of minutes since midnight.
import json { Json }
import ./town { Detour, Route, direct_minutes }

// The minutes between departures. Each divides an hour, so departures keep their minutes past it.
pub type Headway = Int where it is 10 | 15 | 20 | 30 | 60
pub const headways: List<Headway> = [10, 15, 20, 30, 60]

pub type Rest = Int where 0 <= it <= 15
pub type MinutePast = Int where 0 <= it <= 59
pub type ChangingTime = Int where 0 <= it <= 10
pub type LongestWait = Int where 1 <= it <= 30
pub type FirstHour = Int where 5 <= it <= 9
pub type LastHour = Int where 16 <= it <= 23
pub type MorningHour = Int where 5 <= it <= 8
pub type AfternoonHour = Int where 14 <= it <= 18
pub type RushHours = Int where 0 <= it <= 3

// Every trip leaves in a rush, or outside them.
pub type Period = usual | rush

// How one route is run. A bus takes its `rest` at the square, after each trip on the route.
// With no `rush_headway`, it runs just as often in a rush.
pub data Service {
  headway: Headway = 30,
  rest: Rest = 4,
  leaves_at: MinutePast = 0,
  rush_headway: Headway? = none,
} where fits(rush_headway, headway)

// A rush frequency has to keep every usual departure, and add some.
fn fits(rush_headway: Headway?, headway: Headway) -> Bool {
  if rush_headway is some(minutes) { minutes < headway and headway % minutes == 0 } else { true }
}

// The rush frequencies that the route may have, from the fewest buses to the most.
pub fn Service.rush_headways(self) -> List<Headway> {
  claim every minutes: Headway {
    result.has(minutes) == (minutes < @headway and @headway % minutes == 0)
  }

  headways.reversed().filter(minutes => fits(minutes, @headway))
}

pub fn Service.headway_in(self, period: Period) -> Headway {
  if period == :rush and @rush_headway is some(minutes) { minutes } else { @headway }
}

// The first minute of each hour at which a usual departure leaves the square.
pub fn Service.first_minute(self) -> MinutePast { @leaves_at % @headway }

// Which routes' buses may continue onto each other.
pub table Links | label: Str {
  separate      | "None"
  one_and_two   | "1 + 2"
  one_and_three | "1 + 3"
  two_and_three | "2 + 3"
  all_three     | "All"
}

// Linked routes share a pool of buses. This is the first of those routes.
pub table first_in_pool(links: Links, route: Route) -> Route {
  :all_three     | _         => :riverside
  :one_and_two   | :hillside => :riverside
  :one_and_three | :station  => :riverside
  :two_and_three | :station  => :hillside
  _              | _         => route
}

pub fn Links.joins(self, a: Route, b: Route) -> Bool {
  first_in_pool(self, a) == first_in_pool(self, b)
}

claim every a: Route {
  every b: Route {
    if a != b {
      not Links.separate.joins(a, b)
        and Links.all_three.joins(a, b)
        and Links.one_and_two.joins(a, b) == (a != :station and b != :station)
        and Links.one_and_three.joins(a, b) == (a != :hillside and b != :hillside)
        and Links.two_and_three.joins(a, b) == (a != :riverside and b != :riverside)
    }
  }
}

// `detours` has those that are on. One runs all day, unless `only_in` gives it a period.
pub data Plan {
  services: [Service; 3] = [Service {}, Service { leaves_at: 2 }, Service {}],
  detours: Set<Detour> = Set(),
  links: Links = :separate,
  changing_time: ChangingTime = 3,
  longest_wait: LongestWait = 10,
  first_hour: FirstHour = 7,
  last_hour: LastHour = 19,
  morning_start: MorningHour = 7,
  morning_hours: RushHours = 2,
  afternoon_start: AfternoonHour = 15,
  afternoon_hours: RushHours = 2,
  only_in: Map<Detour, Period> = Map(),
} where only_in.all((detour, _) => detours.has(detour))

pub Period is Json
pub Service is Json
pub Links is Json
pub Plan is Json

pub fn Plan.service(self, route: Route) -> edit Service { @services[Int(route)] }

// Buses leave the square from `day_start`, up to but not including `day_end`.
pub fn Plan.day_start(self) -> Int { @first_hour * 60 }
pub fn Plan.day_end(self) -> Int { @last_hour * 60 }

// A rush runs from `start`, up to but not including `end`.
pub data Rush { start: Int, end: Int }

// The rushes as they're cut to the day's hours, without any that's then empty.
pub fn Plan.rushes(self) -> List<Rush> {
  claim every rush in result { @day_start() <= rush.start < rush.end <= @day_end() }
  claim every minute in @day_start()..@day_end() {
    result.any(rush => rush.start <= minute < rush.end) == (@period_at(minute) == :rush)
  }

  [
    @cut_to_day(@morning_start, @morning_hours),
    @cut_to_day(@afternoon_start, @afternoon_hours),
  ].filter(rush => rush.start < rush.end)
}

fn Plan.cut_to_day(self, start: Int, hours: Int) -> Rush {
  Rush { start: max(start * 60, @day_start()), end: min((start + hours) * 60, @day_end()) }
}

// Noon is never in a rush, but both rushes may be empty.
pub fn Plan.has_period(self, period: Period) -> Bool {
  period == :usual or not @rushes().is_empty()
}

// Whether a trip that leaves the square at this minute is in a rush.
pub fn Plan.period_at(self, minute: Int) -> Period {
  claim if minute >= 0 {
    (result == :rush)
      == (0 <= minute / 60 - @morning_start < @morning_hours
        or 0 <= minute / 60 - @afternoon_start < @afternoon_hours)
  }

  is_in_rush = @morning_start * 60 <= minute < (@morning_start + @morning_hours) * 60
    or @afternoon_start * 60 <= minute < (@afternoon_start + @afternoon_hours) * 60
  if is_in_rush { :rush } else { :usual }
}

// Whether the rushes have any say in the plan's trips.
pub fn Plan.varies(self) -> Bool {
  claim (not result)
    == (@only_in.size == 0 and every service in @services { service.rush_headway is none })

  @services.any(service => service.rush_headway is not none) or not @only_in.is_empty()
}

// Riders who need longer to change than they'll wait never connect, whenever the buses leave.
pub fn Plan.can_connect(self) -> Bool { @changing_time <= @longest_wait }

pub fn Plan.runs_all_day(self, detour: Detour) -> Bool {
  @detours.has(detour) and not @only_in.has(detour)
}

// Whether the trips that leave in this period take the detour.
pub fn Plan.takes(self, detour: Detour, period: Period) -> Bool {
  claim result == (@runs_all_day(detour) or @only_in.get(detour) == period)

  @detours.has(detour) and (@only_in.get(detour) else period) == period
}

// What one detour adds to its route, which is nothing while it isn't running.
pub spec fn Plan.added_by(self, detour: Detour, period: Period) -> Int {
  if @takes(detour, period) { detour.minutes } else { 0 }
}

pub fn Plan.detour_minutes(self, route: Route, period: Period) -> Int {
  claim result >= 0
  claim result == match route {
    :riverside => @added_by(:riverside_clinic, period) + @added_by(:riverside_supermarket, period)
    :hillside => @added_by(:hillside_clinic, period) + @added_by(:hillside_school, period)
    :station => @added_by(:station_school, period) + @added_by(:station_supermarket, period)
  }

  Detour.all.sum(detour => if detour.route == route and @takes(detour, period) {
    detour.minutes
  } else {
    0
  })
}

// The time from leaving the square to getting back to it.
pub fn Plan.driving_minutes(self, route: Route, period: Period) -> Int {
  claim result == direct_minutes(route) + route.detours().sum(detour => @added_by(detour, period))

  direct_minutes(route) + @detour_minutes(route, period)
}

// The time from leaving the square to being able to leave it again.
pub fn Plan.cycle_minutes(self, route: Route, period: Period) -> Int {
  @driving_minutes(route, period) + @service(route).rest
}

// How many buses a route needs to keep up this period's service, if it shares none.
pub fn Plan.buses_alone(self, route: Route, period: Period) -> Int {
  // They're the fewest that can cover a trip and its rest, leaving as often as the route does.
  spec headway = @service(route).headway_in(period)
  claim (result - 1) * headway < @cycle_minutes(route, period) <= result * headway

  @cycle_minutes(route, period).ceil_div(@service(route).headway_in(period))
}

// Whether the route's trips get both shorter and more frequent as a rush starts.
pub fn Plan.can_overlap(self, route: Route) -> Bool {
  @service(route).rush_headway is not none
    and @cycle_minutes(route, :usual) > @cycle_minutes(route, :rush)
}

pub type Change =
  | detour(Detour, is_on: Bool)
  | detour_period(Detour, Period?)
  | headway(Route, Headway)
  | rush_headway(Route, Headway?)
  | rest(Route, Rest)
  | leaves_at(Route, MinutePast)
  | links(Links)
  | changing_time(ChangingTime)
  | longest_wait(LongestWait)
  | first_hour(FirstHour)
  | last_hour(LastHour)
  | morning_start(MorningHour)
  | morning_hours(RushHours)
  | afternoon_start(AfternoonHour)
  | afternoon_hours(RushHours)

pub spec fn only_links_and_times(changes: [Change]) -> Bool {
  every change in changes { change is :links(_) | :leaves_at(_, _) }
}

// The two plans differ in nothing but their links and departure times.
pub spec fn is_same_service(a: Plan, b: Plan) -> Bool {
  identical(b, Plan { ..a, links: b.links, services: b.services }) and every i in 0..3 {
    b.services[i] == Service { ..a.services[i], leaves_at: b.services[i].leaves_at }
  }
}

// A new frequency keeps the rush one just if that's still shorter and divides it.
pub proof fn a_rush_frequency_stays_while_it_fits(plan: Plan, route: Route, headway: Headway) {
  claim if plan.after([:headway(route, headway)]) returns changed {
    rush = plan.service(route).rush_headway
    still_fits = rush is some(minutes) and minutes < headway and headway % minutes == 0
    changed.service(route) == Service {
      ..plan.service(route),
      headway,
      rush_headway: if still_fits { rush } else { none },
    }
  }
}

pub fn Plan.after(self, changes: [Change]) -> Plan {
  claim if changes is [change] { result == @after_one(change) }
  claim if only_links_and_times(changes) { is_same_service(self, result) }

  var plan = self
  for change in changes { plan = plan.after_one(change) }
  plan
}

fn Plan.after_one(take self, change: Change) -> Plan {
  var plan = self
  match change {
    :detour(detour, true) | :detour_period(detour, none) => {
      _ = plan.only_in.swap_remove(detour)
      _ = plan.detours.add(detour)
    }
    :detour(detour, false) => {
      _ = plan.only_in.swap_remove(detour)
      _ = plan.detours.swap_remove(detour)
    }
    :detour_period(detour, some(period)) => {
      _ = plan.detours.add(detour)
      plan.only_in[detour] = period
    }
    :headway(route, headway) => {
      edit service = plan.service(route)
      if not fits(service.rush_headway, headway) { service.rush_headway = none }
      service.headway = headway
    }
    :rush_headway(route, minutes) => {
      // Another tab may have changed the usual frequency since this one was offered.
      edit service = plan.service(route)
      if fits(minutes, service.headway) { service.rush_headway = minutes }
    }
    :rest(route, minutes) => plan.service(route).rest = minutes
    :leaves_at(route, minute) => plan.service(route).leaves_at = minute
    :links(links) => plan.links = links
    :changing_time(minutes) => plan.changing_time = minutes
    :longest_wait(minutes) => plan.longest_wait = minutes
    :first_hour(hour) => plan.first_hour = hour
    :last_hour(hour) => plan.last_hour = hour
    :morning_start(hour) => plan.morning_start = hour
    :morning_hours(hours) => plan.morning_hours = hours
    :afternoon_start(hour) => plan.afternoon_start = hour
    :afternoon_hours(hours) => plan.afternoon_hours = hours
  }

  plan
}
