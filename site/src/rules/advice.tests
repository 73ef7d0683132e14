import ./plan { Headway, Period, Service }
import ./samples { steady }
import ./town { Detour }

test "the quick count of an hour agrees with the roster" (drawn: Plan) {
  plan = steady(drawn)
  rhythms = hour_counts.rhythms_of(plan)
  expect score_of(plan) == Score {
    buses: hour_counts.buses(rhythms, plan.links),
    connections: hour_counts.connections(rhythms, plan),
  }
}

test "the first plan can't be bettered" { expect suggestions(Plan {}).is_empty() }

test "the clinic's bus and connections are won back by a link and a minute" {
  expect suggestions(Plan {}.after([:detour(:riverside_clinic, true)])) == [
    Suggestion {
      changes: [:links(:one_and_two), :leaves_at(:station, 1)],
      score: Score { buses: 3, connections: 12 },
    },
  ]
}

test "if route 1 is the one that's out of step, it alone is moved" {
  found = suggestions(Plan {}.after([:leaves_at(:riverside, 12)]))
  expect found.size == 1 and found[0].changes == [Change.leaves_at(:riverside, 2)]
}

// The score of every way to link and time the routes. Moving all three together changes nothing,
// so route 3 stays where it is.
fn every_score(plan: Plan) -> List<Score> {
  var scores = List<Score>(), rhythms = hour_counts.rhythms_of(plan)
  for first in 0..plan.service(:riverside).headway {
    for second in 0..plan.service(:hillside).headway {
      rhythms[0].leaves_at = first
      rhythms[1].leaves_at = second
      connections = hour_counts.connections(rhythms, plan)
      for links in Links.all {
        scores.push(Score { buses: hour_counts.buses(rhythms, links), connections })
      }
    }
  }

  scores
}

test "the scheduler offers the cheapest and the best connected of all plans" (drawn: Plan) {
  set_time_limit(120s)
  plan = steady(drawn)
  expect suggestions(plan).map(it => it.score) == best_of(every_score(plan), score_of(plan))
}

// The cheapest and the best connected of the scores, unless the clerk has them already.
fn best_of(scores: [Score], now: Score) -> List<Score> {
  cheapest = scores.min_by(it => (it.buses, -it.connections)) else panic("no scores")
  best_connected = scores.min_by(it => (-it.connections, it.buses)) else panic("no scores")
  var wanted = List<Score>()
  if cheapest != now { wanted.push(cheapest) }
  if best_connected != now and best_connected != cheapest { wanted.push(best_connected) }
  wanted
}

test "the quick count of a day agrees with the roster" (plan: Plan, minutes: [MinutePast; 3]) {
  set_time_limit(120s)
  counts = DayCounts(plan)
  moved = plan.after(Route.all.map(route => Change.leaves_at(route, minutes[Int(route)])))
  [one, two, three] = moved.services.map(it => it.first_minute())[..] else panic("three routes")
  expect counts.connections(one, two, three)
    == daily_transfers(Roster(moved)).count(it => it.connects())
  for links in Links.all {
    expect counts.buses(one, two, three, links) == Roster(moved.after([:links(links)])).fleet()
  }
}

// A score, how many changes it takes to get it, and how many minutes they move the routes.
data Option { score: Score, changes: Int, minutes: Int }

// How far a route's departures would move to leave at this minute, the shorter way round.
fn minutes_apart(service: Service, minute: Int) -> Int {
  apart = (minute - service.first_minute()).abs()
  min(apart, service.headway - apart)
}

// Every way to link and time the routes of a plan that varies.
fn every_option(plan: Plan) -> List<Option> {
  counts = DayCounts(plan)
  var options = List<Option>()
  for one in 0..plan.services[0].headway {
    for two in 0..plan.services[1].headway {
      for three in 0..plan.services[2].headway {
        var moves = 0, minutes = 0
        for i, minute in [one, two, three] {
          if minute != plan.services[i].first_minute() { moves += 1 }
          minutes += minutes_apart(plan.services[i], minute)
        }

        connections = counts.connections(one, two, three)
        for links in Links.all {
          score = Score { buses: counts.buses(one, two, three, links), connections }
          changes = moves + if links == plan.links { 0 } else { 1 }
          options.push(Option { score, changes, minutes })
        }
      }
    }
  }

  options
}

// Two routes are kept frequent, so that there are few enough options to list.
type Frequent = Headway where it <= 20

test "for a plan that varies, it offers the best of the whole day, by the fewest changes" (
  drawn: Plan,
  free: Route,
  headways: [Frequent; 2],
  detour: Detour,
  period: Period,
) {
  set_time_limit(120s)
  others = free.others()
  plan = drawn.after([
    :headway(others[0], headways[0]),
    :headway(others[1], headways[1]),
    :detour_period(detour, period),
  ])
  options = every_option(plan)
  found = suggestions(plan)
  expect found.map(it => it.score) == best_of(options.map(it => it.score), score_of(plan))
  for suggestion in found {
    moved = plan.after(suggestion.changes)
    minutes = Route.all.sum(it => minutes_apart(plan.service(it), moved.service(it).first_minute()))
    as_good = options.filter(it => it.score == suggestion.score)
    expect as_good.all(it => (it.changes, it.minutes) >= (Int(suggestion.changes.size), minutes))
  }
}

test "no links and times beat the advice, whatever the frequencies" (
  drawn: Plan,
  links: Links,
  minutes: [MinutePast; 3],
) {
  set_time_limit(120s)
  plan = drawn.after([:detour_period(:station_school, :rush)])
  rival = score_of(
    plan.after(
      [Change.links(links)] + Route.all.map(route => Change.leaves_at(route, minutes[Int(route)]))
    )
  )
  offered = suggestions(plan).map(it => it.score) + [score_of(plan)]
  for aim in Aim.all { expect offered.any(it => aim.rank(it) <= aim.rank(rival)) }
}

test "the rushes' times make no difference to the advice on a plan that doesn't vary" (
  drawn: Plan,
) {
  set_time_limit(120s)
  plan = steady(drawn)
  expect suggestions(plan) == suggestions(plan.after([:morning_hours(0), :afternoon_hours(0)]))
}
