import ./helpers { steady }

test "the quick count of an hour agrees with the roster" (drawn: Plan) {
  plan = steady(drawn)
  rhythms = pattern.rhythms_of(plan)
  expect score_of(plan) == Score {
    buses: pattern.buses(rhythms, plan.links),
    connections: pattern.connections(rhythms, plan),
  }
}

test "the first plan can't be bettered" { expect suggestions(Plan {}).is_empty() }

test "the clinic's bus and connections are won back by a link and a minute" {
  expect suggestions(Plan {}.after([:detour(:riverside_clinic, true)])) == [
    Suggestion {
      changes: [:links(:one_and_two), :leaves_at(:station, 1)],
      score: Score { buses: 3, connections: 12 },
    },
  ]
}

test "if route 1 is the one that's out of step, it alone is moved" {
  found = suggestions(Plan {}.after([:leaves_at(:riverside, 12)]))
  expect found.size == 1 and found[0].changes == [Change.leaves_at(:riverside, 2)]
}

// The score of every way to link and time the routes. Moving all three together changes nothing,
// so route 3 stays where it is.
fn every_score(plan: Plan) -> List<Score> {
  var scores = List<Score>(), rhythms = pattern.rhythms_of(plan)
  for first in 0..plan.service(:riverside).headway {
    for second in 0..plan.service(:hillside).headway {
      rhythms[0].leaves_at = first
      rhythms[1].leaves_at = second
      connections = pattern.connections(rhythms, plan)
      for links in Links.all {
        scores.push(Score { buses: pattern.buses(rhythms, links), connections })
      }
    }
  }

  scores
}

test "the scheduler offers the cheapest and the best connected of all plans" (drawn: Plan) {
  set_time_limit(120s)
  plan = steady(drawn)
  now = score_of(plan)
  scores = every_score(plan)
  cheapest = scores.min_by(it => (it.buses, -it.connections)) else panic("no scores")
  best_connected = scores.min_by(it => (-it.connections, it.buses)) else panic("no scores")
  var wanted = List<Score>()
  if cheapest != now { wanted.push(cheapest) }
  if best_connected != now and best_connected != cheapest { wanted.push(best_connected) }
  expect suggestions(plan).map(it => it.score) == wanted
}
