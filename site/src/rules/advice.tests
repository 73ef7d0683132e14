test "the quick count agrees with the roster" (plan: Plan) {
  rhythms = pattern.rhythms_of(plan)
  expect score_of(plan) == Score {
    buses: pattern.buses(rhythms, plan.links),
    connections: pattern.connections(rhythms, plan),
  }
}

test "the first plan can't be bettered" { expect suggestions(Plan {}).is_empty() }

test "the clinic's bus and connections are won back by a link and a minute" {
  expect suggestions(Plan {}.after([:detour(:riverside_clinic, true)])) == [
    Suggestion {
      changes: [:links(:one_and_two), :leaves_at(:station, 1)],
      score: Score { buses: 3, connections: 12 },
    },
  ]
}

test "if route 1 is the one that's out of step, it alone is moved" {
  found = suggestions(Plan {}.after([:leaves_at(:riverside, 12)]))
  expect found.size == 1 and found[0].changes == [Change.leaves_at(:riverside, 2)]
}
