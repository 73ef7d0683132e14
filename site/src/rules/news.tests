fn headline_of(changes: [Change]) -> Text { headline(Plan {}, Plan {}.after(changes)) }

test "the changes between two plans turn one into the other" (before: Plan, after: Plan) {
  expect before.after(changes_between(before, after)) == after
  expect changes_between(after, after).is_empty()
}

test "the headline says what the minutes cost" {
  expect headline_of([:detour(:riverside_clinic, true)]) == "3 extra minutes cost a whole bus."
  expect headline_of([:detour(:hillside_school, true)]) == "4 extra minutes, and no extra bus."
  expect headline_of([:headway(:station, 10), :rest(:station, 5)]) == "That costs 2 whole buses."
  expect headline_of([:links(:all_three)]) == "Still 3 buses."
  expect headline(Plan {}.after([:rest(:riverside, 6)]), Plan {}) == "That saves a whole bus."
}
