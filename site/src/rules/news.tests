fn headline_of(changes: [Change]) -> Text { headline(Plan {}, Plan {}.after(changes)) }

test "the changes between two plans turn one into the other" (before: Plan, after: Plan) {
  expect before.after(changes_between(before, after)) == after
  expect changes_between(after, after).is_empty()
}

test "the headline says what the minutes cost" {
  expect headline_of([:detour(:riverside_clinic, true)]) == "3 extra minutes cost a whole bus."
  expect headline_of([:detour(:hillside_school, true)]) == "4 extra minutes, and no extra bus."
  expect headline_of([:headway(:station, 10), :rest(:station, 5)]) == "That costs 2 whole buses."
  expect headline_of([:links(:all_three)]) == "Still 3 buses."
  expect headline(Plan {}.after([:rest(:riverside, 6)]), Plan {}) == "That saves a whole bus."
}

test "minutes that one route saves aren't taken off those that cost another a bus" {
  // Route 1 has a minute to spare, so one extra minute costs nothing.
  expect headline_of([:rest(:riverside, 5)]) == "1 extra minute, and no extra bus."
  expect headline_of([:detour(:riverside_clinic, true), :rest(:hillside, 2)])
    == "That costs a whole bus."
  expect headline_of([:detour(:hillside_school, true), :rest(:station, 1)]) == "Still 3 buses."

  // On one route they do offset each other.
  expect headline_of([:detour(:riverside_clinic, true), :rest(:riverside, 3)])
    == "2 extra minutes cost a whole bus."
}

test "a part-day detour's minutes are blamed only if some trip gains them, and none loses any" {
  rush_only = Plan {}.after([:detour_period(:riverside_clinic, :rush)])
  all_day = rush_only.after([:detour_period(:riverside_clinic, none)])
  outside = rush_only.after([:detour_period(:riverside_clinic, :usual)])
  expect headline(Plan {}, rush_only) == "3 extra minutes cost a whole bus."
  expect headline(rush_only, all_day) == "3 extra minutes, and no extra bus."
  expect headline(rush_only, outside) == "Still 4 buses."

  no_rush: List<Change> = [:morning_hours(0), :afternoon_hours(0)]
  expect headline(outside.after(no_rush), all_day.after(no_rush)) == "Still 4 buses."
  expect headline(rush_only.after(no_rush), outside.after(no_rush))
    == "3 extra minutes cost a whole bus."
}

test describe {
  [:detour(:station_school, false)]         => "Route 3 skips the school."
  [:detour_period(:station_school, :rush)]  => "Route 3 calls at the school only in the rush."
  [:detour_period(:station_school, :usual)] => "Route 3 calls at the school only outside the rush."
  [:detour_period(:station_school, none)]   => "Route 3 calls at the school all day."
  [:headway(:hillside, 20)]                 => "Route 2 runs every 20 minutes."
  [:rush_headway(:station, 10)]             => "Route 3 runs every 10 minutes in the rush."
  [:rush_headway(:station, none)]           => "Route 3 keeps its usual frequency in the rush."
  [:rest(:station, 1)]                      => "Route 3 rests for 1 minute."
  [:links(:separate)]                       => "No routes are linked."
  [:links(:all_three)]                      => "All three routes are linked."
  [:changing_time(2)]                       => "Riders need 2 minutes to change."
  [:longest_wait(12)]                       => "Riders wait up to 12 minutes."
  [:first_hour(6), :last_hour(22)]          => "The day starts at 06:00. The day ends at 22:00."
  [:morning_start(6)]                       => "The morning rush starts at 06:00."
  [:morning_hours(1)]                       => "The morning rush lasts 1 hour."
  [:afternoon_start(18)]                    => "The afternoon rush starts at 18:00."
  [:afternoon_hours(0)]                     => "The afternoon rush lasts 0 hours."
}
