import ./plan { Change, Plan }

// What a rider finds who comes in on route 1's first trip, and wants route 3.
fn first_outcome(changes: [Change]) -> Outcome {
  roster = Roster(Plan {}.after(changes))
  Transfer(roster, roster.trips[0], :station).outcome
}

test "the full changing time is enough, and a minute less isn't" {
  expect first_outcome([:changing_time(5)]) is :connects(Trip { leaves: 450, .. })
  expect first_outcome([:changing_time(6)]) is :too_tight(Trip { leaves: 450, .. })
}

test "the longest wait is a connection, and a minute more isn't" {
  expect first_outcome([:leaves_at(:station, 5)]) is :connects(Trip { leaves: 455, .. })
  expect first_outcome([:leaves_at(:station, 6)]) is :too_long(Trip { leaves: 456, .. })
}

test "a rider who just misses one bus connects if the next is soon enough" {
  changes: List<Change> = [:changing_time(6), :headway(:station, 10), :longest_wait(15)]
  expect first_outcome(changes) is :connects(Trip { leaves: 460, .. })
}

test "with no changing time, a bus that leaves in the same minute connects" {
  expect first_outcome([:changing_time(0), :leaves_at(:station, 25)])
    is :connects(Trip { leaves: 445, .. })
}

test "a bus that left a minute before the rider arrived isn't the one that they just miss" {
  expect first_outcome([:leaves_at(:station, 25)]) is :too_tight(Trip { leaves: 445, .. })
  expect first_outcome([:leaves_at(:station, 24)]) is :too_long(Trip { leaves: 474, .. })
}

test "nothing connects if riders need longer to change than they'll wait" {
  changes: List<Change> = [:changing_time(6), :longest_wait(4)]
  expect first_outcome(changes) is :too_tight(Trip { leaves: 450, .. })
  expect first_outcome(changes + [:leaves_at(:station, 1)]) is :too_long(Trip { leaves: 451, .. })
}

test "the last bus in has nothing to meet" {
  roster = Roster(Plan {})
  last = roster.trips[roster.trips.size - 1]
  expect Transfer(roster, last, :station).outcome == :last_has_gone
}

test "an hour of the first plan has twelve connections, half of them across the hour" {
  transfers = hourly_transfers(Roster(Plan {}))
  expect transfers.all(transfer => transfer.connects())
  expect transfers.filter_map(transfer => transfer.gap()) == [7, 5, 7, 9, 7, 7, 7, 5, 7, 9, 7, 7]
}

test "the typical hour never runs into either end of the day" (plan: Plan) {
  transfers = hourly_transfers(Roster(plan))
  expect transfers.size == 2 * plan.services.sum(service => 60 / service.headway)
  expect transfers.all(transfer => transfer.outcome != :last_has_gone)
}
