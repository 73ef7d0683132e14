import ./plan { Change, MinutePast }
import ./roster { Roster }
import ./transfers { hourly_transfers }

fn verdict_on(pairing: Pairing, plan: Plan) -> Verdict {
  pairing.verdict(plan, hourly_transfers(Roster(plan)))
}

const one_to_three = Pairing { from: :riverside, to: :station }

fn text_after(changes: [Change]) -> Text { verdict_on(one_to_three, Plan {}.after(changes)).text }

test "waits that differ are given from the shortest to the longest" {
  // Riders who arrive at :05, :25 and :45 leave at :15, :30 and :00.
  uneven: List<Change> = [:headway(:riverside, 20), :headway(:station, 15)]
  expect text_after(uneven + [:longest_wait(15)]) == "5–15 min"
  expect text_after(uneven + [:longest_wait(14)]) == "2 of 3 work"

  // Riders arrive at :25 and :55.
  expect text_after([:headway(:station, 60), :leaves_at(:station, 10)]) == "15–45 min wait"
}

test "the shortfall is that of the tightest change" {
  expect text_after([:headway(:station, 60), :leaves_at(:station, 26)]) == "2 min short"

  // Riders have 1 minute or 6, and need 8.
  expect text_after([
    :headway(:riverside, 15), :headway(:station, 10), :leaves_at(:station, 1), :changing_time(8),
  ]) == "7 min short"
}

test "a pair with no transfers gets no tick" {
  expect one_to_three.verdict(Plan {}, []) == Verdict { standing: :missed, text: "no bus" }
}

test "a clerk who makes up the minutes that are short gets a connection" (plan: Plan) {
  hour = hourly_transfers(Roster(plan))
  for pairing in all() {
    short = pairing.verdict(plan, hour).text.strip_suffix(" min short")?.to_int() else continue
    minute = MinutePast((plan.service(pairing.to).leaves_at + short) % 60)
    later = verdict_on(pairing, plan.after([:leaves_at(pairing.to, minute)]))
    expect later.standing != :missed
  }
}
