// Sums up an hour's transfers from one route to another.
import ./plan { Plan }
import ./town { Route }
import ./transfers { Transfer }

pub data Pairing { from: Route, to: Route }

pub fn all() -> List<Pairing> {
  claim every pairing: Pairing { result.has(pairing) == (pairing.from != pairing.to) }

  Route.all.flat_map(from => from.others().map(to => Pairing { from, to }))
}

pub fn Pairing.covers(self, transfer: Transfer) -> Bool {
  transfer.arriving.route == @from and transfer.to == @to
}

pub type Standing = met | mixed | missed

pub data Verdict { standing: Standing, text: Text }

// These are the least and the most minutes that any of the transfers leaves for the change.
spec fn gaps_span(transfers: [Transfer], least: Int, most: Int) -> Bool {
  (any it in transfers { it.gap() == least })
    and (any it in transfers { it.gap() == most })
    and every it in transfers {
      if it.gap() is some(gap) { least <= gap <= most }
    }
}

pub fn Pairing.verdict(self, plan: Plan, hour: [Transfer]) -> Verdict {
  spec own = hour.filter(it => it.arriving.route == @from and it.to == @to)
  spec working = own.count(it => it.outcome is :connects(_))

  // A tick means that every rider connects, and `missed` that none does.
  claim (result.standing == :met) == (working == own.size > 0)
  claim (result.standing == :missed) == (working == 0)
  claim if result.standing == :mixed { result.text == "{working} of {own.size} work" }

  // In the day's first and last hours, a pair may have no bus to come in on, or none to go out on.
  claim if own.all(it => it.outcome == :last_has_gone) {
    result.text == if plan.changing_time > plan.longest_wait { "can’t work" } else { "no bus" }
  }

  // No rider waits longer than the clerk is told, or is more minutes short.
  claim every least: Int {
    every most: Int {
      if gaps_span(own, least, most) {
        match result.standing {
          :met if least == most => result.text == "{least} min"
          :met => result.text == "{least}–{most} min"
          :missed if plan.changing_time > plan.longest_wait => result.text == "can’t work"
          :missed if least < plan.changing_time =>
            result.text == "{plan.changing_time - least} min short"
          :missed if least == most => result.text == "{least} min wait"
          :missed => result.text == "{least}–{most} min wait"
          :mixed => true
        }
      }
    }
  }

  transfers = hour.filter(transfer => @covers(transfer))
  made = transfers.count(transfer => transfer.connects())
  gaps = transfers.filter_map(transfer => transfer.gap())
  (some(shortest), some(longest)) = (gaps.min(), gaps.max()) else return Verdict {
    standing: :missed,
    text: if plan.can_connect() { "no bus" } else { "can’t work" },
  }

  prove own == transfers
  prove gaps_span(own, shortest, longest)
  prove every least: Int {
    every most: Int {
      if gaps_span(own, least, most) { least == shortest and most == longest }
    }
  }

  waits = if shortest == longest { "{shortest} min" } else { "{shortest}–{longest} min" }
  if made == transfers.size {
    Verdict { standing: :met, text: waits }
  } else if made > 0 {
    Verdict { standing: :mixed, text: "{made} of {transfers.size} work" }
  } else if not plan.can_connect() {
    Verdict { standing: :missed, text: "can’t work" }
  } else if shortest < plan.changing_time {
    Verdict { standing: :missed, text: "{plan.changing_time - shortest} min short" }
  } else {
    Verdict { standing: :missed, text: "{waits} wait" }
  }
}
