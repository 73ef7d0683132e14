// Sums up an hour's transfers from one route to another.
import ./plan { Plan }
import ./town { Route }
import ./transfers { Transfer }

pub data Pairing { from: Route, to: Route }

pub fn all() -> List<Pairing> {
  Route.all.flat_map(from => from.others().map(to => Pairing { from, to }))
}

pub fn Pairing.covers(self, transfer: Transfer) -> Bool {
  transfer.arriving.route == @from and transfer.to == @to
}

pub type Standing = met | mixed | missed

pub data Verdict { standing: Standing, text: Text }

pub fn Pairing.verdict(self, plan: Plan, hour: [Transfer]) -> Verdict {
  transfers = hour.filter(transfer => @covers(transfer))
  made = transfers.count(transfer => transfer.connects())
  gaps = transfers.filter_map(transfer => transfer.gap())
  (some(shortest), some(longest)) = (gaps.min(), gaps.max())
    else return Verdict { standing: :missed, text: "no bus" }

  waits = if shortest == longest { "{shortest} min" } else { "{shortest}–{longest} min" }
  if made == transfers.size {
    Verdict { standing: :met, text: waits }
  } else if made > 0 {
    Verdict { standing: :mixed, text: "{made} of {transfers.size} work" }
  } else if shortest < plan.changing_time {
    Verdict { standing: :missed, text: "{plan.changing_time - shortest} min short" }
  } else {
    Verdict { standing: :missed, text: "{waits} wait" }
  }
}
