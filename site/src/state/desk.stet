// The plan on the clerk's desk, and what follows from it.
import ../rules/plan { Change, Plan }
import ../rules/roster { Roster }
import ../rules/transfers { hourly_transfers }

pub var plan = Plan {}
pub live roster = Roster(@plan)
pub live transfers = hourly_transfers(@roster)

// The plan as it was before the latest change, if there has been one since the page opened.
pub var previous: Plan? = none

pub fn apply(changes: [Change]) {
  @previous = @plan
  @plan = @plan.after(changes)
}

// How many buses a change would add. It's negative if the change would save some.
pub fn price_of(change: Change) -> Int { Roster(@plan.after([change])).fleet() - @roster.fleet() }
