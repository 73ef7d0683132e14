// The plan on the clerk's desk, and what follows from it.
import storage
import extra/undo
import ../rules/plan { Change, Plan }
import ../rules/roster { Roster }
import ../rules/transfers { hourly_transfers }

live saved = storage.slot("plan", Plan {}, on.outside_change: forget_history())
var history = undo.History<Plan>.new()

var last_saved: Plan? = none

// A change that shows while something is being dragged, and isn't saved until it's let go.
var draft: Change? = none

pub live plan = if @draft is some(change) { @saved.value.after([change]) } else { @saved.value }

// The plan as it was before the latest change, if there has been one since the page opened.
pub live previous: Plan? = if @plan != @saved.value { @saved.value } else { @last_saved }

pub live roster = Roster(@plan)
pub live transfers = hourly_transfers(@roster)
pub live can_undo = @history.can_undo()
pub live can_redo = @history.can_redo()

// How many buses a change would add. It's negative if the change would save some.
pub fn price_of(change: Change) -> Int { Roster(@plan.after([change])).fleet() - @roster.fleet() }

pub fn apply(changes: [Change]) { adopt(@saved.value.after(changes)) }

// Replaces the plan, as one step that can be undone.
pub fn adopt(next: Plan) {
  if next == @saved.value { return }
  @history.record(@saved.value)
  save(next)
}

pub fn preview(change: Change?) { @draft = change }

pub fn keep_preview() {
  if @draft.take() is some(change) { apply([change]) }
}

pub fn step_back() {
  var next = copy @saved.value
  if @history.undo(edit next) { save(next) }
}

pub fn step_forward() {
  var next = copy @saved.value
  if @history.redo(edit next) { save(next) }
}

fn save(next: Plan) {
  @last_saved = @saved.value
  @saved.set(next)
}

// Otherwise Undo would erase what was done in another tab.
fn forget_history() {
  @history.clear()
  @last_saved = none
}
