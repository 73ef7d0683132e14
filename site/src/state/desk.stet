// The plan on the clerk's desk, and what follows from it.
import storage
import ../rules/history { History }
import ../rules/plan { Change, Plan }
import ../rules/roster { Roster }

live saved = storage.slot("plan", Plan {}, on.outside_change: @before_last_save = none)

// Every tab has the same plan, so they all have the same history, and it lasts as long.
live steps = storage.slot("history", History())

// The plan that this tab last saved over, unless another tab has saved one since.
var before_last_save: Plan? = none

// A change that shows while something is being dragged, and isn't saved until it's let go.
var draft: Change? = none

// The page draws `plan`, which follows a drag. Whatever lasts has to come from `kept_plan`.
pub live kept_plan = @saved.value
pub live plan = if @draft is some(change) { @kept_plan.after([change]) } else { @kept_plan }

// The plan as it was before the latest change, if there has been one since the page opened.
pub live previous: Plan? = if @plan != @kept_plan { @kept_plan } else { @before_last_save }

pub live roster = Roster(@plan)
pub live can_undo = @steps.value.can_undo()
pub live can_redo = @steps.value.can_redo()

// How many buses a change would add. It's negative if the change would save some.
pub fn price_of(change: Change) -> Int {
  changed = @plan.after([change])
  if changed == @plan { 0 } else { Roster(changed).fleet() - @roster.fleet() }
}

pub fn apply(changes: [Change]) { adopt(newest().after(changes)) }

// Replaces the plan, as one step that can be undone.
pub fn adopt(next: Plan) {
  current = newest()
  if next == current { return }
  @steps.change(it => it.record(current))
  save(next)
}

pub fn preview(change: Change?) { @draft = change }

pub fn keep_preview() {
  if @draft.take() is some(change) { apply([change]) }
}

pub fn step_back() {
  current = newest()
  if @steps.change(it => it.undo(current)) is some(next) { save(next) }
}

pub fn step_forward() {
  current = newest()
  if @steps.change(it => it.redo(current)) is some(next) { save(next) }
}

fn save(next: Plan) {
  @before_last_save = @saved.value
  @saved.set(next)
}

// A tab that was asleep may not have heard of another's change, and mustn't save over it.
fn newest() -> Plan {
  @saved.read_again()
  @saved.value
}
