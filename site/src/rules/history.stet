// The plans that Undo and Redo lead to. Unlike extra/undo's history, this one can be saved.
import json { Json }
import ./plan { Plan }

const max_steps = 1000

// The nearest plan is at the end of each list.
pub type History { past: List<Plan> = [], future: List<Plan> = [] }

pub History is Json

pub fn History.new() -> History { History {} }

pub fn History.can_undo(self) -> Bool { not @past.is_empty() }
pub fn History.can_redo(self) -> Bool { not @future.is_empty() }

pub fn History.record(edit self, replaced: Plan) {
  // The plan is kept, and no earlier one is forgotten until there are 1,000.
  claim @past == (old @past)[max(0, (old @past).size - 999)..] + [replaced]
  claim @future.is_empty()

  @past.push(replaced)
  if @past.size > max_steps { @past.remove_range(0, @past.size - max_steps) }
  @future.clear()
}

// These two return the plan that takes the place of `current`, or none if there's no such step.
pub fn History.undo(edit self, current: Plan) -> Plan? {
  claim match result {
    some(plan) => @past + [plan] == old @past and @future == old @future + [current]
    none => (old @past).is_empty() and identical(self, old self)
  }

  plan = try @past.pop()
  @future.push(current)
  plan
}

pub fn History.redo(edit self, current: Plan) -> Plan? {
  claim match result {
    some(plan) => @future + [plan] == old @future and @past == old @past + [current]
    none => (old @future).is_empty() and identical(self, old self)
  }

  plan = try @future.pop()
  @past.push(current)
  plan
}
