// The plans that one tab's Undo and Redo lead to.
import ./plan { Plan }

// This counts only the steps that aren't kept.
const max_steps = 1_000

// A step is kept if it's a link's replacing of someone's own plan, which may have no other copy.
data Step { plan: Plan, is_kept: Bool }

pub type History { earlier: List<Step> = [], later: List<Step> = [] }

pub fn History.new() -> History { History {} }

pub fn History.can_undo(self) -> Bool {
  claim result or @kept().is_empty()

  not @earlier.is_empty()
}

pub fn History.can_redo(self) -> Bool { not @later.is_empty() }

// The steps that only Undo may take away, oldest first.
fn History.kept(self) -> List<Step> { @earlier.filter(step => step.is_kept) }

// Adds a step for a change that has been made to `before`.
pub fn History.record(edit self, before: Plan, is_kept: Bool) {
  claim if is_kept { @kept() == old @kept() + [Step { plan: before, is_kept }] }
  claim if not is_kept { @kept() == old @kept() }

  if @earlier.count(step => not step.is_kept) >= max_steps
      and not is_kept
      and @earlier.find_where(step => not step.is_kept) is some(oldest) {
    _ = @earlier.remove(oldest)
  }

  @earlier.push(Step { plan: before, is_kept })
  @later.clear()
}

// Gives the plan that goes in place of `current`, if there's a step to undo.
pub fn History.undo(edit self, current: Plan) -> Plan? {
  claim (result is not none) == old @can_undo()
  claim @kept() == old @kept()
    or (result is some(plan) and old @kept() == @kept() + [Step { plan, is_kept: true }])

  step = try @earlier.pop()
  @later.push(Step { ..step, plan: current })
  step.plan
}

pub fn History.redo(edit self, current: Plan) -> Plan? {
  claim @kept() == old @kept() or @kept() == old @kept() + [Step { plan: current, is_kept: true }]

  step = try @later.pop()
  @earlier.push(Step { ..step, plan: current })
  step.plan
}

pub fn History.forget_all_but_kept(edit self) {
  claim @kept() == old @kept()
  claim not @can_redo() and every step in @earlier { step.is_kept }

  @earlier.retain(step => step.is_kept)
  @later.clear()
}

spec fn undone_and_redone(history: History, current: Plan) -> (History, Plan?) {
  var after = copy history
  undone = after.undo(current) else return (after, none)
  redone = after.redo(undone)
  (after, redone)
}

// Redo returns to the plan from just before an Undo, and a step that was kept is kept again.
pub proof fn redo_takes_back_an_undo(history: History, current: Plan) {
  claim if history.can_undo() {
    undone_and_redone(history, current) == (history, some(current))
  }
}
