// The plans that one tab's Undo and Redo lead to.
import ./plan { Plan }

// This counts only the snapshots that aren't kept.
const max_snapshots = 1_000

// The plan on the other side of one change. It's kept if that change was a link's replacing of
// someone's own plan, which may have no other copy.
data Snapshot { plan: Plan, is_kept: Bool }

pub type History { earlier: List<Snapshot> = [], later: List<Snapshot> = [] }

pub fn History.new() -> History { History {} }

pub fn History.can_undo(self) -> Bool {
  claim result or @kept().is_empty()

  not @earlier.is_empty()
}

pub fn History.can_redo(self) -> Bool { not @later.is_empty() }

// The snapshots that only Undo may take away, oldest first.
fn History.kept(self) -> List<Snapshot> { @earlier.filter(snapshot => snapshot.is_kept) }

// Records the plan from just before a change.
pub fn History.record(edit self, before: Plan, is_kept: Bool) {
  claim if is_kept {
    @kept() == old @kept() + [Snapshot { plan: before, is_kept }]
  }

  claim if not is_kept { @kept() == old @kept() }

  if @earlier.count(snapshot => not snapshot.is_kept) >= max_snapshots
      and not is_kept
      and @earlier.find_where(snapshot => not snapshot.is_kept) is some(oldest) {
    _ = @earlier.remove(oldest)
  }

  @earlier.push(Snapshot { plan: before, is_kept })
  @later.clear()
}

// Gives the plan that goes in place of `current`, if there's anything to undo.
pub fn History.undo(edit self, current: Plan) -> Plan? {
  claim (result is not none) == old @can_undo()
  claim @kept() == old @kept()
    or (result is some(plan) and old @kept() == @kept() + [Snapshot { plan, is_kept: true }])

  snapshot = try @earlier.pop()
  @later.push(Snapshot { ..snapshot, plan: current })
  snapshot.plan
}

pub fn History.redo(edit self, current: Plan) -> Plan? {
  claim @kept() == old @kept()
    or @kept() == old @kept() + [Snapshot { plan: current, is_kept: true }]

  snapshot = try @later.pop()
  @earlier.push(Snapshot { ..snapshot, plan: current })
  snapshot.plan
}

pub fn History.forget_all_but_kept(edit self) {
  claim @kept() == old @kept()
  claim not @can_redo() and every snapshot in @earlier { snapshot.is_kept }

  @earlier.retain(snapshot => snapshot.is_kept)
  @later.clear()
}

spec fn undone_and_redone(history: History, current: Plan) -> (History, Plan?) {
  var after = copy history
  undone = after.undo(current) else return (after, none)
  redone = after.redo(undone)
  (after, redone)
}

// Redo returns to the plan from just before an Undo, and a snapshot that was kept is kept again.
pub proof fn redo_takes_back_an_undo(history: History, current: Plan) {
  claim if history.can_undo() {
    undone_and_redone(history, current) == (history, some(current))
  }
}
