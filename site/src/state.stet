// The plan that's on the page, and the only functions that change it.
import storage
import extra/sortable { Move }
import widgets/toasts
import ./history { History }
import ./plan { Plan, Setting, sample, written_sample }
import ./resize { Resize }
import ./results { Results }
import ./service { Limit }

// Changes to the limit, or to one service, are undone together if they come within this gap.
const burst_gap = 2s

type Subject = limit | service(id: Int)

var history = History()
var last_touch: (Subject, Moment)? = none

live saved = storage.slot("plan", written_sample, on.outside_change: forget_history())

pub live current = @saved.value.mended()
pub live can_undo = @history.can_undo()
pub live can_redo = @history.can_redo()
pub live results = Results(@current)

// A tab that's asleep misses what others save, so call this before acting on the plan.
pub fn catch_up() { @saved.read_again() }

fn newest() -> Plan {
  catch_up()
  @current
}

task catch_up_on_waking {
  loop {
    await Window.wait_for(["visibilitychange", "pageshow"])
    catch_up()
  }
}

task warn_of_a_damaged_save {
  run while @saved.is_unreadable

  warning = "Your saved plan is damaged, so the page has started from the sample."
  toasts.show(warning, kind: :error, duration: 0s)
}

pub fn set_limit(limit: Limit) { save(Plan { ..newest(), limit }, subject: :limit) }

pub fn adjust(id: Int, setting: Setting) {
  var next = newest()
  next.adjust(id, setting)
  save(next, subject: :service(id))
}

// Returns false if `resize` is no longer the first step. Each mark is undone by itself.
pub fn mark_done(resize: Resize) -> Bool {
  var next = newest()
  if not (@results.rollout is :planned(_, [first, ..]) and first.resize == resize) { return false }

  next.adjust(resize.service.id, :today(resize.to))
  save(next)
  true
}

pub fn add_service() -> Int {
  var next = newest()
  id = next.add()
  save(next)
  id
}

pub fn remove_service(id: Int) {
  var next = newest()
  next.remove(id)
  save(next)
}

pub fn move_service(move: Move<Int>) {
  var services = newest().services
  move.apply(edit services, service => service.id)
  save(Plan { ..@current, services })
}

pub fn clear_services() { save(Plan { ..newest(), services: [] }) }

pub fn load_sample() {
  catch_up()
  save(sample())
}

pub fn would_replace_own_work(linked: Plan) -> Bool { newest() != sample() and @current != linked }

pub fn open_linked(linked: Plan) { save(linked, is_kept: would_replace_own_work(linked)) }

pub fn undo() {
  catch_up()
  if @history.undo(@current) is some(earlier) { @saved.set(earlier.written()) }
  @last_touch = none
}

pub fn redo() {
  catch_up()
  if @history.redo(@current) is some(later) { @saved.set(later.written()) }
  @last_touch = none
}

fn save(next: Plan, subject: Subject? = none, is_kept: Bool = false) {
  if next == @current { return }

  now = Clock.now()
  is_same_burst =
    @last_touch is some((touched, at)) and subject == some(touched) and now - at < burst_gap
  if not is_same_burst { @history.record(@current, is_kept) }
  @last_touch = subject.map(it => (it, now))
  @saved.set(next.written())
}

// Once another tab has changed the plan, Undo here would erase its work. That's allowed only to
// bring back a plan that a link replaced.
fn forget_history() {
  @history.forget_all_but_kept()
  @last_touch = none
}
