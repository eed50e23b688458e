// Whatever the administrator does, the screen and the summary keep the rules after every step.
import test_tabs { BrowserTab, css, open_blank_tab, open_tab, wait }
import ./audit { audit_screen, audit_summary }
import ./by_hand
import ./every_order
import ./helpers { Amount, Outline, amount_of, least_limit, web_and_api }
import ./page_helpers { Field, address_of, enter, link_holding, open_plan, saved_plan, sizes }
import ./plan { Plan, sample }
import ./service { Service }

with test_tabs

test "random use never breaks a rule on the screen, or in the summary" {
  set_time_limit(240s)
  tab = open_plan(Plan { ..sample(), limit: each(400, 112, 100) })
  for _ in 0..10 {
    for _ in 0..10 {
      tab.run_random_steps(1)
      audit_screen(tab, saved_plan(tab))
    }

    // These close any dialog, and enter whatever has only been typed.
    tab.press("escape")
    tab.press_in("Connection limit", "enter")
    audit_summary(tab, saved_plan(tab))
  }
}

test "a plan of any size keeps the rules, down to the limit at which it falls short" (
  outline: Outline,
) {
  set_time_limit(120s)
  plan = outline.plan()
  tab = open_plan(plan)
  least = least_limit(plan.services)
  for limit in [Int(plan.limit), max(least, 1), max(least - 1, 1)] {
    enter(tab, "Connection limit", "{limit}")
    audit_screen(tab, Plan { ..plan, limit })
    audit_summary(tab, Plan { ..plan, limit })
  }
}

// Random steps are audited against the plan that the page saved, which could itself be wrong. So
// these steps are also taken on a plain list, which says what the plan should be.
type ServiceNumber = Field where it is :instances | :minimum | :wanted | :today

// The limit is counted from what the minimums need, so that many steps start or end a shortfall.
type Margin = Int where -3 <= it <= 600

// Moves are left to the random steps, since they need Chromium, which is too slow for so many runs.
type Step =
  | limit(Margin)
  | set(place: u8, field: ServiceNumber, amount: Amount)
  | clear_today(place: u8)
  | mark_done
  | add
  | remove(place: u8)

data Act { step: Step, is_in_second_tab: Bool, is_undone: Bool }
type Session = List<Act> where it.size <= 5

// Takes a step on the page, and returns the plan that should come of it.
fn take_step(tab: BrowserTab, plan: Plan, step: Step) -> Plan {
  var services = copy plan.services
  match step {
    :limit(margin) => {
      limit = (least_limit(services) + margin).clamp(1, by_hand.highest_limit)
      enter(tab, "Connection limit", "{limit}")
      return Plan { limit, services }
    }
    :add => {
      tab.click("Add a service")
      id = (services.map(service => service.id).max() else 0) + 1
      services.push(Service { id, name: tab.value("Name"), instances: 2, minimum: 1, wanted: 10 })
    }
    _ if services.is_empty() => {}
    :set(place, field, amount) => {
      at = Int(place) % services.size
      tab.click("Adjust {services[at].name}")
      enter(tab, field.label, "{amount_of(amount)}")
      services[at] = with_entry(services[at], field, amount_of(amount))
      expect tab.texts(css(".effect p, .effect li")) == effect(plan, services, at)
    }
    :clear_today(place) => {
      at = Int(place) % services.size
      tab.click("Adjust {services[at].name}")
      enter(tab, "Runs today", "")
      services[at].today = none
    }
    :mark_done => {
      shares = by_hand.pool_sizes(services, plan.limit) else return plan
      first = every_order.rollout(services, shares, plan.limit).first() else return plan
      tab.click("Mark done")
      for edit service in services {
        if service.name == first.name { service.today = first.to }
      }
    }
    :remove(place) => {
      tab.click("Adjust {services.remove(Int(place) % services.size).name}")
      tab.click("Remove")
    }
  }

  Plan { ..plan, services }
}

fn with_entry(service: Service, field: ServiceNumber, entry: Int) -> Service {
  match field {
    :instances => Service { ..service, instances: entry }
    :minimum => Service { ..service, minimum: entry, wanted: max(entry, service.wanted) }
    :wanted => if entry < service.minimum { service } else { Service { ..service, wanted: entry } }
    :today => Service { ..service, today: entry }
    :limit | :title => panic("{field.label} isn't one of a service's numbers")
  }
}

// What the sheet should say, if anything, of the others when the service at `adjusted` has changed.
fn effect(plan: Plan, services: [Service], adjusted: Int) -> List<Text> {
  before = by_hand.pool_sizes(plan.services, plan.limit) else return []
  after = by_hand.pool_sizes(services, plan.limit) else return []
  var moves = List<Text>()
  for at, service in services {
    if at != adjusted and before[at] != after[at] {
      moves.push("{service.name} from {before[at]} to {after[at]}")
    }
  }

  if not moves.is_empty() {
    moves.insert(0, "This also moves {moves.size.with_noun("service")}:")
  }

  moves
}

test "two tabs show the plan that was meant, after any changes and undoing" (session: Session) {
  set_time_limit(120s)
  tabs = [open_tab("/"), open_tab("/")]
  var plan = sample()
  for act in session {
    tab = tabs[Int(act.is_in_second_tab)]
    changed = take_step(tab, plan, act.step)
    audit_screen(tab, changed)
    if tab.count(css(".editor")) > 0 { tab.click("Done") }
    wait(600ms)  // A quicker press might be half of a double one, and only Chromium could tell.
    if act.is_undone and changed != plan { tab.click("Undo") } else { plan = changed }
    audit_screen(tabs[Int(not act.is_in_second_tab)], plan)
    expect tabs.all(it => it.value("Connection limit") == "{plan.limit}")
    wait(3s)  // Undo would take back a quicker change along with this one.
  }

  tabs[0].reload()
  audit_screen(tabs[0], plan)
  audit_summary(tabs[1], plan)
}

test "a sheet reports just what its own changes moved, whatever another tab does meanwhile" {
  (here, there) = (open_tab("/"), open_tab("/"))
  here.click("Adjust Checkout")
  enter(here, "Instances", "10")
  step = each(Step.limit(100), Step.set(1, :instances, :few(2)), Step.add, Step.remove(1))
  plan = take_step(there, saved_plan(here), step)
  expect here.texts(css(".effect")) == []

  for instances in ["3", "1"] {
    enter(here, "Instances", instances)
    expect here.count(css(".effect")) == 1
    expect here.texts(css(".effect p, .effect li")) == effect(plan, saved_plan(here).services, 0)
  }
}

type Arrival = saved_before | saved_by_another_tab | linked | linked_again

test "the page warns of damage just when it can't show the plan that it was given" {
  whole = web_and_api
  text = each(whole, "", "null", whole[..60], whole.replace("40", "0"), whole.replace("9", "0"))
  tab = open_blank_tab()
  match each(Arrival.all) {
    :saved_before => {
      tab.store(:local, "plan", text)
      tab.visit("/")
    }
    :saved_by_another_tab => {
      tab.visit("/")
      tab.store(:local, "plan", text)
    }
    :linked => tab.visit(link_holding(text))
    :linked_again => {
      tab.visit("/#plan=cut")
      tab.visit(link_holding(text))
    }
  }

  wait(1m)
  expect (sizes(tab) == "5 5") == (text == whole)
  expect tab.count(css(".toast"), showing: "is damaged") == Int(text != whole)
}

type Errand = change | follow_link | undo | undo_and_redo
data Visit { errand: Errand, is_in_second_tab: Bool }
type Visits = List<Visit> where it.size <= 10

// What one tab's Undo may give. Each plan here is known by its limit. `owed` has those that a link
// replaced in this tab, and `recent` those that it has replaced since the other tab's last change.
data Debts { owed: List<Int> = [], recent: List<Int> = [] }

fn limit_in(tab: BrowserTab) -> Int {
  tab.value("Connection limit").to_int() else panic("the limit isn't a number")
}

fn undo_in(tab: BrowserTab, edit debts: Debts) {
  tab.click("Undo")
  if debts.owed.last() == some(limit_in(tab)) {
    _ = debts.owed.pop()
  } else {
    expect debts.recent.has(limit_in(tab))
  }
}

test "Undo gives back every plan that a link replaced, and otherwise only the tab's own work" (
  visits: Visits,
  ends_in_second_tab: Bool,
) {
  set_time_limit(120s)
  tabs = [open_tab("/"), open_tab("/")]
  for tab in tabs { tab.set_frame_rate(1) }
  var debts = [Debts {}, Debts {}]
  for number, visit in visits {
    here = Int(visit.is_in_second_tab)
    tab = tabs[here]
    (before, fresh) = (limit_in(tab), 401 + number)
    match visit.errand {
      :change => enter(tab, "Connection limit", "{fresh}")
      :follow_link => {
        tab.visit(address_of(Plan { limit: fresh, services: [] }))
        if before != sample().limit {
          tab.click("Open it")
          debts[here].owed.push(before)
        }
      }
      _ if debts[here].owed.is_empty() and tab.is_disabled("Undo") => continue
      :undo => undo_in(tab, edit debts[here])
      :undo_and_redo => {
        for button in ["Undo", "Redo"] { tab.click(button) }
        expect limit_in(tab) == before
      }
    }

    if visit.errand is :change | :follow_link {
      expect limit_in(tab) == fresh
      debts[here].recent.push(before)
    }

    debts[1 - here].recent.clear()
    expect limit_in(tabs[1 - here]) == limit_in(tab) and tabs[1 - here].is_disabled("Redo")
    wait(3s)
  }

  last = Int(ends_in_second_tab)
  while tabs[last].is_enabled("Undo") { undo_in(tabs[last], edit debts[last]) }
  expect debts[last].owed == []
}
