// Random use is audited against the plan that the page saved, which could itself be wrong. So the
// actions here are taken both in two tabs and on a plain list, which says what the plan should be.
import test_tabs { BrowserTab, css, open_tab, wait }
import ./audit { audit_screen, audit_summary }
import ./by_hand
import ./every_order
import ./helpers { Amount, amount_of, least_limit }
import ./page_helpers { Field, enter, saved_plan }
import ./plan { Plan, sample }
import ./service { Service }

with test_tabs

type ServiceNumber = Field where it is :instances | :minimum | :wanted | :today

// The limit is counted from what the minimums need, so that many actions start or end a shortfall.
type Margin = Int where -3 <= it <= 600

// Moves are left to random_use.tests, since they need Chromium, which is too slow for so many runs.
type Action =
  | limit(Margin)
  | set(place: u8, field: ServiceNumber, amount: Amount)
  | clear_today(place: u8)
  | mark_done
  | add
  | remove(place: u8)

data TabAction { action: Action, is_in_second_tab: Bool, is_undone: Bool }
type Session = List<TabAction> where it.size <= 5

// Takes an action on the page, and returns the plan that should come of it.
fn take_action(tab: BrowserTab, plan: Plan, action: Action) -> Plan {
  var services = copy plan.services
  match action {
    :limit(margin) => {
      limit = (least_limit(services) + margin).clamp(1, by_hand.highest_limit)
      enter(tab, "Connection limit", "{limit}")
      return Plan { limit, services }
    }
    :add => {
      tab.click("Add a service")
      id = (services.map(service => service.id).max() else 0) + 1
      services.push(Service { id, name: tab.value("Name"), instances: 2, minimum: 1, wanted: 10 })
    }
    _ if services.is_empty() => {}
    :set(place, field, amount) => {
      at = Int(place) % services.size
      tab.click("Adjust {services[at].name}")
      enter(tab, field.label, "{amount_of(amount)}")
      services[at] = with_entry(services[at], field, amount_of(amount))
      expect tab.texts(css(".effect p, .effect li")) == effect(plan, services, at)
    }
    :clear_today(place) => {
      at = Int(place) % services.size
      tab.click("Adjust {services[at].name}")
      enter(tab, "Runs today", "")
      services[at].today = none
    }
    :mark_done => {
      shares = by_hand.pool_sizes(services, plan.limit) else return plan
      first = every_order.rollout(services, shares, plan.limit).first() else return plan
      tab.click("Mark done")
      for edit service in services {
        if service.name == first.name { service.today = first.to }
      }
    }
    :remove(place) => {
      tab.click("Adjust {services.remove(Int(place) % services.size).name}")
      tab.click("Remove")
    }
  }

  Plan { ..plan, services }
}

fn with_entry(service: Service, field: ServiceNumber, entry: Int) -> Service {
  match field {
    :instances => Service { ..service, instances: entry }
    :minimum => Service { ..service, minimum: entry, wanted: max(entry, service.wanted) }
    :wanted => if entry < service.minimum { service } else { Service { ..service, wanted: entry } }
    :today => Service { ..service, today: entry }
    :limit | :title => panic("{field.label} isn't one of a service's numbers")
  }
}

// What the sheet should say, if anything, of the others when the service at `adjusted` has changed.
fn effect(plan: Plan, services: [Service], adjusted: Int) -> List<Text> {
  before = by_hand.pool_sizes(plan.services, plan.limit) else return []
  after = by_hand.pool_sizes(services, plan.limit) else return []
  var moves = List<Text>()
  for at, service in services {
    if at != adjusted and before[at] != after[at] {
      moves.push("{service.name} from {before[at]} to {after[at]}")
    }
  }

  if not moves.is_empty() {
    moves.insert(0, "This also moves {moves.size.with_noun("service")}:")
  }

  moves
}

test "two tabs show the plan that was meant, after any changes and undoing" (session: Session) {
  set_time_limit(120s)
  tabs = [open_tab("/"), open_tab("/")]
  var plan = sample()
  for taken in session {
    tab = tabs[Int(taken.is_in_second_tab)]
    changed = take_action(tab, plan, taken.action)
    audit_screen(tab, changed)
    if tab.count(css(".editor")) > 0 { tab.click("Done") }
    wait(600ms)  // A quicker press might be half of a double one, and only Chromium could tell.
    if taken.is_undone and changed != plan { tab.click("Undo") } else { plan = changed }
    audit_screen(tabs[Int(not taken.is_in_second_tab)], plan)
    expect tabs.all(it => it.value("Connection limit") == "{plan.limit}")
    wait(3s)  // Undo would take back a quicker change along with this one.
  }

  tabs[0].reload()
  audit_screen(tabs[0], plan)
  audit_summary(tabs[1], plan)
}

test "a sheet reports just what its own changes moved, whatever another tab does meanwhile" {
  (here, there) = (open_tab("/"), open_tab("/"))
  here.click("Adjust Checkout")
  enter(here, "Instances", "10")
  action = each(Action.limit(100), Action.set(1, :instances, :few(2)), Action.add, Action.remove(1))
  plan = take_action(there, saved_plan(here), action)
  expect here.texts(css(".effect")) == []

  for instances in ["3", "1"] {
    enter(here, "Instances", instances)
    expect here.count(css(".effect")) == 1
    expect here.texts(css(".effect p, .effect li")) == effect(plan, saved_plan(here).services, 0)
  }
}
