// Whatever the administrator does, the screen and the summary keep the rules after every step.
import json
import test_tabs { BrowserTab }
import ./audit { audit_screen, audit_summary }
import ./helpers { Outline, least_limit }
import ./page_helpers { enter, open_plan }
import ./plan { Plan, WrittenPlan, sample }

with test_tabs

fn saved_plan(tab: BrowserTab) -> Plan {
  text = tab.stored(:local, "plan") else return sample()
  WrittenPlan { limit, services } = json.decode<WrittenPlan>(text)
  Plan { limit, services }
}

test "random use never breaks a rule on the screen, or in the summary" {
  set_time_limit(240s)
  tab = open_plan(Plan { ..sample(), limit: each(400, 112, 100) })
  for _ in 0..10 {
    for _ in 0..10 {
      tab.run_random_steps(1)
      audit_screen(tab, saved_plan(tab))
    }

    // These close any dialog, and enter whatever has only been typed.
    tab.press("escape")
    tab.press_in("Connection limit", "enter")
    audit_summary(tab, saved_plan(tab))
  }
}

test "a plan of any size keeps the rules, down to the limit at which it falls short" (
  outline: Outline,
) {
  set_time_limit(120s)
  plan = outline.plan()
  tab = open_plan(plan)
  least = least_limit(plan.services)
  for limit in [Int(plan.limit), max(least, 1), max(least - 1, 1)] {
    enter(tab, "Connection limit", "{limit}")
    audit_screen(tab, Plan { ..plan, limit })
    audit_summary(tab, Plan { ..plan, limit })
  }
}
