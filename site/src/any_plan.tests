// Opens generated plans, and audits what the page makes of them.
import test_tabs
import ./audit { audit_screen, audit_summary }
import ./helpers { Outline, least_limit }
import ./page_helpers { enter, open_plan }
import ./plan { Plan }

with test_tabs

test "a plan of any size keeps the rules, down to the limit at which it falls short" (
  outline: Outline,
) {
  set_time_limit(120s)
  plan = outline.plan()
  tab = open_plan(plan)
  least = least_limit(plan.services)
  for limit in [Int(plan.limit), max(least, 1), max(least - 1, 1)] {
    enter(tab, "Connection limit", "{limit}")
    audit_screen(tab, Plan { ..plan, limit })
    audit_summary(tab, Plan { ..plan, limit })
  }
}
