// Clicks, types and reloads at random.
import test_tabs { open_tab }
import ./audit { audit_screen, audit_summary }
import ./page_helpers { open_plan, saved_plan }
import ./plan { Plan, sample }

with test_tabs

test "random use never breaks the page" {
  set_time_limit(120s)
  open_tab("/").run_random_steps(150)
}

test "random use never breaks a rule on the screen, or in the summary" {
  set_time_limit(240s)
  tab = open_plan(Plan { ..sample(), limit: each(400, 112, 100) })
  for _ in 0..10 {
    for _ in 0..10 {
      tab.run_random_steps(1)
      audit_screen(tab, saved_plan(tab))
    }

    // These close any dialog, and enter whatever has only been typed.
    tab.press("escape")
    tab.press_in("Connection limit", "enter")
    audit_summary(tab, saved_plan(tab))
  }
}
