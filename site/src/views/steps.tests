import test_tabs { BrowserTab, css, open_tab }
import ../audit { audit_screen, audit_summary }
import ../helpers { running, services_of }
import ../page_helpers { enter, open_plan, sizes }
import ../plan { Plan }

with test_tabs

const sample_steps: List<Text> = [
  "Restart Storefront from 20 to 10, leaving 306 in pools.",
  "Redeploy Reports from 22 to 14, peaking at 320 and leaving 298 in pools.",
  "Redeploy Checkout from 15 to 11, peaking at 386 and leaving 266 in pools.",
  "Redeploy Search from 8 to 11, peaking at 299 and leaving 275 in pools.",
]

fn steps_on(tab: BrowserTab) -> List<Text> { tab.texts(css(".step")) }

fn summary_of(tab: BrowserTab) -> Text {
  tab.click("Copy summary")
  tab.copied() else panic("nothing was copied")
}

test "the sample has four steps, on the page and in the summary" {
  tab = open_tab("/")
  total = "Today's pools can open 426 connections in all, which is 26 over the limit."
  expect sizes(tab) == "11 10 11 5 14" and tab.is_visible(total)
  expect steps_on(tab) == sample_steps
  numbered = List.filled_by(4, at => "{at + 1}. {sample_steps[at]}")
  expect summary_of(tab).contains("\n\n{total}\n{numbered.join("\n")}\n\n")
}

test "a shortfall has today's total, and no step" {
  tab = open_tab("/")
  enter(tab, "Connection limit", "111")
  total = "Today's pools can open 426 connections in all, which is 315 over the limit."
  expect tab.is_visible("Short by 1 connection") and tab.is_visible(total)
  expect steps_on(tab) == [] and sizes(tab) == ""
  expect summary_of(tab).lines()[1..] == ["", total]
}

test "a blank is named, and leaves no total and no step" {
  tab = open_tab("/")
  tab.click("Adjust Search")
  enter(tab, "Runs today", "")
  tab.click("Done")
  expect tab.is_visible("“Runs today” is missing for Search. Fill it in to get the steps.")
  expect sizes(tab) == "11 10 11 5 14" and tab.count(css(".pools-today, .step")) == 0
  expect not summary_of(tab).contains("Today's pools")
}

test "every blank is named, however many there are" {
  tab = open_plan(Plan { limit: each(1, 400), services: services_of(List.filled(5, (1, 1, 1))) })
  expect tab.has_text(css(".remark"), "missing for A, B, C, D and E.")
}

test "restarting a lone instance is called an outage, and redeploying it isn't" {
  plan = Plan { limit: 20, services: running([("Cron", 1, 10, 11)]) }
  tab = open_plan(plan)
  expect steps_on(tab) == ["Restart Cron from 11 to 10, leaving 10 in pools."]
  expect tab.is_visible("It has only one instance, so this is an outage.")
  audit_summary(tab, plan)
  tab.click("Increase Connection limit")
  expect steps_on(tab) == ["Redeploy Cron from 11 to 10, peaking at 21 and leaving 10 in pools."]
  expect not tab.screen().contains("outage") and not summary_of(tab).contains("outage")
}

test "the figures hold at the far end of the range, and exactly at the limit" {
  plan = each(
    Plan { limit: 999_999, services: running([("A", 9_999, 30, 9_999), ("B", 9_999, 30, 0)]) },
    Plan { limit: 40, services: running([("A", 2, 5, 20)]) },
  )
  tab = open_plan(plan)
  audit_screen(tab, plan)
  audit_summary(tab, plan)
}
