import test_tabs { BrowserTab, css, open_tab, wait }
import ../audit { audit_screen, audit_summary }
import ../helpers { running, services_of }
import ../page_helpers { as_saved, enter, move_to_chromium, open_plan, sizes, summary_of, todays }
import ../plan { Plan, sample }
import ../service { Service }
import ../touch_helpers { is_rollout_in_sight, open_phone }

with test_tabs

const sample_steps: List<Text> = [
  "Restart Storefront from 20 to 10, leaving 306 in pools.",
  "Redeploy Reports from 22 to 14, peaking at 320 and leaving 298 in pools.",
  "Redeploy Checkout from 15 to 11, peaking at 386 and leaving 266 in pools.",
  "Redeploy Search from 8 to 11, peaking at 299 and leaving 275 in pools.",
]

const assumed = "These steps assume that the instances entered here are those running now. "
  + "First stop any that were taken out of the plan."

const assumed_with_restart = "{assumed} A restart is an outage if only one is running."

fn steps_on(tab: BrowserTab) -> List<Text> { tab.texts(css(".step")) }

test "the sample has four steps, on the page and in the summary" {
  tab = open_tab("/")
  total = "Today's pools can open 426 connections in all, which is 26 over the limit."
  expect sizes(tab) == "11 10 11 5 14" and tab.is_visible(total)
  expect steps_on(tab) == sample_steps
  numbered = List.filled_by(4, at => "{at + 1}. {sample_steps[at]}")
  expect summary_of(tab).contains("\n\n{total}\n{assumed_with_restart}\n{numbered.join("\n")}\n\n")
}

test "after a cut in instances, what the steps assume comes before the first" {
  tab = open_tab("/")
  tab.click("Adjust Storefront")
  enter(tab, "Instances", "6")
  tab.click("Done")
  wait(1s)
  first = "Redeploy Reports from 22 to 15, peaking at 321 and leaving 299 in pools."
  expect steps_on(tab).map(step => step.starts_with("Redeploy")) == List.filled(4, true)
  expect tab.texts(css(".rollout p"))[1..3] == [assumed, first]
  expect summary_of(tab).contains("\n{assumed}\n1. {first}\n")
}

test "a restart is said to be an outage if only one instance is running, whatever was entered" {
  cron = Service { id: 0, name: "Cron", instances: 3, minimum: 1, wanted: 10, today: 10 }
  tab = open_plan(Plan { limit: 30, services: [cron] })
  step = "Restart Cron from 10 to 5, leaving 15 in pools."
  expect steps_on(tab) == [step]
  expect tab.texts(css(".rollout p"))[1..3] == [assumed_with_restart, step]
  expect summary_of(tab).contains("\n{assumed_with_restart}\n1. {step}\n")
}

test "none of that is said with no steps left, during a shortfall, or while a size is blank" {
  tab = open_plan(
    each(
      Plan { limit: 20, services: running([("Cron", 1, 10, 10)]) },
      Plan { ..sample(), limit: 111 },
      Plan { limit: 20, services: services_of([(1, 1, 1)]) },
    )
  )
  for words in ["These steps assume", "First stop any", "A restart is an outage"] {
    expect not tab.screen().contains(words) and not summary_of(tab).contains(words)
  }
}

test "a shortfall has today's total, and no step" {
  tab = open_tab("/")
  enter(tab, "Connection limit", "111")
  total = "Today's pools can open 426 connections in all, which is 315 over the limit."
  expect tab.is_visible("Short by 1 connection") and tab.is_visible(total)
  expect steps_on(tab) == [] and sizes(tab) == ""
  expect summary_of(tab).lines()[1..] == ["", total]
}

test "a blank is named, and leaves no total and no step" {
  tab = open_tab("/")
  tab.click("Adjust Search")
  enter(tab, "Runs today", "")
  tab.click("Done")
  expect tab.is_visible("“Runs today” is missing for Search. Fill it in to get the steps.")
  expect sizes(tab) == "11 10 11 5 14" and tab.count(css(".pools-today, .step")) == 0
  expect not summary_of(tab).contains("Today's pools")
}

test "every blank is named, however many there are" {
  tab = open_plan(Plan { limit: each(1, 400), services: services_of(List.filled(5, (1, 1, 1))) })
  expect tab.has_text(css(".remark"), "missing for A, B, C, D and E.")
}

test "restarting a lone instance is called an outage, and redeploying it isn't" {
  plan = Plan { limit: 20, services: running([("Cron", 1, 10, 11)]) }
  tab = open_plan(plan)
  expect steps_on(tab) == ["Restart Cron from 11 to 10, leaving 10 in pools."]
  expect tab.is_visible("It has only one instance, so this is an outage.")
  audit_summary(tab, plan)
  tab.click("Increase Connection limit")
  expect steps_on(tab) == ["Redeploy Cron from 11 to 10, peaking at 21 and leaving 10 in pools."]
  expect not tab.screen().contains("outage") and not summary_of(tab).contains("outage")
}

test "names that tie are compared letter by letter, so Api 10 goes before Api 2" {
  tab = open_plan(Plan { limit: 30, services: running([("Api 2", 1, 5, 0), ("Api 10", 1, 5, 0)]) })
  expect steps_on(tab) == [
    "Redeploy Api 10 from 0 to 5, peaking at 5 and leaving 5 in pools.",
    "Redeploy Api 2 from 0 to 5, peaking at 10 and leaving 10 in pools.",
  ]
}

test "the figures hold at the far end of the range, and exactly at the limit" {
  plan = each(
    Plan { limit: 999_999, services: running([("A", 9_999, 30, 9_999), ("B", 9_999, 30, 0)]) },
    Plan { limit: 40, services: running([("A", 2, 5, 20)]) },
  )
  tab = open_plan(plan)
  audit_screen(tab, plan)
  audit_summary(tab, plan)
}

fn mark_first(tab: BrowserTab) {
  tab.click("Mark done")
  wait(700ms)
}

test "marking the first step leaves the rest, also after a reload and in a link" {
  tab = open_tab("/")
  expect tab.count(css(".rollout button")) == 1
  expect tab.texts(css(".rollout li:first-child button")) == ["Mark done"]
  mark_first(tab)
  expect steps_on(tab) == sample_steps[1..]

  tab.click("Copy link")
  reader = open_tab("/#{(tab.copied() else "").cut('#').1 else ""}", browser: "phone")
  tab.reload()
  for seen in [tab, reader] {
    expect todays(seen) == "15 10 8 5 22" and steps_on(seen) == sample_steps[1..]
    expect seen.is_visible("Today's pools can open 306 connections in all.")
  }
}

test "after the last mark nothing needs to change, and Undo takes back one mark" {
  tab = open_tab("/")
  for _ in 0..4 { mark_first(tab) }
  expect tab.is_visible("Nothing needs to change: every service already runs its share.")
  expect todays(tab) == sizes(tab) and summary_of(tab).contains("Nothing needs to change")
  tab.click("Undo")
  expect steps_on(tab) == sample_steps[3..]
}

test "the button above the cards counts the steps, and goes with the last" {
  tab = open_tab("/")
  for label in ["Rollout: 4 steps", "Rollout: 3 steps", "Rollout: 2 steps", "Rollout: 1 step"] {
    expect tab.texts(css(".to-rollout")) == [label]
    mark_first(tab)
  }

  expect tab.count(css(".to-rollout")) == 0
}

test "there's no such button during a shortfall, or while a size is blank" {
  tab = open_tab("/")
  (label, entry) = each(("Connection limit", "111"), ("Runs today", ""))
  if label == "Runs today" { tab.click("Adjust Mailer") }
  expect tab.count(css(".to-rollout")) == 1
  enter(tab, label, entry)
  expect tab.count(css(".to-rollout")) == 0
}

test "a tap on the button above the cards brings the rollout into sight, and changes nothing" {
  (width, height) = each((320, 568), (390, 844))
  tab = open_phone(width, height)
  address = tab.address()
  expect tab.bounding_box("Rollout: 4 steps").y < tab.bounding_boxes(css(".pool"))[0].y
  for _ in 0..2 {
    expect not is_rollout_in_sight(tab)
    tab.tap("Rollout: 4 steps")
    expect is_rollout_in_sight(tab)
    tab.scroll_by(css("body"), 0.0, -9000.0)
  }

  expect tab.is_disabled("Undo") and tab.stored(:local, "plan") is none and tab.address() == address
}

// At 655 the cards are shorter, so the rollout moves up as the limit is entered.
test "that button brings the rollout into sight even if the tap enters a typed limit" {
  tab = open_phone(320, 568)
  tab.type("Connection limit", "655")
  tab.tap("Rollout: 4 steps")
  expect is_rollout_in_sight(tab) and sizes(tab) == "20 16 18 5 22"
}

test "a keyboard goes on from that button to the first step" {
  tab = open_tab("/")
  tab.press_in("Rollout: 4 steps", "enter")
  wait(1s)
  tab.press("tab")
  expect tab.is_focused("Mark done")
}

test "the next step can't be marked within half a second" {
  tab = open_tab("/")
  tab.click("Mark done")
  wait(each(0ms, 500ms))
  expect tab.is_disabled("Mark done")
  wait(1s)
  expect steps_on(tab) == sample_steps[1..] and tab.is_enabled("Mark done")
}

test "a tab that slept through a change to the first step marks nothing" {
  tab = open_tab("/")
  var newer = sample()
  newer.adjust(1, each(:today(10), :today(none), :wanted(9)))
  text = as_saved(newer)
  tab.store(:local, "plan", text, is_heard: false)
  mark_first(tab)
  expect tab.is_visible("The steps have just changed, so nothing was marked.")
  expect tab.stored(:local, "plan") == some(text)
  audit_screen(tab, newer)
}

// At 419, Storefront's share is 11 and not 10. At 401, the step is as it was.
test "a press that enters a typed limit marks only the size that was shown" {
  tab = open_tab("/")
  tab.resize(390, 800)
  move_to_chromium(tab)
  (limit, size) = each(("419", 20), ("401", 10))
  tab.type("Connection limit", limit)
  if each(true, false) { tab.tap("Mark done") } else { tab.click("Mark done") }
  expect todays(tab) == "15 {size} 8 5 22" and not tab.is_visible("Not entered")
}
