// Undo and Redo on the page. history.tests has the limit on how far back they go.
import test_tabs { BrowserTab, css, open_tab, wait }
import ./page_helpers { address_of, enter, link_at_640, saved_plan, sizes, todays }
import ./plan { Plan, sample }

with test_tabs

test "a run of taps is undone together, and a pause starts another run" {
  tab = open_tab("/")
  expect tab.is_disabled("Undo") and tab.is_disabled("Redo")
  for _ in 0..3 { tab.click("Increase Connection limit") }
  wait(3s)
  tab.click("Increase Connection limit")
  tab.click("Undo")
  expect tab.value("Connection limit") == "403"
  tab.click("Undo")
  expect tab.value("Connection limit") == "400" and tab.is_disabled("Undo")
  tab.click("Redo")
  tab.click("Increase Connection limit")
  expect tab.is_disabled("Redo")
  tab.click("Undo")
  expect tab.value("Connection limit") == "403"
}

test "quick changes to one service are undone together, and apart from one to the limit" {
  tab = open_tab("/")
  tab.click("Increase Connection limit")
  for label in ["Adjust Mailer", "Increase Instances", "Increase Would like", "Done"] {
    tab.click(label)
  }

  expect sizes(tab) == "10 10 11 6 14"
  tab.click("Undo")
  expect saved_plan(tab) == Plan { ..sample(), limit: 401 }
    and tab.value("Connection limit") == "401"
  tab.click("Undo")
  expect tab.value("Connection limit") == "400" and tab.is_disabled("Undo")
}

test "loading the sample sets the limit too, and is undone apart from the clearing before it" {
  tab = open_tab("/")
  enter(tab, "Connection limit", "640")
  for label in ["Clear all", "Remove all", "Load the sample"] { tab.click(label) }
  expect tab.value("Connection limit") == "400" and sizes(tab) == "11 10 11 5 14"
  tab.click("Undo")
  expect tab.value("Connection limit") == "640" and tab.count(css(".pool")) == 0
  tab.click("Undo")
  expect tab.value("Connection limit") == "640" and sizes(tab) == "20 16 18 5 22"
}

test "Undo brings a removed service back as it last was" {
  tab = open_tab("/")
  tab.click("Adjust Mailer")
  tab.click("Decrease Would like")
  tab.click("Remove")
  expect sizes(tab) == "11 11 11 14"
  tab.click("Undo")
  expect sizes(tab) == "11 10 11 4 14"
}

test "a mark is undone apart from a change to the same service just before or after it" {
  tab = open_tab("/")
  nudge: List<Text> = ["Adjust Storefront", "Increase Runs today", "Done"]
  for label in nudge + ["Mark done"] + nudge { tab.click(label) }
  for size in [11, 10, 21] {
    expect todays(tab) == "15 {size} 8 5 22"
    tab.click("Undo")
  }
}

test "two tabs share the plan, and one can't undo the other's work" {
  (first, second) = (open_tab("/"), open_tab("/"))
  enter(first, "Connection limit", "700")
  first.click("Adjust Mailer")
  second.click("Adjust Mailer")
  second.click("Remove")
  expect sizes(first) == "20 16 18 22" and first.is_disabled("Undo")

  // The new service takes Mailer's id, which mustn't reopen the first tab's sheet.
  second.click("Add a service")
  expect sizes(first) == "20 16 18 22 10" and first.count(css(".editor")) == 0
}

test "with no link, Undo is off once another tab has changed the limit" {
  (first, second) = (open_tab("/"), open_tab("/"))
  second.click("Increase Connection limit")
  first.click("Increase Connection limit")
  expect second.is_disabled("Undo") and first.is_enabled("Undo")
}

test "Undo brings back a plan that a link replaced, though another tab has made a change since" {
  first = open_tab("/")
  first.click("Adjust Search")
  enter(first, "Name", "Mine")
  first.click("Done")
  wait(1s)
  second = open_tab(address_of(sample()))
  second.click("Open it")
  wait(1s)
  first.click("Increase Connection limit")
  for (button, name, limit) in [("Undo", "Mine", "400"), ("Redo", "Search", "401")] {
    second.click(button)
    for tab in [first, second] {
      expect tab.texts(css(".pool h3"))[2] == name and tab.value("Connection limit") == limit
    }
  }
}

test "it brings back each such plan, latest first, even after a link in another tab" {
  (first, second) = (open_tab("/"), open_tab("/"))
  for (tab, own) in [(first, "200"), (first, "300"), (second, "500")] {
    enter(tab, "Connection limit", own)
    tab.visit(link_at_640())
    tab.click("Open it")
    wait(1s)
  }

  for own in ["300", "200"] {
    first.click("Undo")
    expect first.value("Connection limit") == own
  }

  expect first.is_disabled("Undo")
  second.click("Undo")
  expect first.value("Connection limit") == "500"
}

test "once Undo has brought such a plan back, another tab's change clears Undo and Redo" {
  first = open_tab("/")
  enter(first, "Connection limit", "200")
  second = open_tab(link_at_640())
  for label in ["Open it", "Undo"] { second.click(label) }
  expect second.value("Connection limit") == "200"
  expect second.is_disabled("Undo") and second.is_enabled("Redo")
  first.click("Increase Connection limit")
  expect second.value("Connection limit") == "201"
  expect second.is_disabled("Undo") and second.is_disabled("Redo")
}

type Errand = set_limit | follow_link | undo | undo_and_redo
data Visit { errand: Errand, is_in_second_tab: Bool }
type Visits = List<Visit> where it.size <= 10

// What one tab's Undo may give. Each plan here is known by its limit. `owed` has those that a link
// replaced in this tab, and `recent` those that it has replaced since the other tab's last change.
data Debts { owed: List<Int> = [], recent: List<Int> = [] }

fn limit_in(tab: BrowserTab) -> Int {
  tab.value("Connection limit").to_int() else panic("the limit isn't a number")
}

fn undo_in(tab: BrowserTab, edit debts: Debts) {
  tab.click("Undo")
  if debts.owed.last() == some(limit_in(tab)) {
    _ = debts.owed.pop()
  } else {
    expect debts.recent.has(limit_in(tab))
  }
}

test "Undo gives back every plan that a link replaced, and otherwise only the tab's own work" (
  visits: Visits,
  ends_in_second_tab: Bool,
) {
  set_time_limit(120s)
  tabs = [open_tab("/"), open_tab("/")]
  for tab in tabs { tab.set_frame_rate(1) }
  var debts = [Debts {}, Debts {}]
  for number, visit in visits {
    here = Int(visit.is_in_second_tab)
    tab = tabs[here]
    (before, fresh) = (limit_in(tab), 401 + number)
    match visit.errand {
      :set_limit => enter(tab, "Connection limit", "{fresh}")
      :follow_link => {
        tab.visit(address_of(Plan { limit: fresh, services: [] }))
        if before != sample().limit {
          tab.click("Open it")
          debts[here].owed.push(before)
        }
      }
      _ if debts[here].owed.is_empty() and tab.is_disabled("Undo") => continue
      :undo => undo_in(tab, edit debts[here])
      :undo_and_redo => {
        for button in ["Undo", "Redo"] { tab.click(button) }
        expect limit_in(tab) == before
      }
    }

    if visit.errand is :set_limit | :follow_link {
      expect limit_in(tab) == fresh
      debts[here].recent.push(before)
    }

    debts[1 - here].recent.clear()
    expect limit_in(tabs[1 - here]) == limit_in(tab) and tabs[1 - here].is_disabled("Redo")
    wait(3s)
  }

  last = Int(ends_in_second_tab)
  while tabs[last].is_enabled("Undo") { undo_in(tabs[last], edit debts[last]) }
  expect debts[last].owed == []
}
