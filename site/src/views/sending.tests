import test_tabs { open_tab, wait }
import ../helpers { running, two_apis, web_and_api }
import ../page_helpers { address_of, enter, link_at_640, link_holding, open_plan, sizes }
import ../plan { Plan }

with test_tabs

test "the summary that's copied is of the plan as it stands" {
  tab = open_tab("/")
  enter(tab, "Connection limit", "640")
  tab.click("Copy summary")
  expect tab.is_visible("Copied the summary.")
  expect (tab.copied() else "").contains("Checkout: 20 per instance, on 8 instances.")
}

test "a link opens the same plan in another browser, and only once" {
  sender = open_tab("/")
  enter(sender, "Connection limit", "640")
  sender.click("Copy link")
  link = sender.copied() else ""
  expect link.starts_with("http") and link.ends_with(link_at_640())

  reader = open_tab(link_at_640(), browser: "phone")
  expect sizes(reader) == "20 16 18 5 22"
  reader.click("Decrease Connection limit")
  reader.reload()
  expect sizes(reader) == "20 16 18 5 21" and not reader.is_visible("Open the linked plan?")
}

test "a link asks before it replaces someone's own plan" {
  tab = open_tab("/")
  enter(tab, "Connection limit", "200")
  tab.visit(link_at_640())
  expect tab.is_visible("Open the linked plan?")
  tab.click("Keep mine")
  expect tab.value("Connection limit") == "200"

  other = open_tab(link_at_640())
  other.click("Open it")
  expect other.value("Connection limit") == "640"
  other.click("Undo")
  expect other.value("Connection limit") == "200"
}

test "a link to the very plan that's saved asks nothing, and Escape turns down one that differs" {
  own = Plan { limit: 30, services: running([("Cron", 1, 10, 10)]) }
  tab = open_plan(own)
  tab.reload()
  tab.visit(address_of(own))
  expect not tab.is_visible("Open the linked plan?") and tab.is_disabled("Undo")

  tab.visit(address_of(Plan { ..own, limit: 31 }))
  expect tab.is_visible("Open the linked plan?")
  tab.press("escape")
  expect not tab.is_visible("Open the linked plan?")
  expect tab.value("Connection limit") == "30" and tab.is_disabled("Undo")
}

test "the link's question says for how long that lasts" {
  tab = open_tab("/")
  enter(tab, "Connection limit", "200")
  tab.visit(link_at_640())
  expect tab.is_visible("Undo in this tab brings yours back, until the tab is reloaded or closed.")
}

test "a link that was cut short says so" {
  tab = open_tab(link_at_640()[..100])
  expect tab.is_visible("That link is damaged, so this isn't the plan that was sent.")
  expect tab.value("Connection limit") == "400"
}

test "that's no longer said once the whole link has been opened" {
  tab = open_tab(link_at_640()[..100])
  tab.visit(link_at_640())
  wait(1s)
  expect tab.value("Connection limit") == "640"
  expect not tab.is_visible("That link is damaged, so this isn't the plan that was sent.")
}

test "a link opens only if its services have different names" {
  tab = open_tab(link_holding(two_apis.replace_first("Api", each("Api", " API"))))
  expect tab.is_visible("That link is damaged, so this isn't the plan that was sent.")
  expect tab.value("Connection limit") == "400"

  tab.visit(link_holding(web_and_api))
  expect tab.value("Connection limit") == "40" and sizes(tab) == "5 5"
}
