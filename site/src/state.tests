// Saving the plan, and sharing it with other tabs.
import test_tabs { BrowserTab, css, open_blank_tab, open_tab, wait }
import ./helpers { two_apis, web_and_api }
import ./page_helpers { as_saved, enter, link_at_640, link_holding, sizes, todays }
import ./plan { Plan, sample }

with test_tabs

test "the plan is still there after a reload" {
  tab = open_tab("/")
  enter(tab, "Connection limit", "640")
  tab.click("Adjust Mailer")
  tab.click("Increase Would like")
  tab.reload()
  expect sizes(tab) == "19 16 18 6 20"
}

test "a damaged save gives way to the sample, and the page says so" {
  tab = open_tab("/")
  enter(tab, "Connection limit", "640")
  tab.store(:local, "plan", (tab.stored(:local, "plan") else "").replace("640", "-1"))
  tab.reload()
  expect tab.value("Connection limit") == "400"
  wait(1m)
  expect tab.is_visible("Your saved plan is damaged, so the page has started from the sample.")
}

test "a damaged save is put aside in storage when the next change replaces it" {
  tab = open_blank_tab()
  tab.store(:local, "plan", `{broken`)
  tab.visit("/")
  expect tab.value("Connection limit") == "400" and sizes(tab) == "11 10 11 5 14"
  expect tab.is_visible("Your saved plan is damaged, so the page has started from the sample.")
  tab.click("Increase Connection limit")
  expect tab.stored(:local, "plan.unread") == some(`{broken`)
}

type Arrival = saved_before | saved_by_another_tab | linked | linked_again

test "the page warns of damage just when it can't show the plan that it was given" {
  whole = web_and_api
  text = each(whole, "", "null", whole[..60], whole.replace("40", "0"), whole.replace("9", "0"))
  tab = open_blank_tab()
  match each(Arrival.all) {
    :saved_before => {
      tab.store(:local, "plan", text)
      tab.visit("/")
    }
    :saved_by_another_tab => {
      tab.visit("/")
      tab.store(:local, "plan", text)
    }
    :linked => tab.visit(link_holding(text))
    :linked_again => {
      tab.visit("/#plan=cut")
      tab.visit(link_holding(text))
    }
  }

  wait(1m)
  expect (sizes(tab) == "5 5") == (text == whole)
  expect tab.count(css(".toast"), showing: "is damaged") == Int(text != whole)
}

test "an old save with two services of one name is kept, and the second gets a number" {
  tab = open_blank_tab()
  tab.store(:local, "plan", two_apis)
  tab.visit("/")
  expect tab.texts(css(".pool h3")) == ["Api", "Api 2"] and sizes(tab) == "5 5"
  expect tab.value("Connection limit") == "40"
}

test "a save or a link from before the rollout opens as it did, with nothing for today" {
  tab = open_blank_tab()
  is_saved = each(true, false)
  if is_saved { tab.store(:local, "plan", web_and_api) }
  tab.visit(if is_saved { "/" } else { link_holding(web_and_api) })
  expect sizes(tab) == "5 5" and todays(tab) == "blank blank" and tab.count(css(".toast")) == 0
}

test "changes that couldn't be saved aren't lost to the older save" {
  tab = open_tab("/")
  if each(true, false) { enter(tab, "Connection limit", "200") }
  tab.set_storage_full(true)
  enter(tab, "Connection limit", "640")
  tab.hide()
  tab.show()
  tab.click("Adjust Mailer")
  tab.click("Increase Would like")
  expect sizes(tab) == "19 16 18 6 20"
}

test "a tab that slept through another's work doesn't save over it" {
  tab = open_tab("/")
  tab.store(:local, "plan", web_and_api, is_heard: false)
  enter(tab, "Connection limit", "640")
  tab.reload()
  expect tab.texts(css(".pool h3")) == ["Web", "Api"] and tab.value("Connection limit") == "640"
}

type Deed = look | set_limit | add | adjust | remove | move | clear | undo | redo | follow_link

fn do_deed(tab: BrowserTab, deed: Deed) {
  match deed {
    :look => {
      tab.hide()
      tab.show()
    }
    :set_limit => enter(tab, "Connection limit", "640")
    :add => tab.click("Add a service")
    :adjust => for label in ["Adjust Mailer", "Increase Instances", "Done"] { tab.click(label) }
    :remove => for label in ["Adjust Mailer", "Remove"] { tab.click(label) }
    :move => for key in ["space", "down", "space"] { tab.press_in("Move Search", key) }
    :clear => for label in ["Clear all", "Remove all"] { tab.click(label) }
    :undo => if tab.is_enabled("Undo") { tab.click("Undo") }
    :redo => if tab.is_enabled("Redo") { tab.click("Redo") }
    :follow_link => tab.visit(link_at_640())
  }
}

test "whatever it does next, a tab that missed a save ends up like one that heard it" {
  deed = each(Deed.all)
  newer = Plan { limit: 300, services: sample().services[1..] }
  endings = [true, false].map(is_heard => {
    tab = open_tab("/", browser: "{is_heard}")
    tab.click("Increase Connection limit")
    if deed != :undo { tab.click("Undo") }
    tab.store(:local, "plan", as_saved(newer), is_heard: is_heard)
    do_deed(tab, deed)

    // A drop is announced by its place in the list that was dragged.
    (tab.stored(:local, "plan"), tab.screen().replace("Search, 4 of 5", "Search, 3 of 4"))
  })

  expect endings[0] == endings[1]
}
