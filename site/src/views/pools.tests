import test_tabs { BrowserTab, css, open_tab, wait }
import ../helpers { running }
import ../page_helpers { enter, open_plan, sizes, summary_of }
import ../plan { Plan }

with test_tabs

const no_room = "No room for another instance"

// Gives each card's room, and checks that its sheet and the summary say the same.
fn rooms(tab: BrowserTab) -> List<Text> {
  on_cards = tab.texts(css(".pool .room"))
  for at, name in tab.texts(css(".pool h3")) {
    tab.click("Adjust {name}")
    expect tab.texts(css(".editor .room")) == [on_cards[at]]
    tab.click("Done")
  }

  summary = summary_of(tab)
  in_summary = summary.lines().filter(it => it.starts_with("Room") or it.starts_with("No room"))
  expect in_summary.join(" ") == on_cards.map(line => "{line}.").join(" ")
  on_cards
}

fn only_mailer_has(room: Str) -> List<Text> { [no_room, no_room, no_room, room, no_room] }

test "the sample's 5 spare are room for one more Mailer, and 4 are room for nobody" {
  tab = open_tab("/")
  expect tab.texts(css(".budget li"))[2] == "5 spare"
  expect rooms(tab) == only_mailer_has("Room for 1 more instance")
  tab.click("Decrease Connection limit")
  expect tab.texts(css(".budget li"))[2] == "4 spare" and rooms(tab) == only_mailer_has(no_room)
}

test "what runs today plays no part in the room, and may be blank" {
  tab = open_tab("/")
  enter(tab, "Connection limit", "655")
  expect sizes(tab) == "20 16 18 5 22" and tab.texts(css(".budget li"))[2] == "15 spare"
  expect rooms(tab) == only_mailer_has("Room for 3 more instances")
  tab.click("Adjust Mailer")
  enter(tab, "Runs today", each("", "9999"))
  tab.click("Done")
  expect rooms(tab) == only_mailer_has("Room for 3 more instances")
}

test "the page and the summary each say once what the room assumes, but not during a shortfall" {
  tab = open_tab("/")
  remark = "assume that everyone runs their share, and that only one service grows"
  for text in [tab.screen(), summary_of(tab)] { expect text.split_text(remark).list().size == 2 }

  enter(tab, "Connection limit", "111")
  expect tab.is_visible("Short by 1 connection")
  for text in [tab.screen(), summary_of(tab)] {
    for words in [remark, "more instance", "another instance"] { expect not text.contains(words) }
  }
}

test "each service is given its own room" {
  services = running([("Web", 2, 50, 50), ("Jobs", 3, 4, 4), ("Cron", 1, 10, 10)])
  (limit, jobs, cron) = each((262, 10, 4), (261, 9, 3), (272, 12, 5))
  expect rooms(open_plan(Plan { limit, services }))
    == [no_room, "Room for {jobs} more instances", "Room for {cron} more instances"]
}

test "the room follows a change of instances, and stops at 9,999" {
  services = running([("Big", 2, 9_000, 9_000), ("Edge", 9_990, 1, 1)])
  tab = open_plan(Plan { limit: 46_100, services })
  expect tab.texts(css(".budget li"))[2] == "110 spare"
  expect rooms(tab) == [no_room, "Room for 9 more instances"]
  for (instances, room) in [("9999", no_room), ("1", "Room for 9,998 more instances")] {
    tab.click("Adjust Edge")
    enter(tab, "Instances", instances)
    tab.click("Done")
    expect rooms(tab) == [no_room, room]
  }
}

test "the sheet shows the room clear of its controls, after a scroll on the smallest phone" {
  (width, height, scroll) = each((375, 667, 0.0), (390, 844, 0.0), (320, 568, 200.0))
  tab = open_tab("/")
  tab.resize(width, height)
  tab.click("Adjust Storefront")
  tab.scroll_by(css(".editor .size"), 0.0, scroll)
  wait(1s)
  room = tab.bounding_box(css(".editor .room"))
  expect room.y + room.height <= tab.bounding_box(css(".editor .controls")).y
}

test "moving a service changes no share, and no sentence" {
  tab = open_tab("/")
  reasons = tab.texts(css(".reason"))
  tab.press_in("Move Checkout", "space")
  for key in ["down", "down", "down", "space"] { tab.press(key) }
  expect tab.texts(css(".pool h3")) == ["Storefront", "Search", "Mailer", "Checkout", "Reports"]
  expect sizes(tab) == "10 11 5 11 14"
  expect tab.texts(css(".reason")) == [1, 2, 3, 0, 4].map(was => reasons[was])
  tab.click("Undo")
  expect sizes(tab) == "11 10 11 5 14"
}

test "clearing asks first, and keeps the limit" {
  tab = open_tab("/")
  enter(tab, "Connection limit", "640")
  tab.click("Clear all")
  tab.click("Cancel")
  expect sizes(tab) == "20 16 18 5 22"
  tab.click("Clear all")
  tab.click("Remove all")
  expect sizes(tab) == "" and tab.value("Connection limit") == "640"
  tab.click("Load the sample")
  expect sizes(tab) == "11 10 11 5 14"
}
