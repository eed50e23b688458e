import test_tabs { css, open_tab, wait }
import ../helpers { services_of }
import ../page_helpers { enter, open_plan, saved_plan, sizes, todays }
import ../plan { Plan, sample }

with test_tabs

// By hand, at a waterline of 15: 120 + 60 + 45 + 20 + 15, and 120 held back, make 380. Reports,
// Search and Storefront then rise for 8, and Checkout's 16 don't fit in the 12 that are left.
test "scaling a service down gives the others more, and the sheet says who moved" {
  tab = open_tab("/")
  tab.click("Adjust Storefront")
  expect tab.count(css(".effect")) == 0
  enter(tab, "Instances", "4")
  expect tab.texts(css(".editor .size strong")) == ["16"]
  expect tab.is_visible("This also moves 3 services:")
  expect tab.texts(css(".effect li"))
    == ["Checkout from 11 to 15", "Search from 11 to 16", "Reports from 14 to 16"]
  tab.click("Done")
  expect sizes(tab) == "15 16 16 5 16" and tab.count(css(".editor")) == 0
}

test "with a dozen services, each move has its own row, and its sizes stay on one line" {
  var services = services_of(List.filled(12, (2, 1, 20)))
  services[1].name = "W".repeat(40)
  tab = open_plan(Plan { limit: 240, services })
  tab.resize(320, 568)
  tab.click("Adjust A")
  enter(tab, "Instances", "6")
  expect tab.texts(css(".effect .sizes")) == List.filled(11, "from 9 to 7")
  boxes = tab.bounding_boxes(css(".effect .sizes"))
  for at in 1..boxes.size {
    expect boxes[at].y > boxes[at - 1].y
    expect boxes[at].x == boxes[0].x and boxes[at].width == boxes[0].width
  }

  expect boxes.all(box => box.height < 32.0) and not tab.overflows_horizontally(css(".editor"))
}

test "a service can't like less than it needs" {
  tab = open_tab("/")
  tab.click("Mailer: 5 of the 5 it would like")
  enter(tab, "Needs at least", "6")
  expect tab.value("Would like") == "6" and tab.is_disabled("Decrease Would like")
  enter(tab, "Would like", "3")
  expect tab.is_visible("“Would like” stays at 6. Use a whole number from 6 to 9999.")
  tab.click("Increase Would like")
  tab.click("Decrease Needs at least")
  tab.click("Done")
  expect tab.texts(css(".asked"))[3] == "4 instances · needs 5 · would like 7"
}

test "a shortfall that's caused in the sheet shows there" {
  tab = open_tab("/")
  tab.click("Adjust Reports")
  enter(tab, "Instances", "20")
  expect tab.texts(css(".editor .no-size")) == ["No pool size: the limit is 226 connections short."]
  expect tab.count(css(".size")) == 0 and tab.count(css(".shortfall button")) == 1

  // No limit that the page takes would be enough for these.
  enter(tab, "Instances", "9999")
  enter(tab, "Needs at least", "9999")
  expect tab.count(css(".shortfall button")) == 0
}

test "a name can't be blank or another service's" {
  tab = open_tab("/")
  tab.click("Adjust Mailer")
  enter(tab, "Name", "  ")
  expect tab.is_visible("A name needs 1 to 40 characters.")
  enter(tab, "Name", "search")
  expect tab.is_visible("Another service is already called search.")
  expect tab.value("Name") == "Mailer"
  enter(tab, "Name", " MAILER ")
  tab.click("Done")
  expect tab.texts(css(".pool h3"))[3] == "MAILER" and sizes(tab) == "11 10 11 5 14"
}

test "a new service opens in the sheet, says whom it moves, and goes with one Undo" {
  tab = open_tab("/")
  tab.click("Add a service")
  expect tab.value("Name") == "Service 6" and tab.texts(css(".editor .size strong")) == ["10"]
  expect tab.texts(css(".effect p, .effect li")) == [
    "This also moves 3 services:",
    "Checkout from 11 to 10",
    "Storefront from 10 to 9",
    "Search from 11 to 10",
  ]
  expect tab.texts(css(".budget li")) == ["272 in pools", "108 for a deploy", "20 spare"]
  expect tab.texts(css(".remark"))
    == ["“Runs today” is missing for Service 6. Fill it in to get the steps."]
  tab.click("Done")
  tab.click("Undo")
  expect saved_plan(tab) == sample() and sizes(tab) == "11 10 11 5 14" and tab.is_disabled("Undo")
}

test "every service can be removed, and another added" {
  tab = open_tab("/")
  for name in tab.texts(css(".pool h3")) {
    tab.click("Adjust {name}")
    tab.click("Remove")
    wait(6s)  // Otherwise the toasts pile up over the next card.
  }

  expect tab.is_visible("No services yet. Add each one that connects to this database.")
  tab.click("Add a service")
  expect tab.value("Name") == "Service 1"
  tab.click("Done")
  expect tab.texts(css(".budget li")) == ["20 in pools", "20 for a deploy", "360 spare"]
}

test "the sheet doesn't blame its service for what another tab did" {
  (first, second) = (open_tab("/"), open_tab("/"))
  first.click("Adjust Mailer")
  enter(second, "Connection limit", "300")
  expect first.texts(css(".effect")) == []
}

test "a pasted name can't be unseen, pass for another, or turn its sentences backward" {
  tab = open_tab("/")
  tab.click("Adjust Mailer")
  enter(tab, "Name", each("\u{ad}", "Search\u{1}", "Mailer\u{202e}"))
  expect tab.value("Name") == "Mailer" and tab.texts(css(".pool h3"))[3] == "Mailer"
}

test "what runs today can be outside what a service needs and likes, and moves no share" {
  tab = open_tab("/")
  expect todays(tab) == "15 20 8 5 22"
  tab.click("Adjust Search")
  (entry, button) = each(("0", "Decrease"), ("9,999", "Increase"))
  enter(tab, "Runs today", entry)
  expect todays(tab) == "15 20 {entry} 5 22" and tab.is_disabled("{button} Runs today")
  expect sizes(tab) == "11 10 11 5 14" and tab.count(css(".effect")) == 0
}

test "what runs today can be cleared, which is saved and can be undone" {
  tab = open_tab("/")
  tab.click("Adjust Search")
  tab.type("Runs today", each("", " "))
  tab.click("Done")
  expect todays(open_tab("/")) == "15 20 blank 5 22" and tab.count(css(".toast")) == 0
  tab.click("Undo")
  expect todays(tab) == "15 20 8 5 22"
}

test "what runs today is blank in a new service, and is nudged up from there to 0" {
  tab = open_tab("/")
  tab.click("Add a service")
  expect tab.value("Runs today") == "" and tab.is_disabled("Decrease Runs today")
  enter(tab, "Runs today", each("-1", "10000", "lots"))
  expect tab.is_visible("“Runs today” stays blank. Use a whole number from 0 to 9999.")
  tab.click("Increase Runs today")
  expect todays(tab) == "15 20 8 5 22 0"
  enter(tab, "Runs today", "-1")
  expect tab.is_visible("“Runs today” stays at 0. Use a whole number from 0 to 9999.")
}
