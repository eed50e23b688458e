// The page as a whole. The tests of each view are beside it, in views/.
import test_tabs { css, open_tab, wait }
import ./page_helpers { enter, sizes }

with test_tabs

// By hand: 80 + 120 + 33 + 20 + 14 are in use, and 120 are held back. That's 387. Checkout's step
// takes 8 more, which leaves 5 of the 400, and Storefront's would take 24.
test "the sample opens with each pool size and the reason for it" {
  tab = open_tab("/")
  expect tab.texts(css(".pool h3")) == ["Checkout", "Storefront", "Search", "Mailer", "Reports"]
  expect tab.texts(css(".asked"))[0] == "8 instances · needs 4 · would like 20"
  expect sizes(tab) == "11 10 11 5 14"
  expect tab.texts(css(".total")) == [88, 120, 33, 20, 14].map(n => "{n} connections in all")
  expect tab.texts(css(".verdict")) == [
    "Won the tie-break",
    "Capped by the limit",
    "Won the tie-break",
    "Has all it asked for",
    "Held at its minimum",
  ]
  expect tab.texts(css(".reason"))[1..3] == [
    "It's next in line, but one more per instance takes 24 connections "
      + "(12 to run, 12 for a deploy), and only 5 are spare.",
    "Leftovers go to services with fewer instances, so it's one above the waterline of 10. "
      + "It's capped there until Storefront can catch up.",
  ]
  expect tab.texts(css(".outlook")) == [
    "Gets 12 at a limit of 430",
    "Gets 11 at a limit of 419",
    "Gets 12 at a limit of 422",
    "Gets 15 at a limit of 525",
  ]
  expect tab.texts(css(".marks small")) == ["Minimums fit at 112", "Everyone is full at 640"]
}

test "the README's example runs as shown" {
  tab = open_tab("/")
  for label in ["Clear all", "Remove all"] { tab.click(label) }
  enter(tab, "Connection limit", "100")
  for row in [["Web", "4", "2", "20", "15"], ["Jobs", "2", "1", "5", "2"]] {
    tab.click("Add a service")
    for at, label in ["Name", "Instances", "Needs at least", "Would like", "Runs today"] {
      tab.type(label, row[at])
    }

    tab.click("Done")
    wait(1s)
  }

  expect tab.texts(css(".pool .size")) == ["11 per instance", "5 per instance"]
  expect tab.texts(css(".budget li")) == ["54 in pools", "44 for a deploy", "2 spare"]
  expect tab.texts(css(".step")) == [
    "Restart Web from 15 to 11, leaving 48 in pools.",
    "Redeploy Jobs from 2 to 5, peaking at 58 and leaving 54 in pools.",
  ]
}

test "if the minimums don't fit, there's a shortfall and no allocation" {
  tab = open_tab("/")
  enter(tab, "Connection limit", "100")
  expect tab.is_visible("Short by 12 connections")
  expect tab.texts(css(".shortfall p"))[0]
    == "The minimums take 80 connections, "
      + "and deploying Checkout takes 32 more. That's 112, and the limit is 100."
  expect sizes(tab) == "" and tab.count(css(".reason")) == 0
  expect tab.texts(css(".no-size"))[4] == "No pool size: the limit is 12 connections short."
  tab.click("Raise the limit to 112")
  expect sizes(tab) == "4 2 2 1 14"
  tab.click("Decrease Connection limit")
  expect tab.is_visible("Short by 1 connection")
}

test "the tie-breaking rule is explained" {
  expect open_tab("/").is_visible("Ties go to the fewest instances")
}
