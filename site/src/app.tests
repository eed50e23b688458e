import test_tabs { BrowserTab, css, open_tab }
import ./page_helpers { enter, percent_of, sizes }

with test_tabs

// By hand: 80 + 120 + 33 + 20 + 14 are in use, and 120 are held back. That's 387. Checkout's step
// takes 8 more, which leaves 5 of the 400, and Storefront's would take 24.
test "the sample opens with each pool size and the reason for it" {
  tab = open_tab("/")
  expect tab.texts(css(".pool h3")) == ["Checkout", "Storefront", "Search", "Mailer", "Reports"]
  expect tab.texts(css(".asked"))[0] == "8 instances · needs 4 · would like 20"
  expect sizes(tab) == "11 10 11 5 14"
  expect tab.texts(css(".total")) == [88, 120, 33, 20, 14].map(n => "{n} connections in all")
  expect tab.texts(css(".verdict")) == [
    "Won the tie-break",
    "Capped by the limit",
    "Won the tie-break",
    "Has all it asked for",
    "Held at its minimum",
  ]
  expect tab.texts(css(".reason"))[1..3] == [
    "It's next in line, but one more per instance takes 24 connections "
      + "(12 to run, 12 for a deploy), and only 5 are spare.",
    "Leftovers go to services with fewer instances, so it's one above the waterline of 10. "
      + "It's capped there until Storefront can catch up.",
  ]
  expect tab.texts(css(".outlook")) == [
    "Gets 12 at a limit of 430",
    "Gets 11 at a limit of 419",
    "Gets 12 at a limit of 422",
    "Gets 15 at a limit of 525",
  ]
  expect tab.texts(css(".marks small")) == ["Minimums fit at 112", "Everyone is full at 640"]
}

test "if the minimums don't fit, there's a shortfall and no allocation" {
  tab = open_tab("/")
  enter(tab, "Connection limit", "100")
  expect tab.is_visible("Short by 12 connections")
  expect tab.texts(css(".shortfall p"))[0]
    == "The minimums take 80 connections, "
      + "and deploying Checkout takes 32 more. That's 112, and the limit is 100."
  expect sizes(tab) == "" and tab.count(css(".reason")) == 0
  expect tab.texts(css(".no-size"))[4] == "No pool size: the limit is 12 connections short."
  tab.click("Raise the limit to 112")
  expect sizes(tab) == "4 2 2 1 14"
  tab.click("Decrease Connection limit")
  expect tab.is_visible("Short by 1 connection")
}

// Gives the percentage in the style of one part of each vessel, to the nearest whole number.
fn heights(tab: BrowserTab, part: Str) -> List<Int> {
  List.filled_by(
    tab.count(css(".vessel")),
    i => percent_of(tab, ".vessel:nth-child({i + 1}) {part}"),
  )
}

test "the vessels are drawn to one scale, on which the largest wish of 22 is the top" {
  tab = open_tab("/")
  expect tab.texts(css(".vessel .figure")) == ["11 ×8", "10 ×12", "11 ×3", "5 ×4", "14 ×1"]
  expect tab.texts(css(".vessel .name")) == tab.texts(css(".pool h3"))
  expect heights(tab, ".glass") == [91, 73, 82, 23, 100]
  expect heights(tab, ".water") == [50, 45, 50, 23, 64]
  expect heights(tab, ".floor") == [18, 9, 9, 5, 64]
  expect tab.is_visible("Waterline: 10 per instance") and percent_of(tab, ".waterline") == 45

  enter(tab, "Connection limit", "640")
  expect tab.is_visible("Every vessel is full") and tab.count(css(".waterline")) == 0
  enter(tab, "Connection limit", "111")
  expect tab.count(css(".vessel")) == 0
}

test "the budget adds up to the limit, and each deployment stays within it" {
  tab = open_tab("/")
  expect tab.texts(css(".budget li")) == ["275 in pools", "120 for a deploy", "5 spare"]
  expect percent_of(tab, ".budget .bar .running") == 69
  expect percent_of(tab, ".budget .bar .doubled") == 30
  expect tab.texts(css(".deployments b"))
    == ["Storefront", "Checkout", "Search", "Mailer", "Reports"]
  expect tab.texts(css(".deployments span"))
    == [395, 363, 308, 295, 289].map(n => "peaks at {n} of 400")
  expect percent_of(tab, ".deployments li:nth-child(2) .running") == 69
  expect percent_of(tab, ".deployments li:nth-child(2) .doubled") == 22
  expect tab.has_text(
    css(".deployments p"),
    "for Storefront, so the plan holds back 120 connections",
  )

  // Near the minimums, it's Checkout that has the most connections.
  enter(tab, "Connection limit", "113")
  expect tab.texts(css(".budget li")) == ["80 in pools", "32 for a deploy", "1 spare"]
  expect tab.has_text(css(".deployments p"), "for Checkout, so the plan holds back 32 connections")
  enter(tab, "Connection limit", "111")
  expect tab.count(css(".bar")) == 0
}

test "only a service that has all it asked for is drawn as full" {
  tab = open_tab("/")
  expect tab.texts(css(".vessel.met .name")) == ["Mailer"]
  expect tab.texts(css(".result.met .size strong")) == ["5"]
}

test "the tie-breaking rule is explained" {
  expect open_tab("/").is_visible("Ties go to the fewest instances")
}

test "moving a service changes no share, and no sentence" {
  tab = open_tab("/")
  reasons = tab.texts(css(".reason"))
  tab.press_in("Move Checkout", "space")
  for key in ["down", "down", "down", "space"] { tab.press(key) }
  expect tab.texts(css(".pool h3")) == ["Storefront", "Search", "Mailer", "Checkout", "Reports"]
  expect sizes(tab) == "10 11 5 11 14"
  expect tab.texts(css(".reason")) == [1, 2, 3, 0, 4].map(was => reasons[was])
  tab.click("Undo")
  expect sizes(tab) == "11 10 11 5 14"
}
