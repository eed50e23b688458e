import test_tabs { BrowserTab, css, open_tab, wait }
import ./helpers { services_of }
import ./page_helpers { enter, move_to_chromium, open_plan, percent_of, sizes, slider }
import ./plan { Plan }

with test_tabs

// By hand: 80 + 120 + 33 + 20 + 14 are in use, and 120 are held back. That's 387. Checkout's step
// takes 8 more, which leaves 5 of the 400, and Storefront's would take 24.
test "the sample opens with each pool size and the reason for it" {
  tab = open_tab("/")
  expect tab.texts(css(".pool h3")) == ["Checkout", "Storefront", "Search", "Mailer", "Reports"]
  expect tab.texts(css(".asked"))[0] == "8 instances · needs 4 · would like 20"
  expect sizes(tab) == "11 10 11 5 14"
  expect tab.texts(css(".total")) == [88, 120, 33, 20, 14].map(n => "{n} connections in all")
  expect tab.texts(css(".verdict")) == [
    "Won the tie-break",
    "Capped by the limit",
    "Won the tie-break",
    "Has all it asked for",
    "Held at its minimum",
  ]
  expect tab.texts(css(".reason"))[1..3] == [
    "It's next in line, but one more per instance takes 24 connections "
      + "(12 to run, 12 for a deploy), and only 5 are spare.",
    "Leftovers go to services with fewer instances, so it's one above the waterline of 10. "
      + "It's capped there until Storefront can catch up.",
  ]
  expect tab.texts(css(".outlook")) == [
    "Gets 12 at a limit of 430",
    "Gets 11 at a limit of 419",
    "Gets 12 at a limit of 422",
    "Gets 15 at a limit of 525",
  ]
  expect tab.texts(css(".marks small")) == ["Minimums fit at 112", "Everyone is full at 640"]
}

test "the limit can be typed, nudged and slid" {
  tab = open_tab("/")
  enter(tab, "Connection limit", "395")
  expect sizes(tab) == "11 10 11 5 14"
  tab.click("Decrease Connection limit")
  expect sizes(tab) == "10 10 11 5 14"
  expect tab.texts(css(".reason"))[1]
    == "Fewer instances go first, so it waits behind Checkout, "
      + "whose next step takes 8 connections, and only 7 are spare."
  tab.type(slider, "639")
  expect sizes(tab) == "20 16 18 5 21"
  tab.click("Increase Connection limit")
  expect sizes(tab) == "20 16 18 5 22"
  expect tab.value("Connection limit") == "640" and tab.value(slider) == "640"
}

test "a nudge goes on from a number that has only been typed" {
  tab = open_tab("/")
  tab.type("Connection limit", "200")
  tab.click("Increase Connection limit")
  expect tab.value("Connection limit") == "201"
}

test "it does so too on a phone that leaves the focus in the field" {
  tab = open_tab("/")
  tab.type("Connection limit", "200")
  tab.fire_event("Increase Connection limit", "click")
  expect tab.value("Connection limit") == "201"
}

test "an entry that isn't a limit is turned down" {
  tab = open_tab("/")
  enter(tab, "Connection limit", each("", "0", "-5", "2.5", "2,5", "400,", "lots", "1000000"))
  expect tab.is_visible("“Connection limit” stays at 400. Use a whole number from 1 to 999999.")
  expect tab.value("Connection limit") == "400" and sizes(tab) == "11 10 11 5 14"
}

test "if the minimums don't fit, there's a shortfall and no allocation" {
  tab = open_tab("/")
  enter(tab, "Connection limit", "100")
  expect tab.is_visible("Short by 12 connections")
  expect tab.texts(css(".shortfall p"))[0]
    == "The minimums take 80 connections, "
      + "and deploying Checkout takes 32 more. That's 112, and the limit is 100."
  expect sizes(tab) == "" and tab.count(css(".reason")) == 0
  expect tab.texts(css(".no-size"))[4] == "No pool size: the limit is 12 connections short."
  tab.click("Raise the limit to 112")
  expect sizes(tab) == "4 2 2 1 14"
  tab.click("Decrease Connection limit")
  expect tab.is_visible("Short by 1 connection")
}

// Each connection per instance takes 19,998 here, so 50 take 999,900, and 51 would take 1,019,898.
test "nobody is promised a limit that's too high to enter" {
  tab = open_plan(Plan { limit: 999_999, services: services_of([(9_999, 1, 9_999)]) })
  expect tab.texts(css(".outlook")) == ["Stays at 50 even at the highest limit, 999,999"]
  expect tab.texts(css(".marks small"))
    == ["Minimums fit at 19,998", "Everyone is full above 999,999"]
  enter(tab, "Connection limit", "999899")
  expect tab.texts(css(".outlook")) == ["Gets 50 at a limit of 999,900"]
}

test "a promised limit can be entered as it's written" {
  tab = open_plan(Plan { limit: 999, services: services_of([(100, 1, 9)]) })
  expect tab.texts(css(".outlook")) == ["Gets 5 at a limit of 1,000"]
  enter(tab, "Connection limit", "1,000")
  expect sizes(tab) == "5"
}

test "with no services, the slider doesn't offer a limit of 0" {
  expect open_plan(Plan { limit: 400, services: [] }).texts(css(".marks small")) == []
}

test "the highest limit itself can be promised" {
  tab = open_plan(Plan { limit: 999_998, services: services_of([(9_999, 50, 50), (1, 1, 99)]) })
  expect tab.texts(css(".outlook")) == ["Gets 99 at a limit of 999,999"]
  expect tab.texts(css(".marks small"))[1] == "Everyone is full at 999,999"
}

// Gives the percentage in the style of one part of each vessel, to the nearest whole number.
fn heights(tab: BrowserTab, part: Str) -> List<Int> {
  List.filled_by(
    tab.count(css(".vessel")),
    i => percent_of(tab, ".vessel:nth-child({i + 1}) {part}"),
  )
}

test "the vessels are drawn to one scale, on which the largest wish of 22 is the top" {
  tab = open_tab("/")
  expect tab.texts(css(".vessel .figure")) == ["11 ×8", "10 ×12", "11 ×3", "5 ×4", "14 ×1"]
  expect tab.texts(css(".vessel .name")) == tab.texts(css(".pool h3"))
  expect heights(tab, ".glass") == [91, 73, 82, 23, 100]
  expect heights(tab, ".water") == [50, 45, 50, 23, 64]
  expect heights(tab, ".floor") == [18, 9, 9, 5, 64]
  expect tab.is_visible("Waterline: 10 per instance") and percent_of(tab, ".waterline") == 45

  enter(tab, "Connection limit", "640")
  expect tab.is_visible("Every vessel is full") and tab.count(css(".waterline")) == 0
  enter(tab, "Connection limit", "111")
  expect tab.count(css(".vessel")) == 0
}

test "the budget adds up to the limit, and each deployment stays within it" {
  tab = open_tab("/")
  expect tab.texts(css(".budget li")) == ["275 in pools", "120 for a deploy", "5 spare"]
  expect percent_of(tab, ".budget .bar .running") == 69
  expect percent_of(tab, ".budget .bar .doubled") == 30
  expect tab.texts(css(".deployments b"))
    == ["Storefront", "Checkout", "Search", "Mailer", "Reports"]
  expect tab.texts(css(".deployments span"))
    == [395, 363, 308, 295, 289].map(n => "peaks at {n} of 400")
  expect percent_of(tab, ".deployments li:nth-child(2) .running") == 69
  expect percent_of(tab, ".deployments li:nth-child(2) .doubled") == 22
  expect tab.has_text(
    css(".deployments p"),
    "for Storefront, so the plan holds back 120 connections",
  )

  // Near the minimums, it's Checkout that has the most connections.
  enter(tab, "Connection limit", "113")
  expect tab.texts(css(".budget li")) == ["80 in pools", "32 for a deploy", "1 spare"]
  expect tab.has_text(css(".deployments p"), "for Checkout, so the plan holds back 32 connections")
  enter(tab, "Connection limit", "111")
  expect tab.count(css(".bar")) == 0
}

test "only a service that has all it asked for is drawn as full" {
  tab = open_tab("/")
  expect tab.texts(css(".vessel.met .name")) == ["Mailer"]
  expect tab.texts(css(".result.met .size strong")) == ["5"]
}

test "the slider's track changes color at 112 and at 640, out of 768" {
  tab = open_tab("/")
  expect tab.attribute(slider, "max") == some("768")
  expect tab.attribute(slider, "style") == some("--minimums: 14%; --everything: 83%;")
}

test "the tie-breaking rule is explained" {
  expect open_tab("/").is_visible("Ties go to the fewest instances")
}

test "moving a service changes no share, and no sentence" {
  tab = open_tab("/")
  reasons = tab.texts(css(".reason"))
  tab.press_in("Move Checkout", "space")
  for key in ["down", "down", "down", "space"] { tab.press(key) }
  expect tab.texts(css(".pool h3")) == ["Storefront", "Search", "Mailer", "Checkout", "Reports"]
  expect sizes(tab) == "10 11 5 11 14"
  expect tab.texts(css(".reason")) == [1, 2, 3, 0, 4].map(was => reasons[was])
  tab.click("Undo")
  expect sizes(tab) == "11 10 11 5 14"
}

test "the page fits a phone, even with the longest name and the largest numbers" {
  tab = open_tab("/")
  tab.resize(each(320, 390), 700)
  enter(tab, "Connection limit", "999999")
  tab.click("Adjust Checkout")
  enter(tab, "Name", "W".repeat(40))
  enter(tab, "Would like", "9999")
  expect not tab.overflows_horizontally(css(".editor"))
  tab.click("Done")
  expect not tab.overflows_horizontally(css("html"))
}

test "a button stays under the thumb while the result above it changes" {
  tab = open_tab("/")
  tab.resize(375, each(560, 800))
  enter(tab, "Connection limit", "130")
  tab.click("Adjust Checkout")
  tab.click("Increase Instances")
  wait(1s)
  place = tab.bounding_box("Increase Instances")
  for _ in 0..2 {
    tab.click("Increase Instances")
    expect tab.bounding_box("Increase Instances") == place
  }

  expect tab.count(css(".editor .no-size")) == 1
}

test "a press lands, though it enters a limit that moves the results" {
  tab = open_tab("/")
  tab.resize(each(390, 1280), 800)
  move_to_chromium(tab)
  tab.type("Connection limit", "99")
  if each(true, false) { tab.tap("Adjust Search") } else { tab.click("Adjust Search") }
  expect tab.texts(css(".editor .no-size")) == ["No pool size: the limit is 13 connections short."]
  tab.click("Done")

  tab.type("Connection limit", "640")
  tab.click("Copy summary")
  expect (tab.copied() else "").starts_with("Of the database's 640 connections")
  expect not tab.is_focused("Connection limit")
}

test "a notice can be dismissed though the press itself brings up another" {
  tab = open_tab("/")
  tab.click("Copy summary")
  tab.type("Connection limit", "lots")
  expect tab.is_visible("Copied the summary.")
  move_to_chromium(tab)
  tab.click("Dismiss")
  wait(1s)
  expect not tab.is_visible("Copied the summary.")
}

test "random use never breaks the page" {
  set_time_limit(120s)
  open_tab("/").run_random_steps(150)
}
