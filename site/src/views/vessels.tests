import test_tabs { BrowserTab, css, open_tab, wait }
import ../helpers { running }
import ../page_helpers { enter, open_plan, percent_of, sizes }
import ../plan { Plan }

with test_tabs

// Gives the percentage in the style of one part of each vessel, to the nearest whole number.
fn heights(tab: BrowserTab, part: Str) -> List<Int> {
  List.filled_by(
    tab.count(css(".vessel")),
    i => percent_of(tab, ".vessel:nth-child({i + 1}) {part}"),
  )
}

test "the vessels are drawn to one scale, on which the largest wish of 22 is the top" {
  tab = open_tab("/")
  expect tab.texts(css(".vessel .figure")) == ["11 ×8", "10 ×12", "11 ×3", "5 ×4", "14 ×1"]
  expect tab.texts(css(".vessel .name")) == tab.texts(css(".pool h3"))
  expect heights(tab, ".glass") == [91, 73, 82, 23, 100]
  expect heights(tab, ".water") == [50, 45, 50, 23, 64]
  expect heights(tab, ".floor") == [18, 9, 9, 5, 64]
  expect tab.is_visible("Waterline: 10 per instance") and percent_of(tab, ".waterline") == 45

  enter(tab, "Connection limit", "640")
  expect tab.is_visible("Every vessel is full") and tab.count(css(".waterline")) == 0
  enter(tab, "Connection limit", "111")
  expect tab.count(css(".vessel")) == 0
}

test "only a service that has all it asked for is drawn as full" {
  tab = open_tab("/")
  expect tab.texts(css(".vessel.met .name")) == ["Mailer"]
  expect tab.texts(css(".result.met .size strong")) == ["5"]
}

test "an outsized wish gains nothing, and doesn't flatten the picture" {
  tab = open_tab("/")
  tab.click("Adjust Search")
  enter(tab, "Would like", "9999")
  tab.click("Done")
  expect sizes(tab) == "11 10 11 5 14"
  expect tab.count(css(".endless")) == 1 and percent_of(tab, ".vessel:nth-child(5) .water") == 25
}

// Gives the figures that are in sight, and checks that none is cut, and that the rest are counted.
fn figures_in_sight(tab: BrowserTab) -> List<Text> {
  wait(1s)
  frame = tab.bounding_box(css(".scroller"))
  figures = tab.texts(css(".figure b"))
  var seen = List<Text>(), left = 0, right = 0
  for at, box in tab.bounding_boxes(css(".figure b")) {
    if box.x + box.width <= frame.x {
      left += 1
    } else if box.x >= frame.x + frame.width {
      right += 1
    } else {
      expect frame.x <= box.x and box.x + box.width <= frame.x + frame.width and box.height < 40.0
      seen.push(figures[at])
    }
  }

  expect tab.texts(css(".more button"))
    == [left, right].filter(count => count > 0).map(count => "{count} more")
  seen
}

test "at 320 pixels, the sample's 14 is a tap away, and is never cut" {
  tab = open_tab("/")
  tab.resize(320, 700)
  expect figures_in_sight(tab) == ["11", "10", "11", "5"]
  tab.click("1 more to the right")
  expect figures_in_sight(tab) == ["10", "11", "5", "14"]
  tab.click("1 more to the left")
  expect figures_in_sight(tab) == ["11", "10", "11", "5"]
  tab.resize(375, 700)
  expect figures_in_sight(tab) == ["11", "10", "11", "5", "14"]
}

test "names and numbers are whole, at any width and wherever the vessels are scrolled" {
  set_time_limit(120s)
  stem = each("", "payments-", "W".repeat(34))
  names = ["api", "worker", "a", "b", "c", "d", "e", "f", "g", "h"].map(end => stem + end)
  services = running(names.map(name => (name[..], 2, 9_999, 0)))
  tab = open_plan(Plan { limit: 999_999, services })
  for width in [1_280, 960, 844, 390, 320] {
    tab.resize(width, 700)
    expect figures_in_sight(tab).size >= 3
    tab.scroll_by(css(".scroller"), 130.0, 0.0)
    expect figures_in_sight(tab).size >= 3
  }

  expect tab.texts(css(".vessel .name")) == names
  for part in [".name", ".figure"] {
    expect not tab.overflows_horizontally(css(".vessel:nth-child(2) {part}"))
  }
}
