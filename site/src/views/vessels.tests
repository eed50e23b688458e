import test_tabs { BrowserTab, css, open_tab, wait }
import ../helpers { running }
import ../page_helpers { open_plan }
import ../plan { Plan }

with test_tabs

// Gives the figures that are in sight, and checks that none is cut, and that the rest are counted.
fn figures_in_sight(tab: BrowserTab) -> List<Text> {
  wait(1s)
  frame = tab.bounding_box(css(".scroller"))
  figures = tab.texts(css(".figure b"))
  var seen = List<Text>(), left = 0, right = 0
  for at, box in tab.bounding_boxes(css(".figure b")) {
    if box.x + box.width <= frame.x {
      left += 1
    } else if box.x >= frame.x + frame.width {
      right += 1
    } else {
      expect frame.x <= box.x and box.x + box.width <= frame.x + frame.width and box.height < 40.0
      seen.push(figures[at])
    }
  }

  expect tab.texts(css(".more button"))
    == [left, right].filter(count => count > 0).map(count => "{count} more")
  seen
}

test "at 320 pixels, the sample's 14 is a tap away, and is never cut" {
  tab = open_tab("/")
  tab.resize(320, 700)
  expect figures_in_sight(tab) == ["11", "10", "11", "5"]
  tab.click("1 more to the right")
  expect figures_in_sight(tab) == ["10", "11", "5", "14"]
  tab.click("1 more to the left")
  expect figures_in_sight(tab) == ["11", "10", "11", "5"]
  tab.resize(375, 700)
  expect figures_in_sight(tab) == ["11", "10", "11", "5", "14"]
}

test "names and numbers are whole, at any width and wherever the vessels are scrolled" {
  set_time_limit(120s)
  stem = each("", "payments-", "W".repeat(34))
  names = ["api", "worker", "a", "b", "c", "d", "e", "f", "g", "h"].map(end => stem + end)
  services = running(names.map(name => (name[..], 2, 9_999, 0)))
  tab = open_plan(Plan { limit: 999_999, services })
  for width in [1_280, 960, 844, 390, 320] {
    tab.resize(width, 700)
    expect figures_in_sight(tab).size >= 3
    tab.scroll_by(css(".scroller"), 130.0, 0.0)
    expect figures_in_sight(tab).size >= 3
  }

  expect tab.texts(css(".vessel .name")) == names
  for part in [".name", ".figure"] {
    expect not tab.overflows_horizontally(css(".vessel:nth-child(2) {part}"))
  }
}
