// The controls suit a thumb: each is large enough, within reach and uncovered, stays still, and
// ignores a scroll. This measures them as Chromium lays them out on a phone.
import test_tabs { BrowserTab, css, open_tab, wait }
import ./page_helpers { enter, link_at_640, sizes }
import ./touch_helpers { open_phone, slide_to_the_end, swipe }

with test_tabs

// This many pixels each way is WCAG's stricter size for a target.
const thumb = 44.0

// This goes by tag and role, so it covers a control that's added later.
const controls = ":is(button, input, select, textarea, summary, a[href], [role=button])"

// Describes each control in `part` that's too small, or lies over another.
fn awkward_controls(tab: BrowserTab, part: Str) -> List<Text> {
  wait(1s)
  boxes = tab.bounding_boxes(css(":is({part}) {controls}"))
  boxes
    .filter(
      box => min(box.width, box.height).round() < thumb or boxes.count(it => it.overlaps(box)) > 1
    )
    .map(box => "{box.width} by {box.height} at {box.x}, {box.y}")
}

test "every control is large enough for a thumb" {
  (width, height) = each((320, 568), (390, 844), (844, 390))
  tab = open_phone(width, height)
  expect awkward_controls(tab, ".limit") == []
  expect awkward_controls(tab, "header, .details, .vessels") == []

  enter(tab, "Connection limit", "100")
  expect awkward_controls(tab, ".shortfall") == []

  tab.click("Adjust Checkout")
  expect awkward_controls(tab, ".editor") == []
  tab.click("Done")

  tab.visit(link_at_640())
  expect awkward_controls(tab, "dialog") == []
  tab.click("Keep mine")

  tab.click("Clear all")
  expect awkward_controls(tab, "dialog") == []
  tab.click("Remove all")
  expect awkward_controls(tab, ".details") == []

  enter(tab, "Connection limit", "lots")
  tab.visit("/#plan=cut")
  expect awkward_controls(tab, ".toast") == []
}

// Whether every control in `part` is on the screen, in the lower half that a thumb can reach.
fn is_within_reach(tab: BrowserTab, part: Str, width: Int, height: Int) -> Bool {
  wait(1s)
  tab.bounding_boxes(css("{part} {controls}")).all(box => {
    box.x >= 0.0
      and box.x + box.width <= F64(width)
      and box.y >= F64(height) / 2.0
      and box.y + box.height <= F64(height)
  })
}

test "every number can be adjusted by touch, in the lower half of an upright phone" {
  (width, height) = each((320, 568), (390, 844))
  tab = open_phone(width, height)
  expect is_within_reach(tab, ".limit", width, height)
  tab.tap("Increase Connection limit")
  expect tab.value("Connection limit") == "401"

  slide_to_the_end(tab)
  expect sizes(tab) == "20 16 18 5 22"

  tab.tap("Adjust Mailer")
  expect is_within_reach(tab, ".editor .controls", width, height)
  for label in ["Instances", "Needs at least", "Would like", "Runs today"] {
    tab.tap("Increase {label}")
  }

  tab.tap("Done")
  expect tab.texts(css(".asked"))[3] == "5 instances · needs 2 · would like 6"
  expect tab.texts(css(".pool .today"))[3] == "Runs today: 6 per instance"

  // The page has scrolled down to Mailer by now.
  expect is_within_reach(tab, ".limit", width, height)
}

test "a scroll changes nothing, whichever control it starts on" {
  set_time_limit(120s)
  tab = open_phone(390, 844)
  part = each("body", ".editor")
  if part == ".editor" { tab.tap("Adjust Checkout") }
  wait(1s)

  // A handle is there to be dragged up and down.
  for box in tab.bounding_boxes(css("{part} {controls}:not(.sortable-handle)")) {
    if box.y + box.height > 844.0 { continue }
    down = if box.y < 100.0 { 100.0 } else { -100.0 }
    for right in [-70.0, 0.0, 20.0] {
      swipe(tab, part, box, right, down)
      expect tab.stored(:local, "plan") is none
      tab.scroll_by(css(part), 0.0, -1000.0)
    }
  }
}

const failed_save = "Your changes couldn't be saved on this device."

test "the limit can still be adjusted while the notice of a failed save shows" {
  (width, height) = each((390, 844), (320, 568))
  tab = open_phone(width, height)
  tab.set_storage_full(true)
  tab.tap("Increase Connection limit")
  expect tab.value("Connection limit") == "401" and tab.is_visible(failed_save)

  for (button, limit) in [("Increase", "402"), ("Decrease", "401")] {
    tab.tap("{button} Connection limit")
    expect tab.value("Connection limit") == limit
  }

  slide_to_the_end(tab)
  expect tab.value("Connection limit") == "768" and tab.is_visible(failed_save)
  dismiss = tab.bounding_box("Dismiss")
  expect min(dismiss.width, dismiss.height) >= thumb
  tab.tap("Dismiss")
  expect not tab.is_visible(failed_save)
}

// Describes each notice that's off the screen, or lies over another or over a number's control.
fn misplaced_notices(tab: BrowserTab, part: Str, width: Int, height: Int) -> List<Text> {
  notices = tab.bounding_boxes(css("#notices > *, .toast"))
  others = notices + tab.bounding_boxes(css("{part} {controls}:not(#notices *, .toast *)"))
  notices
    .filter(box => {
      min(box.x, box.y) < 0.0
        or box.x + box.width > F64(width)
        or box.y + box.height > F64(height)
        or others.count(it => it.overlaps(box)) > 1
    })
    .map(box => "{box.width} by {box.height} at {box.x}, {box.y}")
}

test "on any screen, that notice suits a thumb, and is clear of every control for a number" {
  (width, height) = each((320, 568), (390, 844), (568, 320), (844, 390), (900, 800), (1280, 500))
  (part, label) = each((".limit", "Connection limit"), (".numbers", "Runs today"))
  tab = open_phone(width, height)
  tab.set_storage_full(true)
  if part == ".numbers" { tab.tap("Adjust Checkout") }
  tab.tap("Increase {label}")
  expect awkward_controls(tab, "#notices") == []
  expect misplaced_notices(tab, part, width, height) == []

  // On an upright phone there's space for a toast as well.
  if width > height { return }
  enter(tab, label, "lots")
  wait(1s)
  expect misplaced_notices(tab, part, width, height) == []
}

test "the page fits a phone, even with the longest name and the largest numbers" {
  tab = open_tab("/")
  tab.resize(each(320, 390), 700)
  enter(tab, "Connection limit", "999999")
  tab.click("Adjust Checkout")
  enter(tab, "Name", "W".repeat(40))
  enter(tab, "Would like", "9999")
  expect not tab.overflows_horizontally(css(".editor"))
  tab.click("Done")
  expect not tab.overflows_horizontally(css("html"))
}

test "a button stays under the thumb while the result above it changes" {
  tab = open_tab("/")
  tab.resize(375, each(560, 800))
  enter(tab, "Connection limit", "130")
  tab.click("Adjust Checkout")
  tab.click("Increase Instances")
  wait(1s)
  place = tab.bounding_box("Increase Instances")
  for _ in 0..2 {
    tab.click("Increase Instances")
    expect tab.bounding_box("Increase Instances") == place
  }

  expect tab.count(css(".editor .no-size")) == 1
}
