// Measures the controls as Chromium lays them out on a phone.
import test_tabs { BoundingBox, BrowserTab, css, open_blank_tab, wait }
import ./page_helpers { enter, link_at_640, sizes, slider, summary_of }

with test_tabs

// This many pixels each way is WCAG's stricter size for a target.
const thumb = 44.0

// This goes by tag and role, so it covers a control that's added later.
const controls = ":is(button, input, select, textarea, summary, a[href], [role=button])"

fn open_phone(width: Int, height: Int) -> BrowserTab {
  tab = open_blank_tab()
  tab.add_touch_screen()
  tab.resize(width, height)
  tab.visit("/")
  tab
}

// Describes each control in `part` that's too small, or lies over another.
fn awkward_controls(tab: BrowserTab, part: Str) -> List<Text> {
  wait(1s)
  boxes = tab.bounding_boxes(css(":is({part}) {controls}"))
  boxes
    .filter(
      box => min(box.width, box.height).round() < thumb or boxes.count(it => it.overlaps(box)) > 1
    )
    .map(box => "{box.width} by {box.height} at {box.x}, {box.y}")
}

test "every control is large enough for a thumb" {
  (width, height) = each((320, 568), (390, 844), (844, 390))
  tab = open_phone(width, height)
  expect awkward_controls(tab, ".limit") == []
  expect awkward_controls(tab, "header, .details, .vessels") == []

  enter(tab, "Connection limit", "100")
  expect awkward_controls(tab, ".shortfall") == []

  tab.click("Adjust Checkout")
  expect awkward_controls(tab, ".editor") == []
  tab.click("Done")

  tab.visit(link_at_640())
  expect awkward_controls(tab, "dialog") == []
  tab.click("Keep mine")

  tab.click("Clear all")
  expect awkward_controls(tab, "dialog") == []
  tab.click("Remove all")
  expect awkward_controls(tab, ".details") == []

  enter(tab, "Connection limit", "lots")
  tab.visit("/#plan=cut")
  expect awkward_controls(tab, ".toast") == []
}

// Whether every control in `part` is on the screen, in the lower half that a thumb can reach.
fn is_within_reach(tab: BrowserTab, part: Str, width: Int, height: Int) -> Bool {
  wait(1s)
  tab.bounding_boxes(css("{part} {controls}")).all(box => {
    box.x >= 0.0
      and box.x + box.width <= F64(width)
      and box.y >= F64(height) / 2.0
      and box.y + box.height <= F64(height)
  })
}

// Takes the knob from about 400 to the sample's 768.
fn slide_to_the_end(tab: BrowserTab) {
  track = tab.bounding_box(slider)
  tab.finger_down(slider, track.width * 401.0 / 768.0, track.height / 2.0)
  tab.finger_move(slider, track.width, track.height / 2.0)
  tab.finger_up()
}

test "every number can be adjusted by touch, in the lower half of an upright phone" {
  (width, height) = each((320, 568), (390, 844))
  tab = open_phone(width, height)
  expect is_within_reach(tab, ".limit", width, height)
  tab.tap("Increase Connection limit")
  expect tab.value("Connection limit") == "401"

  slide_to_the_end(tab)
  expect sizes(tab) == "20 16 18 5 22"

  tab.tap("Adjust Mailer")
  expect is_within_reach(tab, ".editor .controls", width, height)
  for label in ["Instances", "Needs at least", "Would like", "Runs today"] {
    tab.tap("Increase {label}")
  }

  tab.tap("Done")
  expect tab.texts(css(".asked"))[3] == "5 instances · needs 2 · would like 6"
  expect tab.texts(css(".pool .today"))[3] == "Runs today: 6 per instance"

  // The page has scrolled down to Mailer by now.
  expect is_within_reach(tab, ".limit", width, height)
}

test "a scroll that starts on the slider leaves the limit alone" {
  tab = open_phone(390, 844)
  tab.finger_down(slider, 320.0, 22.0)
  tab.finger_move(slider, 322.0, -300.0)
  tab.finger_up()
  expect tab.bounding_box("Undo").y < 0.0
  expect tab.value("Connection limit") == "400" and tab.value(slider) == "400"
}

test "a second tap on Done lands on the slider, and leaves the limit alone" {
  tab = open_phone(390, 844)
  tab.tap("Adjust Mailer")
  wait(1s)
  done = tab.bounding_box("Done")
  tab.tap("Done")
  track = tab.bounding_box(slider)
  (x, y) = (done.x + done.width / 2.0, done.y + done.height / 2.0)
  tab.finger_down(slider, x - track.x, y - track.y)
  tab.finger_up()
  expect tab.value("Connection limit") == "400"
}

// Taps twice at one place on the screen, whatever has come to be there by the second time.
fn double_tap(tab: BrowserTab, place: BoundingBox) {
  for _ in 0..2 {
    frame = tab.bounding_box(css("body"))
    (x, y) = (place.x + place.width / 2.0, place.y + place.height / 2.0)
    tab.finger_down(css("body"), x - frame.x, y - frame.y)
    tab.finger_up()
    wait(200ms)
  }

  wait(1s)
}

test "a double tap on Mark done marks one step, and presses nothing else" {
  (width, height) = each((320, 568), (390, 844))
  tab = open_phone(width, height)
  for left in reverse 0..4 {
    tab.hover("Mark done")  // This scrolls to it.
    double_tap(tab, tab.bounding_box("Mark done"))
    expect tab.count(css(".step")) == left and tab.count(css(".toast, dialog")) == 0
  }
}

// Whether everything from today's total to the end of the first step is on the screen, above the
// limit's control.
fn is_rollout_in_sight(tab: BrowserTab) -> Bool {
  wait(1s)
  first = tab.bounding_box(css(".rollout li:first-child"))
  tab.bounding_box(css(".pools-today")).y >= 0.0
    and first.y + first.height <= tab.bounding_box(css(".limit")).y
}

test "a tap on the button above the cards brings the rollout into sight, and changes nothing" {
  (width, height) = each((320, 568), (390, 844))
  tab = open_phone(width, height)
  address = tab.address()
  expect tab.bounding_box("Rollout: 4 steps").y < tab.bounding_boxes(css(".pool"))[0].y
  for _ in 0..2 {
    expect not is_rollout_in_sight(tab)
    tab.tap("Rollout: 4 steps")
    expect is_rollout_in_sight(tab)
    tab.scroll_by(css("body"), 0.0, -9000.0)
  }

  expect tab.is_disabled("Undo") and tab.stored(:local, "plan") is none and tab.address() == address
}

// For half a second, Stet drops a tap on a control that has taken the place of the one just tapped.
test "a double tap on it marks nothing, though Mark done comes up under the thumb" {
  (width, height) = each((320, 568), (390, 844))
  tab = open_phone(width, height)
  tab.tap("Rollout: 4 steps")
  wait(1s)
  landing = tab.bounding_box("Mark done")
  tab.scroll_by(css("body"), 0.0, tab.bounding_box("Rollout: 4 steps").y - landing.y)
  wait(1s)
  expect (tab.bounding_box("Rollout: 4 steps").y - landing.y).abs() < 2.0

  double_tap(tab, landing)
  expect is_rollout_in_sight(tab) and tab.count(css(".step")) == 4 and tab.is_disabled("Undo")
  tab.tap("Mark done")
  expect tab.count(css(".step")) == 3
}

// At 655 the cards are shorter, so the rollout moves up as the limit is entered.
test "it does so too if the tap enters a typed limit" {
  tab = open_phone(320, 568)
  tab.type("Connection limit", "655")
  tab.tap("Rollout: 4 steps")
  expect is_rollout_in_sight(tab) and sizes(tab) == "20 16 18 5 22"
}

// Puts a finger on a control of `part`, off its middle, and moves it that far.
fn swipe(tab: BrowserTab, part: Str, control: BoundingBox, right: F64, down: F64) {
  frame = tab.bounding_box(css(part))
  (x, y) = (control.x + control.width * 0.8 - frame.x, control.y + control.height / 2.0 - frame.y)
  tab.finger_down(css(part), x, y)
  tab.finger_move(css(part), x + right, y + down)
  tab.finger_up()
}

test "a scroll changes nothing, whichever control it starts on" {
  set_time_limit(120s)
  tab = open_phone(390, 844)
  part = each("body", ".editor")
  if part == ".editor" { tab.tap("Adjust Checkout") }
  wait(1s)

  // A handle is there to be dragged up and down.
  for box in tab.bounding_boxes(css("{part} {controls}:not(.sortable-handle)")) {
    if box.y + box.height > 844.0 { continue }
    down = if box.y < 100.0 { 100.0 } else { -100.0 }
    for right in [-70.0, 0.0, 20.0] {
      swipe(tab, part, box, right, down)
      expect tab.stored(:local, "plan") is none
      tab.scroll_by(css(part), 0.0, -1000.0)
    }
  }
}

test "a finger that wobbles on the slider, or scrolls slowly, isn't sliding it" {
  tab = open_phone(390, 844)
  for (right, down) in [(3.0, 0.0), (-5.0, 2.0), (4.0, -30.0)] {
    swipe(tab, "body", tab.bounding_box(slider), right, down)
    expect tab.value("Connection limit") == "400"
  }
}

test "a mouse or a key still moves the slider at once, even after a touch" {
  tab = open_phone(390, 844)
  tab.tap(slider)
  tab.press_in(slider, "right")
  expect tab.value("Connection limit") == "401"
  tab.point_at(slider, tab.bounding_box(slider).width - 1.0, 22.0)
  tab.pointer_down()
  tab.pointer_up()
  expect tab.value("Connection limit") == "768"
}

test "a typed limit counts once she scrolls to the pool sizes" {
  tab = open_phone(390, 844)
  tab.type("Connection limit", "112")
  swipe(tab, "body", tab.bounding_box(css(".budget")), 0.0, -200.0)
  expect tab.value("Connection limit") == "112" and sizes(tab) == "4 2 2 1 14"
}

test "the limit from before a slide can be typed back, though a number was left unentered" {
  tab = open_phone(390, 844)
  tab.type("Connection limit", each("500", ""))
  slide_to_the_end(tab)
  expect tab.value("Connection limit") == "768"

  tab.type("Connection limit", "400")
  tab.press(each("enter", "tab"))
  expect sizes(tab) == "11 10 11 5 14" and not tab.is_visible("Not entered")
  expect summary_of(tab).starts_with("Of the database's 400 connections")
  tab.reload()
  expect tab.value("Connection limit") == "400" and sizes(tab) == "11 10 11 5 14"
}

const failed_save = "Your changes couldn't be saved on this device."

test "the limit can still be adjusted while the notice of a failed save shows" {
  (width, height) = each((390, 844), (320, 568))
  tab = open_phone(width, height)
  tab.set_storage_full(true)
  tab.tap("Increase Connection limit")
  expect tab.value("Connection limit") == "401" and tab.is_visible(failed_save)

  for (button, limit) in [("Increase", "402"), ("Decrease", "401")] {
    tab.tap("{button} Connection limit")
    expect tab.value("Connection limit") == limit
  }

  slide_to_the_end(tab)
  expect tab.value("Connection limit") == "768" and tab.is_visible(failed_save)
  dismiss = tab.bounding_box("Dismiss")
  expect min(dismiss.width, dismiss.height) >= thumb
  tab.tap("Dismiss")
  expect not tab.is_visible(failed_save)
}

// Describes each notice that's off the screen, or lies over another or over a number's control.
fn misplaced_notices(tab: BrowserTab, part: Str, width: Int, height: Int) -> List<Text> {
  notices = tab.bounding_boxes(css("#notices > *, .toast"))
  others = notices + tab.bounding_boxes(css("{part} {controls}:not(#notices *, .toast *)"))
  notices
    .filter(box => {
      min(box.x, box.y) < 0.0
        or box.x + box.width > F64(width)
        or box.y + box.height > F64(height)
        or others.count(it => it.overlaps(box)) > 1
    })
    .map(box => "{box.width} by {box.height} at {box.x}, {box.y}")
}

test "on any screen, that notice suits a thumb, and is clear of every control for a number" {
  (width, height) = each((320, 568), (390, 844), (568, 320), (844, 390), (900, 800), (1280, 500))
  (part, label) = each((".limit", "Connection limit"), (".numbers", "Runs today"))
  tab = open_phone(width, height)
  tab.set_storage_full(true)
  if part == ".numbers" { tab.tap("Adjust Checkout") }
  tab.tap("Increase {label}")
  expect awkward_controls(tab, "#notices") == []
  expect misplaced_notices(tab, part, width, height) == []

  // On an upright phone there's room for a toast as well.
  if width > height { return }
  enter(tab, label, "lots")
  wait(1s)
  expect misplaced_notices(tab, part, width, height) == []
}
