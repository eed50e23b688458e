// A double click or tap does no more than a single one.
import test_tabs { BoundingBox, BrowserTab, css, open_tab, wait }
import ./page_helpers { as_saved, enter, link_at_640, move_to_chromium, sizes, slider }
import ./plan { Plan, sample }
import ./touch_helpers { is_rollout_in_sight, open_phone }

with test_tabs

fn click_at(tab: BrowserTab, target: Str, x: F64, y: F64) {
  tab.point_at(target, x, y)
  tab.pointer_down()
  tab.pointer_up()
}

test "a double click on Done leaves the limit alone, and a later click on the slider moves it" {
  tab = open_tab("/")
  tab.resize(each(900, 600), 800)
  tab.click("Adjust Search")
  move_to_chromium(tab)
  tab.double_click("Done")
  expect tab.count(css(".editor")) == 0 and tab.value("Connection limit") == "400"
  expect sizes(tab) == "11 10 11 5 14" and tab.is_disabled("Undo")

  wait(1s)
  click_at(tab, slider, tab.bounding_box(slider).width - 1.0, 22.0)
  expect tab.value("Connection limit") == "768"
}

test "a double click on Remove removes the service, and does nothing more" {
  tab = open_tab("/")
  tab.resize(900, 800)
  tab.click("Adjust Search")
  move_to_chromium(tab)
  tab.double_click("Remove")
  expect tab.value("Connection limit") == "400" and sizes(tab) == "12 11 5 14"
  tab.click("Undo")
  expect sizes(tab) == "11 10 11 5 14" and tab.is_disabled("Undo")
}

type Cover = sheet | question | link | link_over_sheet | toast | notice

// Each thing that lies over the page, with each way of pressing it away.
table Exit   | cover: Cover     | target: Str {
  done       | :sheet           | "Done"
  remove     | :sheet           | "Remove"
  outside    | :sheet           | "Increase Connection limit"
  cancel     | :question        | "Cancel"
  remove_all | :question        | "Remove all"
  keep_mine  | :link            | "Keep mine"
  open_it    | :link            | "Open it"
  keep_sheet | :link_over_sheet | "Keep mine"
  dismiss    | :toast           | "Dismiss"
  unsaved    | :notice          | "Dismiss"
}

// A browser doesn't count two clicks as a double one if the mouse drifts between them.
type Press = click | double_click | drifting_clicks | double_tap

// The clicks are fired, so that the page stays at the top.
fn bring_up(tab: BrowserTab, cover: Cover) {
  if cover is :sheet | :link_over_sheet { tab.fire_event("Adjust Search", "click") }
  if cover is :link | :link_over_sheet { tab.visit(link_at_640()) }

  if cover == :question { tab.fire_event("Clear all", "click") }
  if cover == :toast { enter(tab, "Connection limit", "lots") }
  if cover == :notice {
    tab.set_storage_full(true)
    tab.fire_event("Increase Connection limit", "click")
    tab.set_storage_full(false)
  }

  wait(600ms)
}

// Names a place in the window by way of the topmost layer, since no other can be pressed.
fn spot(tab: BrowserTab, x: F64, y: F64) -> (Text, F64, F64) {
  layer = [".confirm", ".editor"].first_where(it => tab.count(css(it)) > 0) else "body"
  frame = tab.bounding_box(css(layer))
  (css(layer), x - frame.x, y - frame.y)
}

fn leave_by(tab: BrowserTab, exit: Exit, press: Press) {
  place = tab.bounding_box(exit.target)
  drifts: List<F64> = if press is :drifting_clicks | :double_tap { [0.0, 6.0] } else { [0.0] }
  for drift in drifts {
    (layer, x, y) = spot(tab, place.x + place.width - 16.0 + drift, place.y + place.height / 2.0)
    match press {
      :click | :drifting_clicks => click_at(tab, layer, x, y)
      :double_click => {
        tab.point_at(layer, x, y)
        tab.double_click(layer)
      }
      :double_tap => {
        tab.finger_down(layer, x, y)
        tab.finger_up()
      }
    }

    wait(200ms)
  }
}

fn ending_of(tab: BrowserTab, exit: Exit, press: Press) -> (Text?, Int, Text) {
  tab.store(:local, "plan", as_saved(Plan { ..sample(), limit: 410 }))
  tab.reload()
  bring_up(tab, exit.cover)
  leave_by(tab, exit, press)
  (tab.stored(:local, "plan"), tab.count(css(".limit input:focus")), tab.screen())
}

// Between them, these sizes put the slider, the limit's field, and buttons under the exits.
test "a double press that closes something does just what a single one does" {
  set_time_limit(120s)
  (width, height) = each((900, 800), (844, 390), (1280, 800))
  exit = each(Exit.all)
  tab = open_tab("/")
  tab.resize(width, height)
  single = ending_of(tab, exit, :click)
  expect ending_of(tab, exit, :double_click) == single
  expect ending_of(tab, exit, :drifting_clicks) == single
  expect ending_of(tab, exit, :double_tap) == single
}

test "a second tap on Done lands on the slider, and leaves the limit alone" {
  tab = open_phone(390, 844)
  tab.tap("Adjust Mailer")
  wait(1s)
  done = tab.bounding_box("Done")
  tab.tap("Done")
  track = tab.bounding_box(slider)
  (x, y) = (done.x + done.width / 2.0, done.y + done.height / 2.0)
  tab.finger_down(slider, x - track.x, y - track.y)
  tab.finger_up()
  expect tab.value("Connection limit") == "400"
}

// Taps twice at one place on the screen, whatever has come to be there by the second time.
fn double_tap(tab: BrowserTab, place: BoundingBox) {
  for _ in 0..2 {
    frame = tab.bounding_box(css("body"))
    (x, y) = (place.x + place.width / 2.0, place.y + place.height / 2.0)
    tab.finger_down(css("body"), x - frame.x, y - frame.y)
    tab.finger_up()
    wait(200ms)
  }

  wait(1s)
}

test "a double tap on Mark done marks one step, and presses nothing else" {
  (width, height) = each((320, 568), (390, 844))
  tab = open_phone(width, height)
  for left in reverse 0..4 {
    tab.hover("Mark done")  // This scrolls to it.
    double_tap(tab, tab.bounding_box("Mark done"))
    expect tab.count(css(".step")) == left and tab.count(css(".toast, dialog")) == 0
  }
}

// For half a second, Stet drops a tap on a control that has taken the place of the one just tapped.
test "a double tap on the rollout's button marks nothing, though Mark done comes up under it" {
  (width, height) = each((320, 568), (390, 844))
  tab = open_phone(width, height)
  tab.tap("Rollout: 4 steps")
  wait(1s)
  landing = tab.bounding_box("Mark done")
  tab.scroll_by(css("body"), 0.0, tab.bounding_box("Rollout: 4 steps").y - landing.y)
  wait(1s)
  expect (tab.bounding_box("Rollout: 4 steps").y - landing.y).abs() < 2.0

  double_tap(tab, landing)
  expect is_rollout_in_sight(tab) and tab.count(css(".step")) == 4 and tab.is_disabled("Undo")
  tab.tap("Mark done")
  expect tab.count(css(".step")) == 3
}
