// For tests that use a finger on a phone, which all run in Chromium.
import test_tabs { BoundingBox, BrowserTab, css, open_blank_tab, wait }
import ./page_helpers { slider }

pub fn open_phone(width: Int, height: Int) -> BrowserTab {
  tab = open_blank_tab()
  tab.add_touch_screen()
  tab.resize(width, height)
  tab.visit("/")
  tab
}

// Takes the knob from about 400 to the sample's 768.
pub fn slide_to_the_end(tab: BrowserTab) {
  track = tab.bounding_box(slider)
  tab.finger_down(slider, track.width * 401.0 / 768.0, track.height / 2.0)
  tab.finger_move(slider, track.width, track.height / 2.0)
  tab.finger_up()
}

// Puts a finger on a control of `part`, off its middle, and moves it that far.
pub fn swipe(tab: BrowserTab, part: Str, control: BoundingBox, right: F64, down: F64) {
  frame = tab.bounding_box(css(part))
  (x, y) = (control.x + control.width * 0.8 - frame.x, control.y + control.height / 2.0 - frame.y)
  tab.finger_down(css(part), x, y)
  tab.finger_move(css(part), x + right, y + down)
  tab.finger_up()
}

// Whether everything from today's total to the end of the first step is on the screen, above the
// limit's control.
pub fn is_rollout_in_sight(tab: BrowserTab) -> Bool {
  wait(1s)
  first = tab.bounding_box(css(".rollout li:first-child"))
  tab.bounding_box(css(".pools-today")).y >= 0.0
    and first.y + first.height <= tab.bounding_box(css(".limit")).y
}
