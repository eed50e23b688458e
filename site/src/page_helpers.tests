import codec
import json
import test_tabs { BrowserTab, css, open_tab }
import ./message { link_fragment }
import ./plan { Plan, WrittenPlan, sample }

pub const slider = "Slide the connection limit"

// Everything that can be typed in. All but the limit are in the sheet.
pub table Field | label: Str {
  limit         | "Connection limit"
  title         | "Name"
  instances     | "Instances"
  minimum       | "Needs at least"
  wanted        | "Would like"
  today         | "Runs today"
}

pub fn address_of(plan: Plan) -> Text { "/#{link_fragment(plan)}" }

// At this limit, every service in the sample has all that it would like.
pub fn link_at_640() -> Text { address_of(Plan { ..sample(), limit: 640 }) }

// A link that holds `text`, which needn't be a plan.
pub fn link_holding(text: Str) -> Text { "/#plan={codec.base64_url(text)}" }

pub fn open_plan(plan: Plan) -> BrowserTab { open_tab(address_of(plan)) }

pub fn as_saved(plan: Plan) -> Text { json.encode(plan.written()) }

// The simulated browser has no layout, and its events aren't quite a real one's. Stet runs a test
// in Chromium instead if it measures anything.
pub fn move_to_chromium(tab: BrowserTab) { _ = tab.bounding_box(css("body")) }

// Types into a field and presses Enter.
pub fn enter(tab: BrowserTab, label: Str, text: Str) {
  tab.type(label, text)
  tab.press_in(label, "enter")
}

// The large numbers, from the top of the list down.
pub fn sizes(tab: BrowserTab) -> Text { tab.texts(css(".pool .size strong")).join(" ") }

pub fn summary_of(tab: BrowserTab) -> Text {
  tab.click("Copy summary")
  tab.copied() else panic("nothing was copied")
}

// Reads a style such as "height: 45.4%", and rounds it.
pub fn percent_of(tab: BrowserTab, selector: Str) -> Int {
  style = tab.attribute(css(selector), "style") else panic("{selector} has no style")
  number = (style.cut('%').0.cut(':').1 else "").trim().to_float() else panic("can't read {style}")
  number.round().to_int_clamped(-1000, 1000)
}

// What each card says that its service runs today.
pub fn todays(tab: BrowserTab) -> Text {
  tab.texts(css(".pool .today b")).join(" ").replace(" per instance", "")
}

pub fn saved_plan(tab: BrowserTab) -> Plan {
  text = tab.stored(:local, "plan") else return sample()
  WrittenPlan { limit, services } = json.decode<WrittenPlan>(text)
  Plan { limit, services }
}
