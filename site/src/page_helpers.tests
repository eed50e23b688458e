import test_tabs { BrowserTab, css, open_tab }
import ./message { link_fragment }
import ./plan { Plan }

pub fn open_plan(plan: Plan) -> BrowserTab { open_tab("/#{link_fragment(plan)}") }

// Types into a field and presses Enter.
pub fn enter(tab: BrowserTab, label: Str, text: Str) {
  tab.type(label, text)
  tab.press_in(label, "enter")
}

// The large numbers, from the top of the list down.
pub fn sizes(tab: BrowserTab) -> Text { tab.texts(css(".pool .size strong")).join(" ") }

pub fn summary_of(tab: BrowserTab) -> Text {
  tab.click("Copy summary")
  tab.copied() else panic("nothing was copied")
}

// Reads a style such as "height: 45.4%", and rounds it.
pub fn percent_of(tab: BrowserTab, selector: Str) -> Int {
  style = tab.attribute(css(selector), "style") else panic("{selector} has no style")
  number = (style.cut('%').0.cut(':').1 else "").trim().to_float() else panic("can't read {style}")
  number.round().to_int_clamped(-1000, 1000)
}

// What each card says that its service runs today.
pub fn todays(tab: BrowserTab) -> Text {
  tab.texts(css(".pool .today b")).join(" ").replace(" per instance", "")
}
