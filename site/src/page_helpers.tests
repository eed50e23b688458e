import test_tabs { BrowserTab, css }

// Types into a field and presses Enter.
pub fn enter(tab: BrowserTab, label: Str, text: Str) {
  tab.type(label, text)
  tab.press_in(label, "enter")
}

// The large numbers, from the top of the list down.
pub fn sizes(tab: BrowserTab) -> Text { tab.texts(css(".pool .size strong")).join(" ") }
