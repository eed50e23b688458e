import test_tabs { css, open_tab, wait }
import ./page_helpers { sizes }

with test_tabs

const slider = "Slide the connection limit"

test "a double click on Done leaves the limit alone, and a later click on the slider moves it" {
  tab = open_tab("/")
  tab.resize(each(900, 600), 800)
  tab.click("Adjust Search")
  _ = tab.bounding_box("Done")  // This moves the test to a browser that has a layout.
  tab.double_click("Done")
  expect tab.count(css(".editor")) == 0 and tab.value("Connection limit") == "400"
  expect sizes(tab) == "11 10 11 5 14" and tab.is_disabled("Undo")

  wait(1s)
  tab.click(slider)
  expect tab.value("Connection limit") == "385"
}

test "a double click on Remove removes the service, and does nothing more" {
  tab = open_tab("/")
  tab.resize(900, 800)
  tab.click("Adjust Search")
  _ = tab.bounding_box("Remove")  // This moves the test to a browser that has a layout.
  tab.double_click("Remove")
  expect tab.value("Connection limit") == "400" and sizes(tab) == "12 11 5 14"
  tab.click("Undo")
  expect sizes(tab) == "11 10 11 5 14" and tab.is_disabled("Undo")
}
