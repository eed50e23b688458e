// The limit's slider, and the limits that the page names.
import test_tabs { css, open_tab }
import ../helpers { services_of }
import ../page_helpers { enter, open_plan, saved_plan, sizes, slider }
import ../plan { Plan }
import ../touch_helpers { open_phone, swipe }

with test_tabs

test "the limit can be typed, nudged and slid" {
  tab = open_tab("/")
  enter(tab, "Connection limit", "395")
  expect sizes(tab) == "11 10 11 5 14"
  tab.click("Decrease Connection limit")
  expect sizes(tab) == "10 10 11 5 14"
  expect tab.texts(css(".reason"))[1]
    == "Fewer instances go first, so it waits behind Checkout, "
      + "whose next step takes 8 connections, and only 7 are spare."
  tab.type(slider, "639")
  expect sizes(tab) == "20 16 18 5 21"
  tab.click("Increase Connection limit")
  expect sizes(tab) == "20 16 18 5 22"
  expect tab.value("Connection limit") == "640" and tab.value(slider) == "640"
}

test "the slider's track changes color at 112 and at 640, out of 768" {
  tab = open_tab("/")
  expect tab.attribute(slider, "max") == some("768")
  expect tab.attribute(slider, "style") == some("--minimums: 14%; --everything: 83%;")
}

test "with no services, the slider doesn't offer a limit of 0" {
  expect open_plan(Plan { limit: 400, services: [] }).texts(css(".marks small")) == []
}

test "a scroll that starts on the slider leaves the limit alone" {
  tab = open_phone(390, 844)
  tab.finger_down(slider, 320.0, 22.0)
  tab.finger_move(slider, 322.0, -300.0)
  tab.finger_up()
  expect tab.bounding_box("Undo").y < 0.0
  expect tab.value("Connection limit") == "400" and tab.value(slider) == "400"
}

test "a finger that wobbles on the slider, or scrolls slowly, isn't sliding it" {
  tab = open_phone(390, 844)
  for (right, down) in [(3.0, 0.0), (-5.0, 2.0), (4.0, -30.0)] {
    swipe(tab, "body", tab.bounding_box(slider), right, down)
    expect tab.value("Connection limit") == "400"
  }
}

test "a mouse or a key still moves the slider at once, even after a touch" {
  tab = open_phone(390, 844)
  tab.tap(slider)
  tab.press_in(slider, "right")
  expect tab.value("Connection limit") == "401"
  tab.point_at(slider, tab.bounding_box(slider).width - 1.0, 22.0)
  tab.pointer_down()
  tab.pointer_up()
  expect tab.value("Connection limit") == "768"
}

// Each connection per instance takes 19,998 here, so 50 take 999,900, and 51 would take 1,019,898.
test "nobody is promised a limit that's too high to enter" {
  tab = open_plan(Plan { limit: 999_999, services: services_of([(9_999, 1, 9_999)]) })
  expect tab.texts(css(".outlook")) == ["Stays at 50 even at the highest limit, 999,999"]
  expect tab.texts(css(".marks small"))
    == ["Minimums fit at 19,998", "Everyone is full above 999,999"]
  enter(tab, "Connection limit", "999899")
  expect tab.texts(css(".outlook")) == ["Gets 50 at a limit of 999,900"]
}

test "a promised limit can be entered as it's written" {
  tab = open_plan(Plan { limit: 999, services: services_of([(100, 1, 9)]) })
  expect tab.texts(css(".outlook")) == ["Gets 5 at a limit of 1,000"]
  enter(tab, "Connection limit", "1,000")
  expect sizes(tab) == "5"
}

test "the highest limit itself can be promised" {
  tab = open_plan(Plan { limit: 999_998, services: services_of([(9_999, 50, 50), (1, 1, 99)]) })
  expect tab.texts(css(".outlook")) == ["Gets 99 at a limit of 999,999"]
  expect tab.texts(css(".marks small"))[1] == "Everyone is full at 999,999"
}

test "every limit that the page names can be entered as it's written" {
  rows: List<(Int, Int, Int)> = each([], [(1, 1, 1)], [(100, 1, 9)], [(9_999, 1, 9_999), (1, 1, 9)])
  tab = open_plan(Plan { limit: each(1, 999, 500_000), services: services_of(rows) })
  for phrase in tab.texts(css(".marks small, .outlook, .shortfall button")) {
    written = phrase.cut_last(' ').1 else panic("{phrase} names no limit")
    enter(tab, "Connection limit", written)
    expect saved_plan(tab).limit.with_commas() == written
  }
}
