import test_tabs { css, open_tab }

with test_tabs

test "the picture is as wide as column_width says, near each width where that bends" {
  tab = open_tab("/")
  for window_width in [320, 638, 642, 958, 960, 1_246, 1_250] {
    tab.resize(window_width, 700)
    expect tab.bounding_box(css(".vessels")).width == F64(column_width(window_width))
  }
}
