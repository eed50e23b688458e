// The page's widths, in rem. app.stet hands them to app.css, and the vessels are counted by them.

// The page is at most `width` wide, which includes `padding` on each side.
pub data Frame { width: Int, padding: Int }

pub const one_column = Frame { width: 40, padding: 1 }
pub const two_columns = Frame { width: 78, padding: 2 }
pub const between_columns = 3

// A media query can't take a variable, so the style sheets have to repeat this one.
const two_columns_from = 60

const pixels_per_rem = 16

// Both widths are in pixels. Measuring a column instead would move every page test to Chromium.
pub fn column_width(window_width: Int) -> Int {
  if window_width < two_columns_from * pixels_per_rem { return one_column.inside(window_width) }
  (two_columns.inside(window_width) - between_columns * pixels_per_rem) / 2
}

fn Frame.inside(self, window_width: Int) -> Int {
  min(window_width, @width * pixels_per_rem) - 2 * @padding * pixels_per_rem
}
