// Measures text, so that a screen can make room for what has to be read.
import extra/term_ui as ui
import extra/tui { Run }

pub data Room { columns: Size, rows: Size }

// The rows or the columns that a panel's or a dialog's border takes, one at each side.
pub const border = 2

// How tall the search or a page asks to be. At `least_rows`, its list has just the selected row.
// It gets `wanted_rows` before the key help at the foot of the screen has any.
pub data Needs { least_rows: Size, wanted_rows: Int }

// So many rows of a list, besides the selected one, are worth more than the key help.
pub const more_list_rows = 2

// Returns how many columns or rows are left, which is none if there weren't enough.
pub fn left_over(total: Size, taken: Int) -> Size { max(total - taken, 0) }

// Draws text that wraps. If it's empty, it takes no row.
pub fn paragraph(text: Str) {
  if not text.is_empty() { ui.text(text) }
}

// Returns how many rows `paragraph` takes.
pub fn paragraph_rows(text: Str, columns: Size) -> Size {
  if text.is_empty() { 0 } else { tui.wrap([Run { text }], columns).size }
}
