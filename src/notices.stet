// The messages that say what came of a key: how they're drawn, and how much room they need.
import extra/term_ui as ui
import ./layout
import ./styles

// What came of the last key.
pub type Notice = done(Text) | problem(Text)

pub fn Notice.message(self) -> Str {
  match self {
    :done(message) | :problem(message) => message
  }
}

// A message may list a whole loop, so it's cut at this many rows, or at as many cells as they'd
// have on a screen of 80 columns, if that's more.
const most_rows = 3
const most_cells = most_rows * 80

pub fn rows_needed(notice: Notice?, columns: Size) -> Size {
  whole = layout.paragraph_rows(notice?.message() else "", columns)
  min(whole, max(most_rows, most_cells / max(columns, 1)))
}

pub fn show(notice: Notice?, rows: Size) {
  ui.column(height: :fixed(rows), () => match notice {
    some(:done(message)) => ui.text(message, style: styles.success)
    some(:problem(message)) => ui.text(message, style: styles.problem)
    none => {}
  })
}
