// Draws the messages that say what came of a key, and says how much room they need.
import extra/term_ui as ui
import ./app { Notice }
import ./layout
import ./styles

// A message may list a whole loop, so it's cut at 3 rows of 80, or as many cells in a narrow
// window.
pub fn rows_needed(notice: Notice?, columns: Size) -> Size {
  min(layout.paragraph_rows(notice?.message() else "", columns), max(3, 3 * 80 / max(columns, 1)))
}

pub fn show(notice: Notice?, rows: Size) {
  ui.column(height: :fixed(rows), () => match notice {
    some(:done(message)) => ui.text(message, style: styles.success)
    some(:problem(message)) => ui.text(message, style: styles.problem)
    none => {}
  })
}
