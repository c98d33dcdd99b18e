// The whole screen: the search or a page of specimens, the footer below it, and any dialog on top.
import time { Date }
import extra/term_ui as ui
import extra/tui
import ./app { App }
import ./dialogs
import ./keyboard
import ./layout { Needs, Room }
import ./notices { Notice }
import ./page_screen
import ./search_screen

// This runs again after every key, so it changes the state only inside a handler.
pub fn show(edit app: App, today: Date) {
  ui.intercept_keys(event => {
    if ends_notice(event) { app.notice = none }
    app.is_in_doubt = keyboard.is_in_doubt_after(event, app.is_in_doubt)
    false
  })

  ui.with_size((columns, rows) => whole_screen(edit app, today, Room { columns, rows }))
}

// A notice lasts until the next key, which then does what it usually does. But a line feed is just
// the end of a scanner's Enter.
fn ends_notice(event: tui.Event) -> Bool { event is not :key(:char('j'), :ctrl) }

fn whole_screen(edit app: App, today: Date, screen: Room) {
  // An open dialog shows the notice itself, since it could cover these lines.
  notice: Notice? = if app.dialog is none { copy app.notice } else { none }
  warning = app.warning.map(text => Notice.problem(text))
  needs = match app.page {
    some(shown) => page_screen.needs(app.catalog.collection, shown, screen.columns)
    none => search_screen.needs(app.catalog, app.search, screen.columns)
  }

  footer = Footer.new(screen, needs, notice, warning)
  if app.page is none { search_screen.show(edit app) } else { page_screen.show(edit app) }
  notices.show(notice, footer.notice_rows)
  notices.show(warning, footer.warning_rows)
  dialogs.show(edit app, today, screen)
  ui.column(height: :at_most(footer.key_help_rows), () => ui.key_help())
}

// The heights of what's drawn below the search or the page, which fills the rest of the screen.
data Footer { notice_rows: Size, warning_rows: Size, key_help_rows: Size }

// The rows go first to the list and what's selected in it, then to the messages, then to the
// heading and a few more of the list, and last to the key help.
fn Footer.new(screen: Room, above: Needs, notice: Notice?, warning: Notice?) -> Footer {
  // A warning's first row says what matters, so it's all that a notice has to leave.
  spare_rows = layout.left_over(screen.rows, above.least_rows)
  notice_rows = min(
    notices.rows_needed(notice, screen.columns),
    layout.left_over(spare_rows, if warning is none { 0 } else { 1 }),
  )

  warning_rows = min(notices.rows_needed(warning, screen.columns), spare_rows - notice_rows)
  rows_left = layout.left_over(screen.rows, notice_rows + warning_rows + above.wanted_rows)

  // A row is kept for a message, so that the list seldom moves.
  blank_rows = if notice_rows + warning_rows == 0 { min(rows_left, 1) } else { 0 }
  Footer {
    notice_rows: notice_rows + blank_rows,
    warning_rows,
    key_help_rows: rows_left - blank_rows,
  }
}
