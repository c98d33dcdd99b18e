// What the screen shows, and what each key does.
import time { Date }
import extra/term_ui as ui
import extra/tui
import ./app { App, Notice }
import ./change { SeenName }
import ./collection { Collection }
import ./details
import ./dialogs
import ./forms { Form }
import ./keyboard
import ./labels
import ./layout { Room }
import ./notices
import ./page { Page }
import ./picker
import ./styles

// With fewer rows than this, a specimen's summary would crowd out the list.
const rows_for_summary = 17

// Each has a border and the selected row, below the columns' titles or a field and a separator.
const least_list_rows = 4
const least_search_rows = layout.border + picker.least_rows

// So many more rows of a list are worth more than the reminder of the keys.
const more_list_rows = 2

// This runs again after every key, so it changes the state only inside a handler.
pub fn show(edit app: App, today: Date) {
  ui.intercept_keys(event => {
    if ends_notice(app, event) { app.notice = none }
    if event == keyboard.doubt { app.is_in_doubt = true }
    if event is :key(:char('g'), :ctrl) { app.is_in_doubt = false }
    false
  })

  ui.with_size((columns, rows) => whole_screen(edit app, today, Room { columns, rows }))
}

// A notice lasts until the next key, which then does what it usually does. But a line feed is just
// the end of a scanner's Enter, and the barcode field keeps its notice until the next scan.
fn ends_notice(app: App, event: tui.Event) -> Bool {
  is_line_feed = event is :key(:char('j'), :ctrl)
  not is_line_feed and app.dialog is not some(:find(_))
}

// The rows go first to the list and what's selected in it, then to the messages, then to the
// heading and a few more of the list, and last to the reminder of the keys.
fn whole_screen(edit app: App, today: Date, screen: Room) {
  // An open dialog shows the notice itself, since it could cover these lines.
  notice: Notice? = if app.dialog is none { copy app.notice } else { none }
  warning = app.warning.map(text => Notice.problem(text))

  // A warning's first row says what matters, so it's all that a notice has to leave.
  least_rows = if app.page is none { least_search_rows } else { least_list_rows }
  spare_rows = layout.left_over(screen.rows, least_rows)
  notice_rows = min(
    notices.rows_needed(notice, screen.columns),
    layout.left_over(spare_rows, if warning is none { 0 } else { 1 }),
  )

  warning_rows = min(notices.rows_needed(warning, screen.columns), spare_rows - notice_rows)
  rows_left = layout.left_over(screen.rows, notice_rows + warning_rows + wanted_rows(app, screen))

  // A row is kept for a message, so that the list seldom moves.
  blank_rows = if notice_rows + warning_rows == 0 { min(rows_left, 1) } else { 0 }

  if edit app.page is some(shown) {
    ui.with_size((_, rows) => specimen_page(app.catalog.collection, edit shown, rows))
    page_keys(edit app)
  } else {
    name_search(edit app)
  }

  notices.show(notice, notice_rows + blank_rows)
  notices.show(warning, warning_rows)
  dialogs.show(edit app, today, screen)
  ui.column(height: :at_most(rows_left - blank_rows), () => ui.key_help())
}

// Returns the height that the search or the page gets before the reminder of the keys has any.
fn wanted_rows(app: App, screen: Room) -> Int {
  border = 2
  columns = layout.left_over(screen.columns, border)
  shown =
    app.page else return border + app.search.rows_needed(app.catalog, columns) + more_list_rows
  heading_rows = match shown.name {
    some(name) => details.heading_rows(app.catalog.collection.taxonomy, name, columns)
    none => 1
  }

  heading_rows + least_list_rows + min(layout.left_over(shown.rows.size, 1), more_list_rows)
}

fn name_search(edit app: App) {
  ui.panel("Names", height: :fill, () => {
    was_typed = copy app.search.typed
    if app.search.show(app.catalog) is some(choice) { app.finish_search(choice) }
    if labels.is_blank(was_typed) and app.search.typed != was_typed {
      app.refresh()
      app.search.highlight_best()
    }
  })

  if ui.is_pressed(:char('s'), mods: :ctrl, help: "all specimens") { app.open_all() }

  // Only a handler in an overlay comes before the search's field, which takes Ctrl-B for its
  // cursor.
  ui.overlay(:bottom_right, () => find_key(edit app))
  if ui.is_pressed(:escape, help: "clear") { app.start_search() }
  if ui.is_pressed(:char('q'), mods: :ctrl, help: "quit") { ui.quit() }
}

fn specimen_page(records: Collection, edit shown: Page, rows: Size) {
  heading_height = ui.Length.at_most(layout.left_over(rows, least_list_rows))
  ui.column(height: heading_height, padding: (1, 0), () => match shown.name {
    some(name) => details.name_heading(records.taxonomy, name)
    none => ui.label("All specimens", style: styles.heading)
  })

  ui.panel(shown.rows.size.with_noun("specimen", "specimens"), height: :fill, () => {
    if shown.rows.is_empty() { return ui.label("No specimens.", style: styles.muted) }
    shown.selected = ui.table_list(
      "specimens",
      details.specimen_columns,
      shown.rows.size,
      shown.selected,
      (row, column) => details.specimen_cell(records, shown.rows[row], column),
    )
  })

  if rows >= rows_for_summary and shown.specimen() is some(specimen) {
    ui.panel(records.specimens.at(specimen).barcode, height: :at_most(9), () => {
      details.specimen_summary(records, specimen)
    })
  }

  if ui.is_pressed(:char('j'), help: "next") { shown.move(1) }
  if ui.is_pressed(:char('k'), help: "back") { shown.move(-1) }
}

fn page_keys(edit app: App) {
  if app.page?.specimen() is some(specimen) {
    if ui.is_pressed(:char('h'), help: "history") or ui.is_pressed(:enter) {
      app.dialog = :history(specimen)
    }

    barcode = copy app.catalog.collection.specimens.at(specimen).barcode
    if ui.is_pressed(:char('d'), help: "add determination") {
      app.choose_name(:to_determine(barcode))
    }

    if ui.is_pressed(:char('a'), help: "add duplicate") {
      app.dialog = :form(Form.new_duplicate(barcode))
    }

    if ui.is_pressed(:char('e'), help: "correct") { app.open_entries(barcode) }
  }

  if ui.is_pressed(:char('n'), help: "add specimen") { app.dialog = :form(Form.new_specimen()) }

  if app.page?.name is some(name) {
    if ui.is_pressed(:char('c'), help: "chain") { app.dialog = :chain(name) }
    seen = SeenName.new(app.catalog.collection.taxonomy, name)
    is_synonym = seen.synonym_of is not none
    if ui.is_pressed(:char('s'), help: "sink") { app.choose_name(:to_sink(seen)) }
    if is_synonym and ui.is_pressed(:char('u'), help: "unsink") { app.ask_to_reinstate(seen) }
    if ui.is_pressed(:char('x'), help: "delete name") { app.ask_to_delete(seen) }
  }

  find_key(edit app)
  if ui.is_pressed(:char('/'), help: "names") { app.start_search() }
  if ui.is_pressed(:escape) { app.resume_search() }
  if ui.is_pressed(:char('q'), help: "quit") or ui.is_pressed(:char('q'), mods: :ctrl) { ui.quit() }
}

fn find_key(edit app: App) {
  if ui.is_pressed(:char('b'), mods: :ctrl, help: "barcode") { app.dialog = :find("") }
}
