// What the screen shows, and what each key does.
import time { Date }
import extra/term_ui as ui
import extra/tui
import ./app { App, Notice }
import ./change { SeenName }
import ./collection { Collection }
import ./details
import ./dialogs
import ./forms { Form }
import ./keyboard
import ./labels
import ./layout { Room }
import ./page { Page }
import ./styles

// With fewer rows than this, a specimen's summary would crowd out the list.
const rows_for_summary = 17

// This runs again after every key, so it changes the state only inside a handler.
pub fn show(edit app: App, today: Date) {
  ui.intercept_keys(event => {
    if ends_notice(app, event) { app.notice = none }
    if event == keyboard.doubt { app.is_in_doubt = true }
    if event is :key(:char('g'), :ctrl) { app.is_in_doubt = false }
    false
  })

  ui.with_size((columns, rows) => whole_screen(edit app, today, Room { columns, rows }))
}

// A notice lasts until the next key, which then does what it usually does. But a line feed is just
// the end of a scanner's Enter, and the barcode field keeps its notice until the next scan.
fn ends_notice(app: App, event: tui.Event) -> Bool {
  is_line_feed = event is :key(:char('j'), :ctrl)
  not is_line_feed and app.dialog is not some(:find(_))
}

fn whole_screen(edit app: App, today: Date, screen: Room) {
  if edit app.page is some(shown) {
    ui.with_size((_, rows) => specimen_page(app.catalog.collection, edit shown, rows))
    page_keys(edit app)
  } else {
    name_search(edit app)
  }

  // An open dialog shows the notice itself, since it could cover this line.
  notice = if app.dialog is none { app.notice } else { none }
  dialogs.notice_line(notice else app.warning.map(warning => Notice.problem(warning)))
  dialogs.show(edit app, today, screen)
  ui.key_help()
}

fn name_search(edit app: App) {
  ui.panel("Names", height: :fill, () => {
    was_typed = copy app.search.typed
    if app.search.show(app.catalog) is some(choice) { app.finish_search(choice) }
    if labels.is_blank(was_typed) and app.search.typed != was_typed {
      app.refresh()
      app.search.highlight_best()
    }
  })

  if ui.is_pressed(:char('s'), mods: :ctrl, help: "all specimens") { app.open_all() }

  // Only a handler in an overlay comes before the search's field, which takes Ctrl-B for its
  // cursor.
  ui.overlay(:bottom_right, () => find_key(edit app))
  if ui.is_pressed(:escape, help: "clear") { app.start_search() }
  if ui.is_pressed(:char('q'), mods: :ctrl, help: "quit") { ui.quit() }
}

fn specimen_page(records: Collection, edit shown: Page, rows: Size) {
  ui.column(padding: (1, 0), () => match shown.name {
    some(name) => details.name_heading(records.taxonomy, name)
    none => ui.label("All specimens", style: styles.heading)
  })

  ui.panel(shown.rows.size.with_noun("specimen", "specimens"), height: :fill, () => {
    if shown.rows.is_empty() { return ui.label("No specimens.", style: styles.muted) }
    shown.selected = ui.table_list(
      "specimens",
      details.specimen_columns,
      shown.rows.size,
      shown.selected,
      (row, column) => details.specimen_cell(records, shown.rows[row], column),
    )
  })

  if rows >= rows_for_summary and shown.specimen() is some(specimen) {
    ui.panel(records.specimens.at(specimen).barcode, height: :at_most(9), () => {
      details.specimen_summary(records, specimen)
    })
  }

  if ui.is_pressed(:char('j'), help: "next") { shown.move(1) }
  if ui.is_pressed(:char('k'), help: "back") { shown.move(-1) }
}

fn page_keys(edit app: App) {
  if app.page?.specimen() is some(specimen) {
    if ui.is_pressed(:char('h'), help: "history") or ui.is_pressed(:enter) {
      app.dialog = :history(specimen)
    }

    barcode = copy app.catalog.collection.specimens.at(specimen).barcode
    if ui.is_pressed(:char('d'), help: "add determination") {
      app.choose_name(:to_determine(barcode))
    }

    if ui.is_pressed(:char('a'), help: "add duplicate") {
      app.dialog = :form(Form.new_duplicate(barcode))
    }

    if ui.is_pressed(:char('e'), help: "correct") { app.open_entries(barcode) }
  }

  if ui.is_pressed(:char('n'), help: "add specimen") { app.dialog = :form(Form.new_specimen()) }

  if app.page?.name is some(name) {
    if ui.is_pressed(:char('c'), help: "chain") { app.dialog = :chain(name) }
    seen = SeenName.new(app.catalog.collection.taxonomy, name)
    is_synonym = seen.synonym_of is not none
    if ui.is_pressed(:char('s'), help: "sink") { app.choose_name(:to_sink(seen)) }
    if is_synonym and ui.is_pressed(:char('u'), help: "unsink") { app.ask_to_reinstate(seen) }
    if ui.is_pressed(:char('x'), help: "delete name") { app.ask_to_delete(seen) }
  }

  find_key(edit app)
  if ui.is_pressed(:char('/'), help: "names") { app.start_search() }
  if ui.is_pressed(:escape) { app.resume_search() }
  if ui.is_pressed(:char('q'), help: "quit") or ui.is_pressed(:char('q'), mods: :ctrl) { ui.quit() }
}

fn find_key(edit app: App) {
  if ui.is_pressed(:char('b'), mods: :ctrl, help: "barcode") { app.dialog = :find("") }
}
