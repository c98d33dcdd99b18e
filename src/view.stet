// What the screen shows, and what each key does.
import extra/term_ui as ui
import ./app { App, Dialog, Notice }
import ./collection { Collection }
import ./details
import ./page { Page }
import ./styles

const dialog_width: ui.Length = :percent(90)

// This runs again after every key, so it changes the state only inside a handler.
pub fn show(edit app: App) {
  // A notice lasts until the next key, which then does what it usually does.
  ui.intercept_keys(_ => {
    app.notice = none
    false
  })

  if edit app.page is some(shown) {
    specimen_page(app.catalog.collection, edit shown)
    page_keys(edit app)
  } else {
    name_search(edit app)
  }

  if app.dialog is some(open) { dialog(edit app, open) }
  notice_line(app.notice)
  ui.key_help()
}

fn notice_line(notice: Notice?) {
  match notice {
    some(:done(message)) => ui.text(message, style: styles.success)
    some(:problem(message)) => ui.text(message, style: styles.problem)
    none => ui.label("")
  }
}

fn name_search(edit app: App) {
  ui.panel("Names", height: :fill, () => {
    if app.search.show(app.catalog) is some(choice) and app.settle(choice) is some(name) {
      app.open(name)
    }
  })

  if ui.is_pressed(:char('s'), mods: :ctrl, help: "all specimens") { app.open(none) }
  if ui.is_pressed(:escape, help: "clear") { app.start_search() }
  if ui.is_pressed(:char('q'), mods: :ctrl, help: "quit") { ui.quit() }
}

fn specimen_page(records: Collection, edit shown: Page) {
  ui.column(padding: (1, 0), () => match shown.name {
    some(name) => details.name_heading(records.taxonomy, name)
    none => ui.label("All specimens", style: styles.heading)
  })

  ui.panel(shown.rows.size.with_noun("specimen", "specimens"), height: :fill, () => {
    if shown.rows.is_empty() { return ui.label("No specimens.", style: styles.muted) }
    shown.selected = ui.table_list(
      "specimens",
      details.specimen_columns,
      shown.rows.size,
      shown.selected,
      (row, column) => details.specimen_cell(records, shown.rows[row], column),
    )
  })

  if shown.specimen() is some(specimen) {
    ui.panel(records.specimens.at(specimen).barcode, height: :at_most(9), () => {
      details.specimen_summary(records, specimen)
    })
  }

  if ui.is_pressed(:char('j'), help: "next") { shown.move(1) }
  if ui.is_pressed(:char('k'), help: "previous") { shown.move(-1) }
}

fn page_keys(edit app: App) {
  if app.page?.specimen() is some(specimen) {
    if ui.is_pressed(:char('h'), help: "history") or ui.is_pressed(:enter) {
      app.dialog = :history(specimen)
    }
  }

  if app.page?.name is some(name) {
    if ui.is_pressed(:char('c'), help: "chain") { app.dialog = :chain(name) }
  }

  if ui.is_pressed(:char('/'), help: "names") { app.start_search() }
  if ui.is_pressed(:escape) { app.page = none }
  if ui.is_pressed(:char('q'), help: "quit") or ui.is_pressed(:char('q'), mods: :ctrl) { ui.quit() }
}

fn dialog(edit app: App, open: Dialog) {
  records = app.catalog.collection
  var is_closed = false
  match open {
    :history(specimen) => {
      title = "History of {records.specimens.at(specimen).barcode}"
      is_closed = reading_dialog(title, () => details.history(records, specimen))
    }
    :chain(name) => {
      is_closed = reading_dialog("Synonym chain", () => details.chain(records.taxonomy, name))
    }
  }

  if is_closed { app.dialog = none }
}

// Returns true when the user closes it.
fn reading_dialog(title: Str, content: fn()) -> Bool {
  var is_closed = false
  ui.dialog(title, title, width: dialog_width, () => {
    content()
    is_closed = ui.is_pressed(:escape, help: "close") or ui.is_pressed(:char('q'))
  })

  is_closed
}
