// A page of specimens, with its heading, its list and the selected one's summary, and its keys.
import extra/term_ui as ui
import extra/tui { Style }
import ./app { App }
import ./change { SeenName }
import ./collection { Collection }
import ./details
import ./dialogs
import ./forms { Form }
import ./layout { Needs }
import ./page { Page }
import ./styles
import ./taxonomy { NameId, Taxonomy }

// The list has a border, the columns' titles, and at least the selected row.
const column_title_rows = 1
const least_list_rows = layout.border + column_title_rows + 1

// The heading is indented at each side, to line up with what's inside the list's border.
const heading_indent = 1
const heading_title_rows = 1
const most_status_rows = 2

// On a shorter page, the summary would crowd out the list.
const least_page_rows_for_summary = 17
const most_summary_rows = 9

pub fn show(edit app: App) {
  edit shown = app.page else return
  ui.with_size((_, rows) => show_parts(app.catalog.collection, edit shown, rows))
  page_keys(edit app)
}

fn show_parts(records: Collection, edit shown: Page, rows: Size) {
  show_heading(records.taxonomy, shown.name, most_rows: layout.left_over(rows, least_list_rows))
  show_list(records, edit shown)
  if rows >= least_page_rows_for_summary and shown.specimen() is some(specimen) {
    ui.panel(records.specimens.at(specimen).barcode, height: :at_most(most_summary_rows), () => {
      details.specimen_summary(records, specimen)
    })
  }

  if ui.is_pressed(:char('j'), help: "next") { shown.move(1) }
  if ui.is_pressed(:char('k'), help: "back") { shown.move(-1) }
}

// The summary isn't counted, since it's shown only where there's plenty of room.
pub fn needs(records: Collection, shown: Page, columns: Size) -> Needs {
  more_rows = min(layout.left_over(shown.rows.size, 1), layout.more_list_rows)
  Needs {
    least_rows: least_list_rows,
    wanted_rows: heading_rows(records.taxonomy, shown.name, columns) + least_list_rows + more_rows,
  }
}

fn show_heading(names: Taxonomy, name: NameId?, most_rows: Size) {
  ui.column(height: :at_most(most_rows), padding: (heading_indent, 0), () => {
    shown = name else return ui.label("All specimens", style: styles.heading)
    ui.label(names.spelling(shown), style: styles.heading)
    (text, style) = status(names, shown)
    ui.column(height: :at_most(most_status_rows), () => ui.text(text, style: style))
  })
}

fn heading_rows(names: Taxonomy, name: NameId?, columns: Size) -> Size {
  (text, _) = status(names, name else return heading_title_rows)
  status_rows = layout.paragraph_rows(text, layout.left_over(columns, 2 * heading_indent))
  heading_title_rows + min(status_rows, most_status_rows)
}

fn status(names: Taxonomy, name: NameId) -> (Text, Style) {
  current = names.resolve(name)
  if current == :accepted(name) { return ("Accepted name", styles.muted) }
  ("Synonym. Current name: {names.describe(current)}", details.style_of(current))
}

fn show_list(records: Collection, edit shown: Page) {
  ui.panel(shown.rows.size.with_noun("specimen", "specimens"), height: :fill, () => {
    if shown.rows.is_empty() { return ui.label("No specimens.", style: styles.muted) }
    shown.selected = ui.table_list(
      "specimens",
      details.specimen_columns,
      shown.rows.size,
      shown.selected,
      (row, column) => details.specimen_cell(records, shown.rows[row], column),
    )
  })
}

fn page_keys(edit app: App) {
  if app.page?.specimen() is some(specimen) {
    if ui.is_pressed(:char('h'), help: "history") or ui.is_pressed(:enter) {
      app.dialog = :history(specimen)
    }

    barcode = copy app.catalog.collection.specimens.at(specimen).barcode
    if ui.is_pressed(:char('d'), help: "add determination") {
      app.choose_name(:to_determine(barcode))
    }

    if ui.is_pressed(:char('a'), help: "add duplicate") {
      app.dialog = :form(Form.new_duplicate(barcode))
    }

    if ui.is_pressed(:char('e'), help: "correct") { app.open_entries(barcode) }
  }

  if ui.is_pressed(:char('n'), help: "add specimen") { app.dialog = :form(Form.new_specimen()) }

  if app.page?.name is some(name) {
    if ui.is_pressed(:char('c'), help: "chain") { app.dialog = :chain(name) }
    seen = SeenName.new(app.catalog.collection.taxonomy, name)
    is_synonym = seen.synonym_of is not none
    if ui.is_pressed(:char('s'), help: "sink") { app.choose_name(:to_sink(seen)) }
    if is_synonym and ui.is_pressed(:char('u'), help: "unsink") { app.ask_to_reinstate(seen) }
    if ui.is_pressed(:char('x'), help: "delete name") { app.ask_to_delete(seen) }
  }

  dialogs.find_key(edit app)
  if ui.is_pressed(:char('/'), help: "names") { app.start_search() }
  if ui.is_pressed(:escape) { app.resume_search() }
  if ui.is_pressed(:char('q'), help: "quit") or ui.is_pressed(:char('q'), mods: :ctrl) { ui.quit() }
}
