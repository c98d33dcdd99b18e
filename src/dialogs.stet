// The dialogs that open over the search or a list of specimens, and their keys.
import time { Date }
import extra/term_ui as ui
import extra/tui
import ./app { App, Notice, Purpose }
import ./change { SeenEntry, SeenName }
import ./details
import ./entries { Dossier }
import ./finder { Match }
import ./forms { Form }
import ./labels
import ./layout { Room }
import ./notices
import ./picker { Choice, Picker }
import ./styles

const width: ui.Length = :percent(90)

// With fewer rows than this, a blank row and a reminder would crowd out a form's fields.
const rows_for_reminder = 13

// The room inside the border and padding of a dialog that's as tall as the screen.
fn room_inside(screen: Room) -> Room {
  Room {
    columns: layout.left_over(screen.columns * 90 / 100, 4),
    rows: layout.left_over(screen.rows, 2),
  }
}

// A dialog with a list takes most of the screen's height, or more if its contents need that.
fn list_height(screen: Room, rows_needed: Int) -> ui.Length {
  :fixed(max(screen.rows * 70 / 100, min(rows_needed + 2, screen.rows)))
}

pub fn show(edit app: App, today: Date, screen: Room) {
  records = app.catalog.collection
  open = app.dialog else return
  match open {
    :history(specimen) => {
      barcode = records.specimens.at(specimen).barcode
      if reader("History of {barcode}", () => details.history(records, specimen)) {
        app.dialog = none
      }
    }
    :chain(name) => {
      if reader("Synonym chain", () => details.chain(records.taxonomy, name)) { app.dialog = none }
    }
    :choose_name(purpose, picker) => name_chooser(edit app, purpose, picker, today, screen)
    :find(_) => barcode_prompt(edit app, screen)
    :choose_match(matches, selected) => match_chooser(edit app, matches, selected)
    :entries(dossier, selected) => entry_chooser(edit app, dossier, selected, screen)
    :form(form) => form_dialog(edit app, form.title(), today, screen)
    :confirm(question, wanted, success) => ui.dialog("confirm", "Confirm", width: width, () => {
      above_notice(app.notice, screen, () => {
        ui.text(question)
        if wanted is :reinstate(name) | :delete_name(name) { layout.paragraph(link_line(name)) }
      })

      if ui.is_pressed(:char('y'), help: "yes") { app.save(wanted, success) }
      if ui.is_pressed(:char('n'), help: "no") or ui.is_pressed(:escape) { app.dialog = none }
    })
  }
}

// A notice leaves a row of its dialog for whatever has the focus.
fn notice_rows(notice: Notice?, screen: Room) -> Size {
  room = room_inside(screen)
  min(notices.rows_for(notice, room.columns), layout.left_over(room.rows, 1))
}

// Draws a dialog's contents, which scroll if they'd push the notice off the screen, and then the
// notice. A row is kept for one, so that the dialog seldom moves.
fn above_notice(notice: Notice?, screen: Room, contents: fn()) {
  rows = notice_rows(notice, screen)
  room_left = layout.left_over(room_inside(screen).rows, rows)
  ui.scroll("contents", takes_focus: false, height: :at_most(room_left), contents)
  notices.show(notice, if screen.rows >= rows_for_reminder { max(rows, 1) } else { rows })
}

// The link that a change would replace or drop. A page's heading gives only the end of the chain,
// which can stay the same when someone else changes the link.
fn link_line(name: SeenName) -> Text {
  name.synonym_of.map(target => "At present it's a synonym of {target}.") else ""
}

// A dialog that's only read. Returns true when the user closes it.
fn reader(title: Str, content: fn()) -> Bool {
  var is_closed = false
  ui.dialog("reader", title, width: width, () => {
    content()
    is_closed = ui.is_pressed(:escape, help: "close") or ui.is_pressed(:char('q'))
  })

  is_closed
}

fn name_chooser(edit app: App, purpose: Purpose, picker: Picker, today: Date, screen: Room) {
  title = match purpose {
    :to_sink(synonym) => "Make {synonym.spelling} a synonym of"
    :to_determine(barcode) => "Determine {barcode} as"
    :to_correct(seen, _) => "Keep or correct the name, for {seen.dossier.barcode}"
  }

  room = room_inside(screen)
  link = if purpose is :to_sink(synonym) { link_line(synonym) } else { "" }
  message_rows = notice_rows(app.notice, screen)
  rows_needed = picker.rows_needed(app.catalog, room.columns)
    + layout.rows_for(link, room.columns)
    + message_rows

  // The border may cut the name that's being sunk, so that's repeated inside, as far as there's
  // room.
  is_cut = purpose is :to_sink(_) and tui.display_width(title) > room.columns
  title_rows = min(
    if is_cut { layout.rows_for(title, room.columns) } else { 0 },
    layout.left_over(room.rows, rows_needed),
  )

  height = list_height(screen, rows_needed + title_rows)
  ui.dialog("choose", title, width: width, height: height, () => {
    var choice: Choice? = none
    ui.column(height: :fill, () => {
      ui.column(height: :at_most(title_rows), () => ui.text(title))
      layout.paragraph(link)
      if edit app.dialog is some(:choose_name(_, search)) { choice = search.show(app.catalog) }
    })

    notices.show(app.notice, message_rows)
    if choice is some(made) { app.finish_choosing(purpose, made, today) }
    if ui.is_pressed(:escape, help: "cancel") { app.dialog = none }
  })
}

fn barcode_prompt(edit app: App, screen: Room) {
  ui.dialog("find", "Find a sheet", width: width, () => {
    var entered: Text? = none
    if edit app.dialog is some(:find(typed)) {
      is_entered = forms.field("Barcode", edit typed)
      if not labels.is_blank(typed) {
        app.notice = none
        if is_entered { entered = typed }
      }
    }

    notices.show(app.notice, max(notice_rows(app.notice, screen), 1))
    if entered is some(barcode) { app.find_sheet(barcode) }
    if ui.is_pressed(:escape, help: "cancel") { (app.dialog, app.notice) = (none, none) }
  })
}

fn match_chooser(edit app: App, matches: Frozen<List<Match>>, selected: Size) {
  title = "{matches.size.with_commas()} specimens have a sheet with that barcode"
  ui.dialog("matches", title, width: width, height: :percent(70), () => {
    at = choice_list(matches.size, selected, row => {
      ui.text("{matches[row].barcode}  {matches[row].sheets}")
    })

    app.dialog = :choose_match(matches, at)
    if ui.is_pressed(:enter, help: "open") { app.open_all_at(matches[at].barcode) }
    if ui.is_pressed(:escape, help: "cancel") { app.dialog = none }
  })
}

fn entry_chooser(edit app: App, dossier: Dossier, selected: Size, screen: Room) {
  message_rows = notice_rows(app.notice, screen)
  height = list_height(screen, message_rows + 1)
  ui.dialog("entries", "Entries of {dossier.barcode}", width: width, height: height, () => {
    at = choice_list(dossier.entries.size, selected, row => ui.text(dossier.entries[row].label()))
    if at != selected { app.dialog = :entries(dossier, at) }
    notices.show(app.notice, message_rows)
    if ui.is_pressed(:enter, help: "correct") { app.choose_entry(SeenEntry { dossier, at }) }
    if dossier.entries[at] is not :gathering(_) and ui.is_pressed(:char('w'), help: "withdraw") {
      app.start_correction(SeenEntry { dossier, at }, :withdrawn)
    }

    if ui.is_pressed(:escape, help: "close") { app.dialog = none }
  })
}

// A list that moves by the same keys as a list of specimens. Returns the selected position.
fn choice_list(count: Size, selected: Size, item: fn(Size)) -> Size {
  at = ui.list("choices", count, selected, item)
  if ui.is_pressed(:char('j'), help: "next") and at + 1 < count { return at + 1 }
  if ui.is_pressed(:char('k'), help: "back") and at > 0 { return at - 1 }
  at
}

fn form_dialog(edit app: App, title: Str, today: Date, screen: Room) {
  ui.dialog("form", title, width: width, () => {
    var submitted: Form? = none
    above_notice(copy app.notice, screen, () => {
      if edit app.dialog is some(:form(form)) and form.show() { submitted = form }
    })

    if screen.rows >= rows_for_reminder {
      ui.label("Enter goes to the next field, and saves from the last.", style: styles.muted)
    }

    if submitted is some(form) { app.submit(form, today) }
    if ui.is_pressed(:escape, help: "cancel") { app.dialog = none }
  })
}
