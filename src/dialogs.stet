// The dialogs that open over the search or a list of specimens, and their keys.
import time { Date }
import extra/term_ui as ui
import ./app { App }
import ./barcode_prompt { BarcodePrompt }
import ./change { Change, SeenEntry }
import ./details
import ./dialog_box { DialogBox }
import ./entries { Dossier }
import ./finder { Match }
import ./layout { Room }
import ./name_chooser

// On a shorter screen, the instructions would crowd out a form's fields.
const least_screen_rows_for_instructions = 13
const form_instructions = "Enter goes to the next field, and saves from the last."

pub fn show(edit app: App, today: Date, screen: Room) {
  records = app.catalog.collection
  open = app.dialog else return
  box = DialogBox { screen, notice: app.notice }
  match open {
    :history(specimen) => {
      barcode = records.specimens.at(specimen).barcode
      if reader(box, "History of {barcode}", () => details.history(records, specimen)) {
        app.dialog = none
      }
    }
    :chain(name) => {
      if reader(box, "Synonym chain", () => details.chain(records.taxonomy, name)) {
        app.dialog = none
      }
    }
    :choose_name(purpose, picker) => name_chooser.show(edit app, box, purpose, picker, today)
    :find(prompt) => find_dialog(edit app, DialogBox { screen, notice: prompt.notice })
    :choose_match(matches, selected) => match_chooser(edit app, box, matches, selected)
    :entries(dossier, selected) => entry_chooser(edit app, box, dossier, selected)
    :form(form) => form_dialog(edit app, box, form.title(), today)
    :confirm(question, wanted, success) => confirmation(edit app, box, question, wanted, success)
  }
}

fn confirmation(edit app: App, box: DialogBox, question: Str, wanted: Change, success: Str) {
  box.show("confirm", "Confirm", blank_row: :kept_if_roomy, () => {
    box.scroll(() => {
      ui.text(question)
      if wanted is :reinstate(name) | :delete_name(name) {
        layout.paragraph(details.link_line(name))
      }
    })

    if ui.is_pressed(:char('y'), help: "yes") { app.confirm(wanted, success) }
    if ui.is_pressed(:char('n'), help: "no") or ui.is_pressed(:escape) { app.dialog = none }
  })
}

// A dialog that's only read. Returns true when the user closes it.
fn reader(box: DialogBox, title: Str, content: fn()) -> Bool {
  var is_closed = false
  box.show("reader", title, () => {
    content()
    is_closed = ui.is_pressed(:escape, help: "close") or ui.is_pressed(:char('q'))
  })

  is_closed
}

// The key that opens the barcode prompt, from the search or from a page.
pub fn find_key(edit app: App) {
  if ui.is_pressed(:char('b'), mods: :ctrl, help: "barcode") {
    app.dialog = :find(BarcodePrompt.new())
  }
}

fn find_dialog(edit app: App, box: DialogBox) {
  box.show("find", "Find a sheet", blank_row: :always_kept, () => {
    var entered: Text? = none
    if edit app.dialog is some(:find(prompt)) { entered = prompt.show() }
    if entered is some(barcode) { app.find_sheet(barcode) }
    if ui.is_pressed(:escape, help: "cancel") { app.dialog = none }
  })
}

fn match_chooser(edit app: App, box: DialogBox, matches: Frozen<List<Match>>, selected: Size) {
  title = "{matches.size.with_commas()} specimens have a sheet with that barcode"
  box.show("matches", title, height: dialog_box.usual_list_height, () => {
    at = choice_list(matches.size, selected, row => {
      ui.text("{matches[row].barcode}  {matches[row].sheets}")
    })

    app.dialog = :choose_match(matches, at)
    if ui.is_pressed(:enter, help: "open") { app.open_all_at(matches[at].barcode) }
    if ui.is_pressed(:escape, help: "cancel") { app.dialog = none }
  })
}

fn entry_chooser(edit app: App, box: DialogBox, dossier: Dossier, selected: Size) {
  height = box.list_height(content_rows: 1)  // the selected entry's
  box.show("entries", "Entries of {dossier.barcode}", height: height, () => {
    at = choice_list(dossier.entries.size, selected, row => ui.text(dossier.entries[row].label()))
    if at != selected { app.dialog = :entries(dossier, at) }
    if ui.is_pressed(:enter, help: "correct") { app.choose_entry(SeenEntry { dossier, at }) }
    if dossier.entries[at] is not :gathering(_) and ui.is_pressed(:char('w'), help: "withdraw") {
      app.start_correction(SeenEntry { dossier, at }, :withdrawn)
    }

    if ui.is_pressed(:escape, help: "close") { app.dialog = none }
  })
}

// A list that moves by the same keys as a list of specimens. Returns the selected position.
fn choice_list(count: Size, selected: Size, item: fn(Size)) -> Size {
  at = ui.list("choices", count, selected, item)
  if ui.is_pressed(:char('j'), help: "next") and at + 1 < count { return at + 1 }
  if ui.is_pressed(:char('k'), help: "back") and at > 0 { return at - 1 }
  at
}

fn form_dialog(edit app: App, box: DialogBox, title: Str, today: Date) {
  has_room = box.screen.rows >= least_screen_rows_for_instructions
  instructions: Str? = if has_room { form_instructions } else { none }
  box.show("form", title, blank_row: :kept_if_roomy, instructions: instructions, () => {
    var is_submitted = false
    box.scroll(() => {
      if edit app.dialog is some(:form(form)) { is_submitted = form.show() }
    })

    if is_submitted { app.submit_form(today) }
    if ui.is_pressed(:escape, help: "cancel") { app.dialog = none }
  })
}
