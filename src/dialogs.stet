// The dialogs that open over a list of specimens, and their keys.
import time { Date }
import extra/term_ui as ui
import ./app { App, Notice, Purpose }
import ./change { SeenName }
import ./details
import ./forms { Form }
import ./picker { Choice }
import ./styles

const width: ui.Length = :percent(90)

pub fn show(edit app: App, today: Date) {
  records = app.catalog.collection
  open = app.dialog else return
  match open {
    :history(specimen) => {
      barcode = records.specimens.at(specimen).barcode
      if reader("History of {barcode}", () => details.history(records, specimen)) {
        app.dialog = none
      }
    }
    :chain(name) => {
      if reader("Synonym chain", () => details.chain(records.taxonomy, name)) { app.dialog = none }
    }
    :choose_name(purpose, _) => name_chooser(edit app, purpose, today)
    :form(form) => form_dialog(edit app, form.title(), today)
    :confirm(question, wanted, success) => ui.dialog("confirm", "Confirm", width: width, () => {
      ui.text(question)
      if wanted is :reinstate(name) | :delete_name(name) { link_line(name) }
      notice_line(app.notice)
      if ui.is_pressed(:char('y'), help: "yes") { app.save(wanted, success) }
      if ui.is_pressed(:char('n'), help: "no") or ui.is_pressed(:escape) { app.dialog = none }
    })
  }
}

pub fn notice_line(notice: Notice?) {
  ui.column(height: :at_most(3), () => match notice {
    some(:done(message)) => ui.text(message, style: styles.success)
    some(:problem(message)) => ui.text(message, style: styles.problem)
    none => ui.label("")
  })
}

// The link that a change would replace or drop. A page's heading gives only the end of the chain,
// which can stay the same when someone else changes the link.
fn link_line(name: SeenName) {
  if name.synonym_of is some(target) { ui.text("At present it's a synonym of {target}.") }
}

// A dialog that's only read. Returns true when the user closes it.
fn reader(title: Str, content: fn()) -> Bool {
  var is_closed = false
  ui.dialog("reader", title, width: width, () => {
    content()
    is_closed = ui.is_pressed(:escape, help: "close") or ui.is_pressed(:char('q'))
  })

  is_closed
}

fn name_chooser(edit app: App, purpose: Purpose, today: Date) {
  title = match purpose {
    :to_sink(synonym) => "Make {synonym.spelling} a synonym of"
    :to_determine(barcode) => "Determine {barcode} as"
  }

  ui.dialog("choose", title, width: width, height: :percent(70), () => {
    if purpose is :to_sink(synonym) { link_line(synonym) }
    var choice: Choice? = none
    if edit app.dialog is some(:choose_name(_, search)) { choice = search.show(app.catalog) }
    notice_line(app.notice)
    if choice is some(made) { app.finish_choosing(purpose, made, today) }
    if ui.is_pressed(:escape, help: "cancel") { app.dialog = none }
  })
}

fn form_dialog(edit app: App, title: Str, today: Date) {
  ui.dialog("form", title, width: width, () => {
    var submitted: Form? = none
    if edit app.dialog is some(:form(form)) and form.show() { submitted = form }
    notice_line(app.notice)
    ui.label("Enter goes to the next field, and saves from the last.", style: styles.muted)
    if submitted is some(form) { app.submit(form, today) }
    if ui.is_pressed(:escape, help: "cancel") { app.dialog = none }
  })
}
