// The dialog in which a name is chosen, to sink another into or for a determination.
import time { Date }
import extra/term_ui as ui
import extra/tui
import ./app { App, Purpose }
import ./details
import ./dialog_box { DialogBox }
import ./layout { Room }
import ./picker { Choice, Picker }

pub fn show(edit app: App, box: DialogBox, purpose: Purpose, picker: Picker, today: Date) {
  room = box.content_room()
  picker_rows = picker.rows_needed(app.catalog, room.columns)
  preface = Preface.new(purpose, Room { ..room, rows: layout.left_over(room.rows, picker_rows) })

  height = box.list_height(preface.rows_needed(room.columns) + picker_rows)
  box.show("choose", title_for(purpose), height: height, () => {
    var choice: Choice? = none
    ui.column(height: :fill, () => {
      preface.show()
      if edit app.dialog is some(:choose_name(_, search)) { choice = search.show(app.catalog) }
    })

    if choice is some(made) { app.finish_choosing(purpose, made, today) }
    if ui.is_pressed(:escape, help: "cancel") { app.dialog = none }
  })
}

fn title_for(purpose: Purpose) -> Text {
  match purpose {
    :to_sink(synonym) => "Make {synonym.spelling} a synonym of"
    :to_determine(barcode) => "Determine {barcode} as"
    :to_correct(seen, _) => "Keep or correct the name, for {seen.dossier.barcode}"
  }
}

// What's said above the picker when a name is being sunk. The border may cut that name out of the
// title, which is then repeated here, in whatever rows the link leaves.
data Preface { title: Text = "", title_rows: Size = 0, link: Text = "" }

fn Preface.new(purpose: Purpose, room: Room) -> Preface {
  :to_sink(synonym) = purpose else return Preface {}
  (title, link) = (title_for(purpose), details.link_line(synonym))
  if tui.display_width(title) <= room.columns { return Preface { link } }

  spare_rows = layout.left_over(room.rows, layout.paragraph_rows(link, room.columns))
  Preface { title, title_rows: min(layout.paragraph_rows(title, room.columns), spare_rows), link }
}

fn Preface.show(self) {
  ui.column(height: :at_most(@title_rows), () => ui.text(@title))
  layout.paragraph(@link)
}

fn Preface.rows_needed(self, columns: Size) -> Int {
  @title_rows + layout.paragraph_rows(@link, columns)
}
