// What the screen shows, and what each key does.
import extra/term_ui as ui
import ./app { App }
import ./picker { Picker }

// This runs again after every key, so it changes the state only inside a handler.
pub fn show(edit app: App) {
  name_search(edit app)
  ui.key_help()
}

fn name_search(edit app: App) {
  ui.panel("Names", height: :fill, () => { _ = app.search.show(app.catalog) })
  if ui.is_pressed(:escape, help: "clear") { app.search = Picker.new(app.catalog) }
  if ui.is_pressed(:char('q'), mods: :ctrl, help: "quit") { ui.quit() }
}
