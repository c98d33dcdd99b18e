// What the screen shows, and what each key does.
import extra/term_ui as ui
import ./app { App }

// This runs again after every key, so it changes the state only inside a handler.
pub fn show(edit app: App) {
  ui.panel("Names", height: :fill, () => {
    app.selected = ui.list("names", app.names.size, app.selected, row => ui.label(app.names[row]))
  })

  if ui.is_pressed(:char('q'), help: "quit") { ui.quit() }
  ui.key_help()
}
