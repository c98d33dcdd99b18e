// The first screen, which searches the names, and its keys.
import extra/term_ui as ui
import ./app { App }
import ./catalog { Catalog }
import ./dialogs
import ./labels
import ./layout { Needs }
import ./picker { Picker }

// `show` draws the picker inside a border.
pub fn needs(names: Catalog, search: Picker, columns: Size) -> Needs {
  picker_rows = search.rows_needed(names, layout.left_over(columns, layout.border))
  Needs {
    least_rows: layout.border + picker.least_rows,
    wanted_rows: layout.border + picker_rows + layout.more_list_rows,
  }
}

pub fn show(edit app: App) {
  ui.panel("Names", height: :fill, () => {
    was_typed = copy app.search.typed
    if app.search.show(app.catalog) is some(choice) { app.finish_search(choice) }
    if labels.is_blank(was_typed) and app.search.typed != was_typed {
      app.refresh()
      app.search.highlight_best()
    }
  })

  if ui.is_pressed(:char('s'), mods: :ctrl, help: "all specimens") { app.open_all() }

  // Only a handler in an overlay comes before the search's field, which takes Ctrl-B for its
  // cursor.
  ui.overlay(:bottom_right, () => dialogs.find_key(edit app))
  if ui.is_pressed(:escape, help: "clear") { app.start_search() }
  if ui.is_pressed(:char('q'), mods: :ctrl, help: "quit") { ui.quit() }
}
