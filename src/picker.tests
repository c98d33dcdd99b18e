import ./collection { Collection }

type Columns = Int where 20 <= it <= 100
type Repeats = Int where 1 <= it <= 30

// Returns what a picker of this size shows below its field, with no spaces.
fn shown_at(size: (Int, Int), names: Catalog, typed: Str) -> Text {
  var picker = Picker.new(names, typed), session = ui.Session.new(size)
  frame = session.render((edit provider) => with ui.View = edit provider { _ = picker.show(names) })
  frame.text().lines()[1..].join("").replace(" ", "")
}

test "the rows that a picker asks for are just enough for all that could be picked" (
  columns: Columns,
  repeats: Repeats,
  is_typed: Bool,
) {
  start = "Poa{" annua".repeat(repeats)}"
  var records = Collection.new()
  _ = records.add_name("{start} z")
  names = Catalog.new(records)
  typed = if is_typed { start[..] } else { "" }
  rows = Picker.new(names, typed).rows_needed(names, columns)

  // What's typed is repeated above the list if its field is too narrow.
  wanted = (if typed.size >= columns { "{typed}{start} z" } else { "{start} z" }).replace(" ", "")
  expect shown_at((columns, rows), names, typed).contains(wanted)
  expect not shown_at((columns, rows - 1), names, typed).contains(wanted)
}
