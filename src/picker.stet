// A search field above the names that match what's typed in it.
import unicode
import extra/term_ui as ui
import extra/tui { Run, Style }
import ./catalog { Catalog }
import ./labels
import ./layout { Room }
import ./styles
import ./taxonomy { NameId }

const no_match = "No name matches. To add one, type it in full and press Ctrl-N."

const field_and_separator_rows = 2

// With fewer rows than this, not even the start of the highlighted name is shown.
pub const least_rows = field_and_separator_rows + 1

const scrollbar_and_ellipsis_columns = 2

// The whole state is copied for each key, so a list that may be long is shared.
pub type Picker { pub readonly typed: Text, matches: Frozen<List<NameId>>, selected: Size }

pub type Choice = listed(NameId) | new(Text)

pub fn Picker.new(names: Catalog, typed: Str = "") -> Picker {
  Picker { typed, matches: Frozen.of(names.search(typed)), selected: 0 }
}

pub fn Picker.highlighted(self) -> NameId? { @matches.get(@selected) }

// Moves to the name with this spelling, if it's listed.
pub fn Picker.highlight(edit self, names: Catalog, spelling: Str) {
  wanted = names.collection.taxonomy.find(spelling)
  if @matches.find_where(name => name == wanted) is some(at) { @selected = at }
}

pub fn Picker.highlight_best(edit self) { @selected = 0 }

// Returns the same search in a later reading of the collection, with the same name highlighted
// unless that has been deleted.
pub fn Picker.carried_over(self, before: Catalog, now: Catalog) -> Picker {
  var carried = Picker.new(now, @typed)
  if @highlighted() is some(name) {
    carried.highlight(now, before.collection.taxonomy.spelling(name))
  }

  carried
}

// Adding has its own key, so that Enter after a misspelling can't create a name.
fn Picker.can_add(self, names: Catalog) -> Bool {
  not labels.is_blank(@typed) and names.collection.taxonomy.find(@typed) is none
}

// Returns what Ctrl-N would add, if the field is too narrow to show all of it, and otherwise "".
fn Picker.overflow(self, names: Catalog, columns: Size) -> Text {
  if tui.display_width(@typed) >= columns and @can_add(names) { labels.tidy(@typed) } else { "" }
}

// Draws the picker, and returns a choice at the key that makes one.
pub fn Picker.show(edit self, names: Catalog) -> Choice? {
  var typed = copy @typed
  is_entered = ui.text_input("search", edit typed, placeholder: "Type part of a name")
  if typed != @typed { self = Picker.new(names, typed) }

  ui.separator()
  ui.with_size((columns, rows) => @show_matches(names, Room { columns, rows }))
  if @can_add(names) and ui.is_pressed(:char('n'), mods: :ctrl, help: "add as new") {
    return :new(typed)
  }

  if is_entered { :listed(try @highlighted()) } else { none }
}

// Returns the height at which `show` cuts nothing that could be picked.
pub fn Picker.rows_needed(self, names: Catalog, columns: Size) -> Int {
  field_and_separator_rows
    + layout.paragraph_rows(@overflow(names, columns), columns)
    + @highlight_rows(names, columns)
}

fn Picker.show_matches(edit self, names: Catalog, room: Room) {
  overflow = @overflow(names, room.columns)
  spare_rows = layout.left_over(room.rows, @highlight_rows(names, room.columns))
  ui.column(height: :at_most(spare_rows), () => layout.paragraph(overflow))
  if @matches.is_empty() { ui.text(no_match, style: styles.muted) }

  @selected = ui.list("matches", @matches.size, @selected, takes_focus: false, row => {
    name = @matches[row]
    marked = marked_spelling(names, name, @typed)
    var lines: List<List<Run>> = if row == @selected {
      tui.wrap(marked, name_columns(room.columns))
    } else {
      [marked]
    }

    for edit line in lines { tui.trim_row_end(edit line) }
    if current_name(names, name) is some(ending) { lines[lines.size - 1].push(ending) }
    for line in take lines { ui.styled_text(line, wraps: false) }
  })
}

// Returns how many rows `show_matches` gives the highlighted name, or its advice if there's none.
fn Picker.highlight_rows(self, names: Catalog, columns: Size) -> Size {
  name = @highlighted() else return layout.paragraph_rows(no_match, columns)
  layout.paragraph_rows(names.collection.taxonomy.spelling(name), name_columns(columns))
}

// The highlighted name wraps short of the scrollbar, and of the ellipsis that may follow it.
fn name_columns(columns: Size) -> Size { layout.left_over(columns, scrollbar_and_ellipsis_columns) }

// The name with its matching letters marked.
fn marked_spelling(names: Catalog, name: NameId, typed: Str) -> List<Run> {
  spelling = names.collection.taxonomy.spelling(name)
  matched = catalog.query(typed).match_offsets(labels.without_invisible(spelling))

  // An accent is drawn only if it's in the same run as its letter.
  var runs = List<Run>(), offset: Size = 0
  for letter in unicode.graphemes(spelling) {
    style = if matched.has(offset) { styles.matched } else { Style {} }
    runs.push(Run { text: letter, style })
    offset += labels.without_invisible(letter).size
  }

  runs
}

// What follows a synonym in the list.
fn current_name(names: Catalog, name: NameId) -> Run? {
  current = names.collection.taxonomy.resolve(name)
  if current == :accepted(name) { return none }
  style = if current is :looped(_) { styles.problem } else { styles.muted }
  Run { text: "  = {names.collection.taxonomy.describe(current)}", style }
}
