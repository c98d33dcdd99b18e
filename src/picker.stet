// A search field above the names that match what's typed in it.
import unicode
import extra/term_ui as ui
import extra/tui { Run, Style }
import ./catalog { Catalog }
import ./labels
import ./styles
import ./taxonomy { NameId }

// The whole state is copied for each key, so a list that may be long is shared.
pub type Picker { pub readonly typed: Text, matches: Frozen<List<NameId>>, selected: Size }

pub type Choice = listed(NameId) | new(Text)

pub fn Picker.new(names: Catalog, typed: Str = "") -> Picker {
  Picker { typed, matches: Frozen.of(names.search(typed)), selected: 0 }
}

pub fn Picker.highlighted(self) -> NameId? { @matches.get(@selected) }

// Moves to the name with this spelling, if it's listed.
pub fn Picker.highlight(edit self, names: Catalog, spelling: Str) {
  wanted = names.collection.taxonomy.find(spelling)
  if @matches.find_where(name => name == wanted) is some(at) { @selected = at }
}

// Draws the picker, and returns a choice at the key that makes one.
pub fn Picker.show(edit self, names: Catalog) -> Choice? {
  var typed = copy @typed
  is_entered = ui.text_input("search", edit typed, placeholder: "Type part of a name")
  if typed != @typed { self = Picker.new(names, typed) }

  ui.separator()
  if @matches.is_empty() {
    ui.text("No name matches. To add one, type it in full and press Ctrl-N.", style: styles.muted)
  }

  @selected = ui.list("matches", @matches.size, @selected, takes_focus: false, row => {
    ui.styled_text(match_row(names, @matches[row], typed), wraps: false)
  })

  // Adding has its own key, so that Enter after a misspelling can't create a name.
  is_new = not labels.is_blank(typed) and names.collection.taxonomy.find(typed) is none
  if is_new and ui.is_pressed(:char('n'), mods: :ctrl, help: "add as new") { return :new(typed) }
  if is_entered { :listed(try @highlighted()) } else { none }
}

// The name with its matching letters marked, and then its current name if it's a synonym.
fn match_row(names: Catalog, name: NameId, typed: Str) -> List<Run> {
  spelling = names.collection.taxonomy.spelling(name)
  matched = catalog.query(typed).match_offsets(labels.without_invisible(spelling))

  // An accent is drawn only if it's in the same run as its letter.
  var runs = List<Run>(), offset: Size = 0
  for letter in unicode.graphemes(spelling) {
    style = if matched.has(offset) { styles.matched } else { Style {} }
    runs.push(Run { text: letter, style })
    offset += labels.without_invisible(letter).size
  }

  current = names.collection.taxonomy.resolve(name)
  if current != :accepted(name) {
    style = if current is :looped(_) { styles.problem } else { styles.muted }
    runs.push(Run { text: "  = {names.collection.taxonomy.describe(current)}", style })
  }

  runs
}
