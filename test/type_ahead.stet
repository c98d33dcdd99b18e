// Types into the built program without waiting for it, while it starts, saves and reads a large
// collection.
import io
import net
import tasks
import extra/tui
import ./keystrokes { clear_field, escape, find, list_all }
import ./samples { links_in_sample, sample }
import ./tour

// The sample, with so many more specimens of Isoëtes lacustris.
fn collection_json(specimens: Size) -> Text {
  template = `{"barcode": "BARCODE", "duplicates": [{"institution": "P", "barcode": "P-BARCODE"}],`
    + ` "determinations": [{"name": "Isoëtes lacustris", "determiner": "Li", "date": "1950"},`
    + ` {"name": "Isoëtes lacustris", "determiner": "Bo", "date": "1984"}]},`
  added = List.filled_by(specimens, number => template.replace("BARCODE", "X{number}")).join("")
  sample.utf8_lossy().replace(`"specimens": [`, `"specimens": [` + added)
}

fn type_by_hand(terminal: net.Conn, keys: Str) {
  for key in keys.chars {
    terminal.add("{key}".bytes)
    _ = tasks.sleep(100ms)
  }
}

pub fn run(specimens: Size) {
  io.save("plants.json", collection_json(specimens))
  child = tour.start()
  terminal = Exec.stream(child, :input) else panic("it has no terminal")
  var screen = tui.Pane.new(80, 24, 0)
  next_search = "{escape}{clear_field}sym nov\r"
  next_page = " Symphyotrichum novae-angliae\n Accepted name"

  // Its first output only takes over the terminal.
  _ = screen.push(terminal.next() else panic("it ended at once"))
  type_by_hand(terminal, "{list_all}{next_search}")
  tour.press(terminal, edit screen, "", next_page)

  // Esc and Enter leave no mark, so `j` shows that they've opened the list and not a history.
  after_saving = [
    (next_search, next_page),
    ("{escape}{find}H0001\r", "╭ H0001"),
    ("{escape}\rj", "╭ X0"),
  ]
  for (keys, shown) in after_saving {
    tour.press(terminal, edit screen, "/isoetes\raNY\r", "Institution   NY")
    type_by_hand(terminal, "\r{keys}")
    tour.press(terminal, edit screen, "", shown)
  }

  saved = io.read_text("plants.json")
  tour.check_count(saved, "institution", specimens + 4 + after_saving.size)
  tour.check_count(saved, "synonym_of", links_in_sample)

  tour.press(terminal, edit screen, "/isoetes", "│isoetes")
  edited = saved.replace("Marsh", "Moore")
  io.save("plants.json", edited)
  type_by_hand(terminal, "\r{next_search}")
  tour.press(terminal, edit screen, "", next_page)
  if io.read_text("plants.json") != edited { panic("a search changed the file") }
  _ = take child
}
