// Types into the built program, PROGRAM, on a terminal of its own, and prints how long each step
// takes. It makes up a collection in the current folder.
import exec
import io
import net
import settings
import tasks
import extra/tui
import ./keystrokes { backspace, find, list_all }

// The first `chain_length` names form one synonym chain, and as many again form a loop.
pub data Sizes { names: Size, specimens: Size, chain_length: Size }

fn taxon(number: Int) -> Text { "Planta n{number.zero_pad(5)}" }

fn name_json(number: Int, chain_length: Size) -> Text {
  if number == chain_length - 1 or number >= 2 * chain_length {
    return "\{\"name\": \"{taxon(number)}\"}"
  }

  target = if number == 2 * chain_length - 1 { chain_length } else { number + 1 }
  "\{\"name\": \"{taxon(number)}\", \"synonym_of\": \"{taxon(target)}\"}"
}

// The specimens take turns to have each of these as their first determination's date.
const first_dates = ["1911-09", "1911-09-20", "1911"]

fn specimen_json(number: Int, name_count: Size) -> Text {
  template = `{"barcode": "BARCODE", "collector": "E. Marsh",`
    + ` "duplicates": [{"institution": "K"}, {"institution": "P", "barcode": "P-BARCODE"}],`
    + ` "determinations": [{"name": "LATEST", "determiner": "L. Berg", "date": "1984-03-15"},`
    + ` {"name": "FIRST", "determiner": "E. Marsh", "date": "DATE"}]}`
  template
    .replace("DATE", first_dates[number % first_dates.size])
    .replace("BARCODE", "H{number.zero_pad(6)}")
    .replace("LATEST", taxon(number % name_count))
    .replace("FIRST", taxon(number * 7 % name_count))
}

fn collection_json(sizes: Sizes) -> Text {
  names = List.filled_by(sizes.names, number => name_json(number, sizes.chain_length)).join(",")
  specimens =
    List.filled_by(sizes.specimens, number => specimen_json(number, sizes.names)).join(",")
  "\{\"names\": [{names}], \"specimens\": [{specimens}]}"
}

// Types the keys, and plays the program's output on `screen` until that shows `text`.
pub fn press(terminal: net.Conn, edit screen: tui.Pane, keys: Str, text: Str) {
  started = Clock.monotonic()
  terminal.add(keys.bytes)
  while not screen.frame(0).text().contains(text) {
    output = tasks.limit_waits(60s, () => terminal.next()) catch _ { none }
    _ = screen.push(output else panic("it didn't show {text}, but {screen.frame(0).text()}"))
  }

  Console.print("{Clock.monotonic() - started} to show {text}")
}

// Starts the program on plants.json, with a terminal of its own.
pub fn start() -> exec.Child {
  program = settings.program("PROGRAM") else panic("PROGRAM isn't set")
  options = exec.Start {
    input: :terminal,
    output: :terminal,
    rows: 24,
    columns: 80,
    input_permit: exec.any_input(),
  }

  :started(child) = exec.start("{program} plants.json", options) else panic("it didn't start")
  child
}

pub fn run(sizes: Sizes) {
  io.save("plants.json", collection_json(sizes))
  child = start()
  terminal = Exec.stream(child, :input) else panic("it has no terminal")
  var screen = tui.Pane.new(80, 24, 0)

  chain_end = taxon(sizes.chain_length - 1)
  loop_start = taxon(sizes.chain_length)
  accepted = taxon(sizes.names - 1)
  press(terminal, edit screen, "", "Planta n00000  = {chain_end}")
  press(terminal, edit screen, "{loop_start}\r", "Current name: LOOP: {loop_start} → ")
  press(terminal, edit screen, "c", "Synonym chain")
  press(terminal, edit screen, "q/{chain_end}\r", "Accepted name")
  press(terminal, edit screen, "j", "╭ H000001")
  press(terminal, edit screen, "h", "1911-09-20  Planta n00007")
  press(terminal, edit screen, "qd{accepted}\rA. Ng\r\r", "{accepted}, by A. Ng")
  press(terminal, edit screen, "ap\rp-h000000\r", "P (P-H000000) is already a duplicate of H000000")
  press(terminal, edit screen, "1\r", "K, P (P-H000001), p (p-h0000001)")
  press(terminal, edit screen, "s{accepted}\r", "is now a synonym of {accepted}")
  press(terminal, edit screen, "xy", "Not deleted")
  press(terminal, edit screen, "/{list_all}", "{sizes.specimens.with_commas()} specimens")

  // Once the file has been left alone for a few seconds, these keys read it once and no more.
  _ = tasks.sleep(4s)
  for _ in 0..2 {
    press(terminal, edit screen, "/", "Type part of a name")
    press(terminal, edit screen, list_all, "All specimens")
  }

  // Ctrl-B finds the last specimen by its duplicate. Its latest determination is corrected and
  // loses its day, and then its duplicate with no barcode is withdrawn.
  last = "H{(sizes.specimens - 1).zero_pad(6)}"
  press(terminal, edit screen, "{find}P-\r", "No sheet has the barcode P-.")
  press(terminal, edit screen, "P-{last}\r", "╭ {last}")
  press(terminal, edit screen, "e", "Entries of {last}")
  press(terminal, edit screen, "j\r\r", "Corrected by")
  press(
    terminal,
    edit screen,
    "er\r{backspace}{backspace}{backspace}\rA. Ng\r\r",
    "by L. Berger, 1984-03 ",
  )
  press(terminal, edit screen, "ejjjw\r\r", "Duplicates    P (P-{last})")
  press(terminal, edit screen, "{find}h000002\r", "╭ H000002")

  // Someone corrects a record in place, which leaves the file the same size.
  io.open_to_write("plants.json").write_at(0, io.read_text("plants.json").replace("Marsh", "Moore"))
  press(terminal, edit screen, "/{list_all}", "E. Moore")
  terminal.add("q".bytes)

  // Read to the end, since it can't end while the terminal's buffer is full.
  while tasks.limit_waits(60s, () => terminal.next()) is not none {}
  if not exec.wait_for_end(child) is :exited(0) { panic("it didn't end cleanly") }
  saved = io.read_text("plants.json")
  if not saved.contains("A. Ng") { panic("the determination wasn't saved") }

  // Every record is still there, with one more determination, duplicate and synonym link.
  // The notes quote two more determinations, and the duplicate that was withdrawn.
  determinations = 2 * sizes.specimens + 1 + 2
  check_count(saved, "corrected_by", 2)
  check_count(saved, "collector", sizes.specimens)
  check_count(saved, "institution", 2 * sizes.specimens + 1)
  check_count(saved, "determiner", determinations)
  check_count(saved, "name", sizes.names + determinations)
  check_count(saved, "synonym_of", 2 * sizes.chain_length)

  for at, date in first_dates {
    expected = (sizes.specimens - at).ceil_div(first_dates.size)
    if saved.count("\"{date}\"") != expected { panic("the file doesn't have {expected} of {date}") }
  }
}

pub fn check_count(saved: Str, field: Str, expected: Int) {
  found = saved.count("\"{field}\":")
  if found != expected { panic("the file has {found} of {field}, and not {expected}") }
}
