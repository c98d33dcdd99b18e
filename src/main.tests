// These tests run the real main on a simulated machine.
import extra/tui
import server/scenarios {
  HostProcess, becomes_true, main_host, power_loss, read_file, run_command, set_disk_fault,
  start_command, wait, write_file,
}
import /test/keystrokes {
  add_as_new, allow_saves, alt, backspace, clear_field, down, escape, find, home, interrupt,
  list_all, paste, quit, suspend,
}
import /test/samples { links_in_sample, sample }

with scenarios

const two_names = `{"names": [{"name": "Poa annua"}, {"name": "Aster amellus"}]}`

// What the program writes to put the terminal back.
const leave_full_screen = "\x1b[?1049l"

fn screen(herbarium: HostProcess) -> Text {
  var pane = tui.Pane.new(80, 24, 0)
  _ = pane.push(herbarium.terminal_output().bytes)
  pane.frame(0).text()
}

// Types the keys, and waits for the screen to show the text.
fn press(herbarium: HostProcess, keys: Str, expected: Str) {
  herbarium.type_text(keys)
  expect becomes_true(5s, () => screen(herbarium).contains(expected))
}

fn start_on_terminal() -> HostProcess {
  herbarium = start_command("plants.json", has_terminal: true)
  press(herbarium, "", "Names")
  herbarium
}

// Sends each run of keys by itself, with a pause after it.
fn send_apart(herbarium: HostProcess, runs: [Text]) {
  for keys in runs {
    herbarium.type_text(keys)
    wait(100ms)
  }
}

// Presses each key by itself, as a person does.
fn type_by_hand(herbarium: HostProcess, keys: Str) {
  send_apart(herbarium, keys.char_list().map(key => "{key}"))
}

// Starts the program on a file that it has to refuse and leave alone. Returns what it printed.
fn complaint_about(contents: Str) -> Text {
  write_file("plants.json", contents)
  herbarium = start_command("plants.json", has_terminal: true)
  expect herbarium.wait_for_exit(1s) == 1 and read_file("plants.json") == contents
  herbarium.terminal_output()
}

fn sample_with(known: Str, written: Str) -> Text { sample.utf8_lossy().replace(known, written) }

test "it lists the file's names until the user quits" {
  scenarios.run(main, autostart: false, () => {
    write_file("plants.json", two_names)
    herbarium = start_on_terminal()
    expect screen(herbarium).contains("Aster amellus") and screen(herbarium).contains("Poa annua")
    herbarium.type_text(quit)
    expect herbarium.wait_for_exit(1s) == 0
  })
}

test "the example in README.md runs as shown" {
  scenarios.run(main, autostart: false, () => {
    write_file("plants.json", sample)
    herbarium = start_on_terminal()
    press(herbarium, "aster nov\r", "2 specimens")
    press(herbarium, "dsym nov\r", "Determine H0001 as Symphyotrichum novae-angliae")
    press(herbarium, "A. Ng\r\r", "Added the determination.")
    expect read_file("plants.json")?.contains(`"determiner": "A. Ng"`) == true

    press(herbarium, "h", "History of H0001")
    expect screen(herbarium).cut_text("det. A. Ng").1?.contains("1911-09-20") == true
    type_by_hand(herbarium, "{escape}q")
    expect herbarium.wait_for_exit(1s) == 0
  })
}

test "Ctrl-C isn't a success, and browsing creates no file" {
  scenarios.run(main, autostart: false, () => {
    herbarium = start_on_terminal()
    herbarium.type_text(interrupt)
    expect herbarium.wait_for_exit(1s) == 130 and read_file("plants.json") is none
  })
}

test "SIGTERM puts the terminal back and ends the program, without saving an open form" {
  scenarios.run(main, autostart: false, () => {
    write_file("plants.json", sample)
    herbarium = start_on_terminal()
    press(herbarium, "isoetes\raNY", "Institution   NY")
    expect not herbarium.terminal_output().contains(leave_full_screen)
    herbarium.signal(:term)
    expect herbarium.wait_for_exit(1s) == 128 + 15  // as a shell reports signal 15
    expect herbarium.terminal_output().contains(leave_full_screen)
    expect read_file("plants.json") == sample.utf8_lossy()
  })
}

test "a file that isn't a collection is reported and left alone" {
  scenarios.run(main, autostart: false, () => {
    expect complaint_about("shopping list").contains("isn't a valid collection")
  })
}

test "a file that has one sheet twice is reported with both specimens, and left alone" {
  scenarios.run(main, autostart: false, () => {
    repeated = `"duplicates": [{"institution": "S", "barcode": "s07-114"}]`
    expect complaint_about(sample_with(`"H0005",`, `"H0005", ` + repeated + ","))
      .contains(`In specimen "H0005": S (S07-114) is already a duplicate of H0004.`)
  })
}

test "a file whose sheets differ by an invisible character is reported with it, and left alone" {
  scenarios.run(main, autostart: false, () => {
    complaint = complaint_about(sample_with(`"MO"`, "\"K\", \"barcode\": \"K000101\u{200b}\""))
    for part in ["K000101<U+200B>", "H0001", "H0002"] { expect complaint.contains(part) }
  })
}

test "a file with an unknown field is reported with the field's name, and left alone" {
  (known, written, field) = each(
    (`"collector": "I. Lind 7"`, `"colector": "I. Lind 7"`, "specimens[3].colector"),
    (`"1979-08-01"`, `"1979-08-01", "notes": ""`, "specimens[3].determinations[0].notes"),
  )

  scenarios.run(main, autostart: false, () => {
    expect complaint_about(sample_with(known, written)).contains(field)
  })
}

test "a file with a month that isn't one is reported with the entry, and left alone" {
  month = each("1979-8", "1979-13")
  scenarios.run(main, autostart: false, () => {
    expect complaint_about(sample_with("1979-08-09", month))
      .contains("specimens[4].determinations[0].date")
  })
}

test "a file that can't be read isn't taken for an empty collection" {
  scenarios.run(main, autostart: false, () => {
    write_file("plants.json", two_names)
    main_host().edit_disk((edit disk) => disk.denied.push("plants.json"))
    herbarium = start_command("plants.json", has_terminal: true)
    expect herbarium.wait_for_exit(1s) == 1 and herbarium.terminal_output().contains("plants.json")
  })
}

// The simulated clock starts at 09:00 UTC on 1 March.
test "a determination is dated today in the local time zone" {
  (setting, today) = each(("TZ=JST-9", "2027-03-01"), ("TZ=SST11", "2027-02-28"))
  scenarios.run(main, autostart: false, settings: [setting], () => {
    write_file("plants.json", sample)
    herbarium = start_on_terminal()
    press(herbarium, "isoetes\rdpoa annua\rA. Ng\r\r", "Poa annua, by A. Ng, {today}")
  })
}

test "an unknown time zone is reported, and not taken for UTC" {
  scenarios.run(main, autostart: false, settings: ["TZ=Nowhere/Atlantis"], () => {
    herbarium = start_command("plants.json", has_terminal: true)
    expect herbarium.wait_for_exit(1s) == 1 and herbarium.terminal_output().contains("time zone")
  })
}

test "it says so if there's no terminal" {
  scenarios.run(main, autostart: false, () => {
    ended = run_command("plants.json")
    expect ended.exit_code == 1 and ended.stderr.contains("can't use the terminal")
  })
}

test "users who save at the same moment all keep their changes" {
  scenarios.run(main, autostart: false, () => {
    names = ["Carex nigra", "Juncus effusus", "Luzula pilosa"]
    users = names.map(_ => start_on_terminal())
    for at, user in users { user.type_text("{names[at]}{add_as_new}") }
    for user in users { press(user, "", "Added the name.") }

    saved = read_file("plants.json") else panic("the first change creates the file")
    for name in names { expect saved.contains(name) }
  })
}

test "of users who add one sheet at the same moment, just one succeeds" {
  scenarios.run(main, autostart: false, () => {
    write_file("plants.json", sample)
    users = List.filled_by(3, _ => start_on_terminal())
    for at, user in users { press(user, "{list_all}{"j".repeat(at)}aP\rP0042", "P0042") }
    for user in users { user.type_text("\r") }
    wait(5s)

    expect users.count(user => screen(user).contains("Added the duplicate.")) == 1
    expect users.count(user => screen(user).contains("P (P0042) is already a duplicate")) == 2
    expect read_file("plants.json")?.count("P0042") == 1
  })
}

test "of users who withdraw one entry at the same moment, just one succeeds" {
  scenarios.run(main, autostart: false, () => {
    write_file("plants.json", sample)
    users = List.filled_by(3, _ => start_on_terminal())

    for user in users {
      press(user, "{find}H0002\rejwA. Ng\r", "Withdraw this entry of H0002")
    }

    for user in users { user.type_text("\r") }
    wait(5s)

    expect users.count(user => screen(user).contains("Withdrew the entry.")) == 1
    expect users.count(user => screen(user).contains("H0002 has meanwhile been changed.")) == 2
    expect read_file("plants.json") is some(saved)
      and saved.count("corrected_by") == 1
      and saved.contains("L. Berg")
  })
}

test "a save waits 30 seconds for someone else's, and then gives up" {
  scenarios.run(main, autostart: false, () => {
    write_file("plants.json", two_names)
    ann = start_on_terminal()
    bo = start_on_terminal()
    set_disk_fault(:slow(40s))
    ann.type_text("Carex nigra{add_as_new}")
    wait(1s)
    set_disk_fault(:ok)  // Ann's sync has begun, so only hers is slow.
    bo.type_text("Zea mays{add_as_new}")
    wait(29s)
    expect not screen(bo).contains("Couldn't save")
    wait(2s)
    expect screen(bo).contains("Couldn't save")

    wait(10s)
    press(ann, "", "Added the name.")
    expect read_file("plants.json")?.contains("Zea mays") == false
    press(bo, add_as_new, "Added the name.")
    expect read_file("plants.json") is some(saved)
      and saved.contains("Carex nigra")
      and saved.contains("Zea mays")
  })
}

test "browsing doesn't wait for someone else's save, and shows it once it's done" {
  scenarios.run(main, autostart: false, () => {
    write_file("plants.json", sample)
    ann = start_on_terminal()
    bo = start_on_terminal()
    set_disk_fault(:slow(40s))
    ann.type_text("{list_all}nH0007\r\r\r")
    wait(1s)
    set_disk_fault(:ok)  // Ann's sync has begun, so only hers is slow.
    press(bo, list_all, "6 specimens")
    expect not screen(bo).contains("out of date")

    wait(40s)
    press(ann, "", "Added H0007")
    press(bo, "/{list_all}", "7 specimens")
  })
}

test "a change that was shown as saved outlasts a power failure" {
  scenarios.run(main, autostart: false, () => {
    press(start_on_terminal(), "Carex nigra{add_as_new}", "Added the name.")
    power_loss()
    expect screen(start_on_terminal()).contains("Carex nigra")
  })
}

test "whatever fails during a save, the file has all of the old records or all of the new" {
  scenarios.run(main, autostart: false, () => {
    write_file("plants.json", two_names)
    herbarium = start_on_terminal()
    press(herbarium, "Carex nigra", "Carex nigra")
    simulate(() => {
      herbarium.type_text(add_as_new)
      wait(1s)
    })

    was_confirmed = screen(herbarium).contains("Added the name.")
    power_loss()
    shown = screen(start_on_terminal())
    expect shown.contains("Aster amellus") and shown.contains("Poa annua")
    if was_confirmed { expect shown.contains("Carex nigra") }
  })
}

test "whatever fails during a correction, the file has both it and its note, or neither" {
  scenarios.run(main, autostart: false, () => {
    write_file("plants.json", sample)
    herbarium = start_on_terminal()
    press(herbarium, "{find}H0006\re\r\r, north\rA. Ng\r", "A. Ng")
    simulate(() => {
      herbarium.type_text("\r")
      wait(1s)
    })

    was_confirmed = screen(herbarium).contains("Corrected the entry.")
    power_loss()
    restarted = start_on_terminal()
    press(restarted, "{find}H0006\rh", "History of H0006")
    shown = screen(restarted)
    is_corrected = shown.contains("Locality      Herbarium car park, north")
    expect shown.contains("2027-03-01  Corrected by A. Ng") == is_corrected
    expect is_corrected or not was_confirmed
  })
}

test "whatever fails while browsing, a list that opens is up to date or warns, and the file stays" {
  scenarios.run(main, autostart: false, () => {
    write_file("plants.json", two_names)
    herbarium = start_on_terminal()
    write_file("plants.json", sample)
    simulate(() => {
      herbarium.type_text("p{list_all}")
      wait(1s)
    })

    shown = screen(herbarium)
    if shown.contains("All specimens") {
      expect shown.contains("6 specimens") or shown.contains("may be out of date")
    }

    expect read_file("plants.json") == sample.utf8_lossy()
  })
}

test "an Esc that's pressed during a save counts, and so does the search after it" {
  (keys, shown) = each(
    ("{escape}{clear_field}sym nov\r", " Symphyotrichum novae-angliae\n Accepted name"),
    ("{escape}{find}H0001\r", "╭ H0001"),
    ("{escape}\r", " Isoëtes lacustris\n Accepted name"),
    ("{escape}{escape}Osmunda\r", "│Osmunda "),
  )

  scenarios.run(main, autostart: false, () => {
    write_file("plants.json", sample)
    herbarium = start_on_terminal()
    press(herbarium, "isoetes\raNY\r", "New duplicate of H0005")
    set_disk_fault(:slow(2s))
    type_by_hand(herbarium, "\r{keys}")
    wait(10s)

    expect screen(herbarium).contains(shown) and not screen(herbarium).contains("History of")
    expect read_file("plants.json") is some(saved)
      and saved.count(`"NY"`) == 2
      and saved.count("synonym_of") == links_in_sample
  })
}

// What keeps the program from its keys. test/type_ahead.stet tries its start as well.
type Busy = idle | saving | waiting_to_save | reading

// Starts the program on a new copy of the sample, in which another user adds a name. This user adds
// a duplicate and opens the list again, and then presses the keys. If `busy` names one of those
// steps, it lasts until the last key. Returns the screen and the file.
fn outcome(keys: [Text], busy: Busy) -> (Text, Text?) {
  file = "{busy.name}.json"
  write_file(file, sample)
  other = start_command(file, has_terminal: true)
  press(other, "Zea mays", "No name matches.")
  if busy is :waiting_to_save { set_disk_fault(:slow(20s)) }
  other.type_text(add_as_new)
  wait(1s)

  set_disk_fault(:ok)
  herbarium = start_command(file, has_terminal: true)
  press(herbarium, "", "Names")
  type_by_hand(herbarium, "iso\raNY\r")
  if busy is :saving { set_disk_fault(:slow(20s)) }
  type_by_hand(herbarium, "\r")
  if busy is :reading { set_disk_fault(:stalled(file)) }
  type_by_hand(herbarium, "{escape}\r")
  send_apart(herbarium, keys)

  set_disk_fault(:ok)
  wait(25s)
  (screen(herbarium), read_file(file))
}

// Most of these can be part of a longer key's bytes, or have several bytes themselves.
table Stroke   | keys: List<Text> {
  escape       | [escape]
  enter        | ["\r"]
  clear        | [clear_field]
  down         | [down]
  home         | [home]
  word_back    | [alt("b")]
  other_alt    | [alt("s")]
  pasted       | [paste("poa")]
  sink         | ["s"]
  duplicate    | ["a", "K"]
  back_then_b  | [escape, "b"]
  back_then_os | [escape, "O", "s"]
  back_then_oa | [escape, "O", "A"]
  bracket      | [escape, "[", "B"]
  reply        | [escape, "P", "1"]
}

type Strokes = List<Stroke> where it.size <= 12

test "keys do the same whether or not the program was busy when they were pressed" (
  strokes: Strokes,
) {
  set_time_limit(120s)
  keys = strokes.flat_map(stroke => stroke.keys)
  scenarios.run(main, autostart: false, () => {
    waited = outcome(keys, :idle)
    for busy in [Busy.saving, :waiting_to_save, :reading] { expect outcome(keys, busy) == waited }
  })
}

// Until then, the terminal itself acts on keys such as Enter, Ctrl-U and Ctrl-S.
test "the program has the keyboard before it reads the file" {
  scenarios.run(main, autostart: false, () => {
    expect complaint_about("shopping list").cut_text(leave_full_screen).1 is some(after_the_screen)
      and after_the_screen.contains("isn't a valid collection")
  })
}

test "an Esc that arrives in a rush of keys still counts" {
  (keys, shown) = each(
    ("{escape}{clear_field}sym nov\r", "3 specimens"),
    ("{escape}{find}H0001\r", "╭ H0001"),
    ("{escape}{escape}Poa annua\r", "0 specimens"),
    ("h{escape}{escape}{escape}{down}\r", " Aster puniceus\n"),
    ("h{escape}aK\r\r", "Added the duplicate."),
  )

  scenarios.run(main, autostart: false, () => {
    write_file("plants.json", sample)
    herbarium = start_on_terminal()
    press(herbarium, "isoetes\r{keys}", shown)
    expect read_file("plants.json")?.count("synonym_of") == links_in_sample
  })
}

test "Alt-B still goes back a word in a field, and Home to its start" {
  scenarios.run(main, autostart: false, () => {
    write_file("plants.json", sample)
    herbarium = start_on_terminal()
    send_apart(herbarium, ["isoetes\raBotanic Garden", alt("b"), "old ", home])
    press(herbarium, "The \r\r", "Duplicates    The Botanic old Garden")
  })
}

test "Alt keys that edit by words are taken at face value if each arrives alone" {
  scenarios.run(main, autostart: false, () => {
    write_file("plants.json", sample)
    herbarium = start_on_terminal()
    press(herbarium, "isoetes\rdpoa annua\r", "Determine H0005 as Poa annua")
    send_apart(herbarium, ["A. Ng", alt("b"), alt("d"), "Ross", alt(backspace), "Bo"])
    press(herbarium, "\r\r", "Poa annua, by A. Bo, ")
    expect read_file("plants.json")?.contains(`"determiner": "A. Bo"`) == true
  })
}

test "an Alt key with no use counts as Esc and that key, and holds up saves until Ctrl-G" {
  question = "Delete the name Poa anua?"
  scenarios.run(main, autostart: false, () => {
    write_file("plants.json", sample)
    herbarium = start_on_terminal()
    press(herbarium, "poa anua\rc", "Synonym chain")
    press(herbarium, alt("x"), question)
    expect not screen(herbarium).contains("Synonym chain")

    press(herbarium, "y", "Not saved: some keys ran together.")
    expect screen(herbarium).contains(question) and read_file("plants.json") == sample.utf8_lossy()
    press(herbarium, "{allow_saves}y", "Deleted Poa anua.")
  })
}

// Each of these would save something that the user didn't mean, if it were read the wrong way.
test "after keys that could be others, nothing is saved until Ctrl-G" {
  arrivals: List<Text> = each(
    ["{escape}Osaxifraga\r\r"],
    ["{escape}basella\r\r"],
    ["aK{escape}dpoa\r\r"],
    ["aK{escape}OPHRYS\r\r"],
    ["aK{escape}[sic]\r\r"],
    ["aK", alt("s"), "\r"],
  )

  scenarios.run(main, autostart: false, () => {
    write_file("plants.json", sample)
    herbarium = start_on_terminal()
    press(herbarium, "isoetes\r", "1 specimen")
    send_apart(herbarium, arrivals)
    expect screen(herbarium).contains("Not saved: some keys ran together.")
    type_by_hand(herbarium, "\r\r\r")
    expect read_file("plants.json") == sample.utf8_lossy()
    type_by_hand(herbarium, "{allow_saves}\r")
    expect read_file("plants.json") != sample.utf8_lossy()
  })
}

// Had the user waited, those keys would have gone to their shell.
test "what's typed behind a Ctrl-Z during a save isn't taken as commands afterwards" {
  waits_for_another = each(false, true)
  scenarios.run(main, autostart: false, () => {
    write_file("plants.json", sample)
    herbarium = start_on_terminal()
    press(herbarium, "isoetes\raNY\r", "New duplicate of H0005")
    set_disk_fault(:slow(2s))
    if waits_for_another { type_by_hand(start_on_terminal(), "Z{add_as_new}") }
    type_by_hand(herbarium, "\r{suspend}ls\r")
    wait(10s)
    herbarium.signal(:cont)
    wait(10s)
    expect read_file("plants.json") is some(saved)
      and saved.count(`"NY"`) == 2
      and saved.count("synonym_of") == links_in_sample
  })
}
