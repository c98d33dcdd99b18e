// These tests type into the view, with no terminal, and start from the sample collection.
import io
import tasks
import ./storage
import /test/keystrokes { add_as_new, clear_field, down, escape, list_all, paste }
import /test/samples { sample }
import ./view_tests/helpers/actions { Edit, Errand, Mishap, every_errand, sign }
import ./view_tests/helpers/records { links_in }
import ./view_tests/helpers/screens { listed, unwrapped }
import ./view_tests/helpers/users { User, disk_with_sample }

with Fs, Disk, FileInfo, FileControl = disk_with_sample()

test "a change that can't be saved isn't shown, and can be tried again" {
  var user = User.new()
  Fs.free_bytes = 0
  screen = user.press("Carex nigra{add_as_new}")
  expect screen.contains("Couldn't save") and screen.contains("No name matches.")
  expect Fs.files["plants.json"] == sample

  Fs.free_bytes = 1 << 20
  expect user.press(add_as_new).contains("Added the name.")
}

test "a file that has been damaged since it was opened isn't overwritten" {
  var user = User.new()
  Fs.files["plants.json"] = copy "shopping list".bytes
  expect user.press("Carex nigra{add_as_new}").contains("Couldn't save: The file isn't a valid")
  expect Fs.files["plants.json"] == "shopping list"
}

test "a file that has been moved since it was opened isn't started afresh" {
  Fs.files["plants.json"] =
    copy each(`{"names": [{"name": "A"}]}`, `{"specimens": [{"barcode": "H1"}]}`).bytes
  var user = User.new()
  _ = Fs.files.swap_remove("plants.json")
  expect user.press("Carex nigra{add_as_new}").contains("Couldn't save: The file has been moved")
  expect not Fs.files.has("plants.json")
}

test "a save that fails after the file was replaced says that it may have worked" {
  var user = User.new()
  user.press("{list_all}aNY\r")
  Fs.syncs_before_failure = 1  // The new file's sync works, and its folder's doesn't.
  screen = user.press("\r")
  expect Fs.files["plants.json"].utf8_lossy().count(`"NY"`) == 2
  expect screen.contains("This may or may not have been saved.")
}

test "whichever call to the disk fails, what the screen says about the save is true" {
  set_time_limit(120s)
  attempt = each(Edit.all)
  var user = User.new()
  user.press(attempt.all_but_last_key())
  calls_that_work = each(0..=40)
  Fs.failing_calls = [calls_that_work]
  screen = user.press(attempt.last_key)

  is_in_file = Fs.files["plants.json"] != sample
  expect screen.contains(if is_in_file { attempt.success } else { "Couldn't save" })
    or screen.contains("This may or may not have been saved.")

  // A save makes fewer calls than this, so each of them gets its turn to fail.
  if calls_that_work == 40 { expect screen.contains(attempt.success) }
}

test "while the file can't be read, no change is made and no record leaves the screen" {
  attempt = each(Edit.all)
  var user = User.new()
  user.press(attempt.all_but_last_key())
  shown = links_in(user.app.catalog.collection)
  each(Mishap.all).happen()
  files = copy Fs.files

  expect user.press(attempt.last_key).contains("Couldn't save")
  expect Fs.files == files and links_in(user.app.catalog.collection) == shown

  Fs.files["plants.json"] = copy sample
  Fs.denied = []
  expect user.press(attempt.last_key).contains(attempt.success)
}

test "a file that's edited to have one sheet twice while it's open isn't overwritten" {
  var user = User.new()
  repeated = `"duplicates": [{"institution": "S", "barcode": "s07-114"}]`
  edited = sample.replace(`"H0005",`, `"H0005", ` + repeated + ",")
  Fs.files["plants.json"] = edited
  expect user.press("Zea mays{add_as_new}").contains("Couldn't save")
  expect Fs.files["plants.json"] == edited
}

test "someone who only browses sees others' changes" {
  var ann = User.new(), bo = User.new()
  ann.press("poa annua")
  bo.press("poa anua\rspoa annua\r/{list_all}jjjjjdpoa anua\rBo\r\r")
  expect ann.press("\r").contains("H0006   Poa annua")

  ann.press("/")
  bo.press("/Zea mays{add_as_new}")
  ann.press("zea")
  expect ann.selection().contains("Zea mays")
}

// Each way to make the screen read the file, starting from the sample. The `last_key` does it.
table Look     | keys: Str   | last_key: Str {
  new_search   | "isoetes\r" | "/"
  last_search  | "isoetes\r" | escape
  clear        | "zzz"       | escape
  first_letter | ""          | "i"
  first_paste  | ""          | paste("iso")
  after_space  | " "         | "i"
  open_name    | "isoetes"   | "\r"
  open_all     | ""          | list_all
}

test "each way of looking shows a name as it now is, and writes nothing" {
  look = each(Look.all)
  var ann = User.new(), bo = User.new()
  ann.press(look.keys)
  bo.press("isoetes\rsCalamaria lacustris{add_as_new}")
  changes = Fs.changes_tried
  screen = ann.press(look.last_key)
  expect ["= ", "H0005   "].any(lead => screen.contains("{lead}Calamaria lacustris"))
  expect not screen.contains("out of date") and Fs.changes_tried == changes
}

test "a file that has been moved away can still be browsed, with a warning until it's back" {
  var user = User.new()
  io.rename("plants.json", "away.json")
  screen = user.press(list_all)
  expect listed(screen) == "H0001 H0002 H0003 H0004 H0005 H0006"
  expect screen.contains("What's shown may be out of date. The file has been moved or deleted.")
  expect user.press("j").contains("out of date") and not Fs.files.has("plants.json")

  io.rename("away.json", "plants.json")
  screen_after = user.press("/{list_all}")
  expect listed(screen_after) == listed(screen) and not screen_after.contains("out of date")
}

test "while the file can't be read, each way of looking keeps the records and says why" {
  look = each(Look.all)
  var user = User.new()
  user.press(look.keys)
  shown = links_in(user.app.catalog.collection)
  mishap = each(Mishap.all)
  mishap.happen()
  changes = Fs.changes_tried

  reason = match mishap {
    :removed => "moved or deleted"
    :emptied | :cut_short => "isn't a valid collection"
    :forbidden => "denied"
  }

  for keys in [look.last_key, escape, list_all] {
    screen = user.press(keys)
    expect screen.contains("may be out of date") and screen.contains(reason)
  }

  expect links_in(user.app.catalog.collection) == shown and Fs.changes_tried == changes
}

test "a save that works ends the warning" {
  var user = User.new()
  Mishap.removed.happen()
  expect user.press("{list_all}aNY\r").contains("out of date")
  Fs.files["plants.json"] = copy sample
  expect not user.press("\rj").contains("out of date")
}

test "a new collection gets no warning until it has had a file, even an empty one" {
  Mishap.removed.happen()
  var user = User.new()
  for keys in ["a", escape, list_all, "/"] { expect not user.press(keys).contains("out of date") }
  expect not Fs.files.has("plants.json")

  Fs.files["plants.json"] = copy `{}`.bytes
  expect not user.press(escape).contains("out of date")
  Mishap.removed.happen()
  expect user.press(list_all).contains("out of date")
}

type Happening = edited(Edit) | mishap(Mishap) | restored | paused | looked(is_all: Bool)

test "a list that has just opened shows what's in the file, or else warns" (
  happenings: List<Happening>,
) {
  set_time_limit(120s)
  var visitor = User.new()
  for happening in happenings + [Happening.looked(true)] {
    match happening {
      :edited(made) => {
        var curator = User.new() catch _ { continue }
        curator.press(made.all_keys())
      }
      :mishap(mishap) => mishap.happen()
      :restored => {
        Fs.denied = []
        Fs.write_file("plants.json", sample)
      }
      :paused => _ = tasks.sleep(1m)
      :looked(is_all) => {
        has_names = visitor.app.search.highlighted() is not none
        screen = visitor.press(if has_names and not is_all { "\r" } else { list_all })
        saved = (if Fs.files.has("plants.json") {
          storage.load("plants.json").current
        } else {
          none
        }) catch _ {
          none
        }

        expect screen.contains("out of date") == (saved is none)
        if saved is some(records) {
          expect summary(visitor.app.catalog.collection) == summary(records)
        }

        visitor.press(escape)
      }
    }
  }
}

// Each kind of `Edit` alters this.
fn summary(records: Collection) -> (Map<Text, Text>, List<Int>) {
  specimens = records.specimens.by_id.size()
  (
    links_in(records),
    [specimens, records.duplicates.size(), records.annotations.size(), records.notes.size()],
  )
}

test "a sheet that's pasted with an invisible character is still the same sheet" {
  mark = each("\u{200b}", "\u{ad}", "\u{200e}", "\u{2060}", "\u{feff}")
  (institution, barcode) = each(
    ("K", "K000101_"),
    ("K", "K000_101"),
    ("K", "_K000101"),
    ("_K", "K000101"),
    ("K_", "K000101"),
  )

  var user = User.new()
  user.press("{list_all}ja{paste(institution.replace("_", mark))}\r")
  screen = user.press("{paste(barcode.replace("_", mark))}\r")
  expect screen.contains("K (K000101) is already a duplicate of H0001.")
  expect screen.contains("New duplicate of H0002") and Fs.files["plants.json"] == sample
}

test "a name that's pasted with a soft hyphen is found, and isn't added again" {
  var user = User.new()
  user.press(paste("Symphyo\u{ad}trichum puniceum") + add_as_new)
  expect user.selection().contains("Symphyotrichum puniceum") and Fs.files["plants.json"] == sample
  expect listed(user.press("\r")) == "H0002 H0003"
  dimmed = user.text_where(style => style.dim)
  expect dimmed.contains("H0002") and not dimmed.contains("H0003")

  screen = user.press("/" + paste("symphyo\u{ad}tri"))
  expect screen.contains("│Symphyotrichum novae-angliae")
    and screen.contains("│Symphyotrichum puniceum")
}

test "an invisible character makes no new specimen or name, but is saved with its text" {
  var user = User.new()
  user.press(paste("\u{200b}") + add_as_new)
  expect user.press("{list_all}n{paste("\u{feff}H0001")}\r\r\r")
    .contains("already a specimen H0001.")
  user.press(escape)
  expect user.press("n{paste("\u{200b}")}\r\r\r").contains("The barcode can't be blank.")
  expect Fs.files["plants.json"] == sample

  user.press(escape)
  expect user.press("nH0007\r\r{paste("Kuh\u{200c}sar")}\r").contains("Added H0007")
  expect Fs.files["plants.json"].contains("Kuh\u{200c}sar")
}

// Each screen that searches, sorts or lists names, barcodes or sheets, with its styles.
fn browse() -> List<List<List<tui.Run>>> {
  var user = User.new()
  ["", "a", "n a", "\r", "/chamaenerion\rc", "q/{list_all}", "j", "/poa an"].map(keys => {
    user.session.send_keys(keys)
    user.frame().runs()
  })
}

test "an invisible character in the file changes nothing that's found, marked or put in order" {
  set_time_limit(120s)
  plain = browse()
  word = each("Aster novae", "Chamerion", "Epilobium", "Poa annua", "H0001", "H0004", "K000101")
  at = each(0, 1, 4)
  (before, some(after)) = sample.utf8_lossy().cut_text(word) else panic("it's in the sample")
  Fs.files["plants.json"] = "{before}{word[..at]}\u{200b}{word[at..]}{after}".into_bytes()
  expect browse() == plain
}

test "a duplicate whose barcode is invisible is shown as having none" {
  var user = User.new()
  expect user.press("{list_all}aNY\r{paste("\u{200b}")}\r")
    .contains("Duplicates    K (K000101), NY, NY ")
}

test "a correction's warning is in view on a small terminal" {
  var user = User.new((40, 10))
  expect user.press("{list_all}ej\r\r\r{clear_field}2911-09-20\r{sign}")
    .contains("is in the future.")
}

type Columns = Int where 1 <= it <= 100
type Rows = Int where 1 <= it <= 30

test "whatever keys two users press, neither crashes and the file stays valid" (
  choices: List<(Bool, u8)>,
  size: (Columns, Rows),
) {
  var users = [User.new(size), User.new()]
  for edit user in users { user.press("\r") }
  for (is_first, choice) in choices {
    edit user = users[if is_first { 0 } else { 1 }]
    events = user.session.active_events()
    user.session.send_event(events[choice % events.size])
    _ = user.frame()
  }

  _ = storage.load("plants.json")
}

test "a short terminal gives its rows to the list of specimens" {
  var user = User.new((60, 12))
  expect listed(user.press("sym nov\r")) == "H0001 H0002 H0003"
}

// Each list of names, by the keys that open it with nothing typed.
table NameList | keys: Str {
  first_screen | ""
  sinking      | "isoetes\rs"
  determining  | "isoetes\rd"
  correcting   | "isoetes\rej\r{clear_field}"
}

test "long names that begin alike are each shown in full, in every list and in the form" {
  start = "Dactylorhiza majalis (Rchb.) P.F.Hunt & Summerh. subsp. traunsteinerioides"
  names = [
    "{start} (Pugsley) R.M.Bateman & Denholm",
    "{start} var. eborensis (Godfery) R.M.Bateman & Denholm",
    "{start} var. francis-drucei (Wilmott) R.M.Bateman & Denholm",
    "{start} var. {"longissima ".repeat(11).trim()}",
  ]

  expect names[3].char_count() == 200
  for name in names { _ = storage.save("plants.json", :add_name(name)) }
  list = each(NameList.all)
  at = each(0..names.size)
  var user = User.new()
  user.press("{list.keys}dactyl{down.repeat(at)}")
  expect unwrapped(user.selection()) == unwrapped(names[at])
  if list is :determining | :correcting {
    expect user.press("\r").contains("Determiner")
      and user.dialog_text().contains(unwrapped(names[at]))
  }
}

// An accent that's typed separately takes no column, and 草 takes two.
table Letter | text: Str {
  plain      | "m"
  accented   | "e\u{308}"
  wide       | "草"
  hyphenated | "f-"
}

type WordLength = Int where 1 <= it <= 80
type Words = List<(Letter, WordLength)> where 1 <= it.size <= 4

// Repeats the words, after a digit to search by, up to so many characters.
fn long_name(digit: Int, words: Words, length: Size) -> Text {
  phrase = words.map(((letter, count)) => letter.text.repeat(count)).join(" ")
  chars = "{digit}{"{phrase} ".repeat(length)}".char_list()[..length - 1].map(char => "{char}")
  chars.join("") + "z"
}

type NameLength = Int where 2 <= it <= 200

// The open name is a synonym, and it and its link are as long as the name that's picked.
fn check_name_can_be_read(words: Words, length: NameLength, size: (Int, Int), list: NameList) {
  [open, link, wanted, new] = [1, 2, 3, 4].map(digit => long_name(digit, words, length))[..] else {
    panic("there are four")
  }

  names = [
    "\{\"name\": \"{open}\", \"synonym_of\": \"{link}\"}",
    "\{\"name\": \"{link}\"}",
    "\{\"name\": \"{wanted}\", \"synonym_of\": \"Chamerion angustifolium\"}",
  ]

  renamed = sample.replace(`{"name": "Isoëtes lacustris"}`, names.join(","))
  Fs.write_file("plants.json", renamed.replace("Isoëtes lacustris", open))
  var user = User.new(size)
  user.press("{list.keys.replace("isoetes", "1")}{down}{down}")
  expect unwrapped(user.selection()).starts_with(unwrapped(wanted))
  if list is :sinking {
    expect user.dialog_text().contains(unwrapped(open))
    expect user.dialog_text().contains(unwrapped(link))
  }

  // Ctrl-N picks what's typed, and Enter a name that it matches.
  for typed in [new, wanted.trim_suffix("z")] {
    screen = user.press("{clear_field}{paste(typed)}")
    shown = if list is :first_screen {
      unwrapped(screen.replace("│", ""))
    } else {
      user.dialog_text()
    }

    expect shown.contains(unwrapped(typed))
  }

  expect unwrapped(user.selection()).starts_with(unwrapped(wanted))
  if list is :determining | :correcting {
    expect user.press("\r").contains("Determiner")
      and user.dialog_text().contains(unwrapped(wanted))
  }
}

test "a name of up to 200 characters can be read in full before anything is saved with it" (
  words: Words,
  length: NameLength,
  extra_columns: u8,
  extra_rows: u8,
  list: NameList,
) {
  check_name_can_be_read(
    words,
    length,
    (80 + Int(extra_columns) % 64, 24 + Int(extra_rows) % 16),
    list,
  )
}

test "names that take the most rows, or just fill one, can be read in full at 80 by 24" {
  set_time_limit(120s)
  words: Words = each([(:wide, 80)], [(:plain, 35)], [(:plain, 80)])
  check_name_can_be_read(words, each(200, 35, 69, 70, 77, 78), (80, 24), each(NameList.all))
}

test "a scanner's line feed wipes no message, whichever form it ends" {
  (keys, message) = each(
    ("{list_all}aK\rK000101", "K (K000101) is already a duplicate of H0001."),
    ("{list_all}aK\rK000102", "Added the duplicate."),
  )

  var user = User.new()
  expect user.press("{keys}\r\n").contains(message)
}

test "a small window shows the selected specimen's row" {
  var user = User.new(each((40, 8), (40, 10), (40, 12), (80, 8)))
  expect listed(user.press("aster nov\r")).contains("H0001")
  expect listed(user.press("j")).contains("H0003")
}

test "a small window shows the selected specimen's row under the warning" {
  var user = User.new(each((40, 8), (80, 10)))
  Mishap.removed.happen()
  screen = user.press("aster nov\r")
  expect listed(screen).contains("H0001") and screen.contains("What's shown may be out of date.")
}

// Expects whatever the next key would act on, and each message, to be on the screen. A message that
// takes more than 3 rows may be cut.
fn User.expect_nothing_hidden(edit self) {
  screen = @frame().text()
  in_dialog = @app.dialog is not none
  shown = if in_dialog { @dialog_text() } else { unwrapped(screen) }
  if @app.notice is some(notice) {
    expect shown.contains(unwrapped(notice.message().first_bytes(60)))
  }

  if in_dialog {
    if @app.dialog is some(:entries(_, _) | :choose_match(_, _)) { expect @selection() != "" }
    if @app.dialog is some(:choose_name(_, list))
        and list.highlighted() is not none
        and @app.notice is none {
      expect @selection() != ""
    }

    return
  }

  if @app.warning is not none { expect screen.contains("What's shown may be out of date.") }
  if @app.page?.specimen() is some(specimen) {
    expect @selection().starts_with(@app.catalog.collection.specimens.at(specimen).barcode)
  }

  if @app.page is none and @app.search.highlighted() is not none { expect @selection() != "" }
}

type Move = errand(Errand) | edited(Edit) | mishap(Mishap) | next_specimen | next_name
type Moves = List<Move> where it.size <= 6
type ColumnsFrom40 = Int where 40 <= it <= 100
type RowsFrom8 = Int where 8 <= it <= 26

fn check_nothing_is_hidden(size: (Int, Int), moves: [Move]) {
  var user = User.new(size)
  user.press("aster nov\r")
  for move in moves {
    keys: Text = match move {
      :errand(errand) => errand.keys()
      :edited(made) => "/{made.all_keys()}"
      :mishap(mishap) => {
        mishap.happen()
        "{escape}\r"
      }
      :next_specimen => "j"
      :next_name => "/a\r"
    }

    for key in keys.chars {
      user.press("{key}")
      user.expect_nothing_hidden()
    }

    if user.app.dialog is not none { user.press(escape) }
  }
}

test "from 40 by 8 up, nothing hides what's selected, a message or a warning" (
  size: (ColumnsFrom40, RowsFrom8),
  moves: Moves,
) {
  set_time_limit(120s)
  check_nothing_is_hidden(size, moves)
}

test "at 40 by 8, each change shows what's selected and what came of it, even if it can't be saved" {
  set_time_limit(120s)
  move = each(
    every_errand().map(errand => Move.errand(errand)) + Edit.all.map(made => Move.edited(made))
  )
  before: List<Move> = each([], [:mishap(:removed)], [:mishap(:cut_short)])
  check_nothing_is_hidden((40, 8), before + [move])
}

test "the reminder of the keys gives way before the heading or the first specimens do" {
  var user = User.new((each(40, 80), each(8..=14)))
  screen = user.press("sym nov\r")
  expect screen.starts_with(" Symphyotrichum novae-angliae\n Accepted name\n")
  expect listed(screen) == "H0001 H0002 H0003"
}
