// These tests type into the view, with no terminal, and start from the sample collection.
import ./storage
import /test/keystrokes { clear_field, down, escape, list_all, paste }
import /test/samples { sample }
import ./view_tests/helpers/actions { Edit, Errand, Mishap, every_errand, sign }
import ./view_tests/helpers/screens { listed, unwrapped }
import ./view_tests/helpers/users { User, disk_with_sample }

with Fs, Disk, FileInfo, FileControl = disk_with_sample()

test "a correction's warning is in view on a small terminal" {
  var user = User.new((40, 10))
  expect user.press("{list_all}ej\r\r\r{clear_field}2911-09-20\r{sign}")
    .contains("is in the future.")
}

type Columns = Int where 1 <= it <= 100
type Rows = Int where 1 <= it <= 30

test "whatever keys two users press, neither crashes and the file stays valid" (
  choices: List<(Bool, u8)>,
  size: (Columns, Rows),
) {
  var users = [User.new(size), User.new()]
  for edit user in users { user.press("\r") }
  for (is_first, choice) in choices {
    edit user = users[if is_first { 0 } else { 1 }]
    events = user.session.active_events()
    user.session.send_event(events[choice % events.size])
    _ = user.frame()
  }

  _ = storage.load("plants.json")
}

test "a short terminal gives its rows to the list of specimens" {
  var user = User.new((60, 12))
  expect listed(user.press("sym nov\r")) == "H0001 H0002 H0003"
}

// Each list of names, by the keys that open it with nothing typed.
table NameList | keys: Str {
  first_screen | ""
  sinking      | "isoetes\rs"
  determining  | "isoetes\rd"
  correcting   | "isoetes\rej\r{clear_field}"
}

test "long names that begin alike are each shown in full, in every list and in the form" {
  start = "Dactylorhiza majalis (Rchb.) P.F.Hunt & Summerh. subsp. traunsteinerioides"
  names = [
    "{start} (Pugsley) R.M.Bateman & Denholm",
    "{start} var. eborensis (Godfery) R.M.Bateman & Denholm",
    "{start} var. francis-drucei (Wilmott) R.M.Bateman & Denholm",
    "{start} var. {"longissima ".repeat(11).trim()}",
  ]

  expect names[3].char_count() == 200
  for name in names { _ = storage.save("plants.json", :add_name(name)) }
  list = each(NameList.all)
  at = each(0..names.size)
  var user = User.new()
  user.press("{list.keys}dactyl{down.repeat(at)}")
  expect unwrapped(user.selection()) == unwrapped(names[at])
  if list is :determining | :correcting {
    expect user.press("\r").contains("Determiner")
      and user.dialog_text().contains(unwrapped(names[at]))
  }
}

// An accent that's typed separately takes no column, and 草 takes two.
table Letter | text: Str {
  plain      | "m"
  accented   | "e\u{308}"
  wide       | "草"
  hyphenated | "f-"
}

type WordLength = Int where 1 <= it <= 80
type Words = List<(Letter, WordLength)> where 1 <= it.size <= 4

// Repeats the words, after a digit to search by, up to so many characters.
fn long_name(digit: Int, words: Words, length: Size) -> Text {
  phrase = words.map(((letter, count)) => letter.text.repeat(count)).join(" ")
  chars = "{digit}{"{phrase} ".repeat(length)}".char_list()[..length - 1].map(char => "{char}")
  chars.join("") + "z"
}

type NameLength = Int where 2 <= it <= 200

// The open name is a synonym, and it and its link are as long as the name that's picked.
fn check_name_can_be_read(words: Words, length: NameLength, size: (Int, Int), list: NameList) {
  [open, link, wanted, new] = [1, 2, 3, 4].map(digit => long_name(digit, words, length))[..] else {
    panic("there are four")
  }

  names = [
    "\{\"name\": \"{open}\", \"synonym_of\": \"{link}\"}",
    "\{\"name\": \"{link}\"}",
    "\{\"name\": \"{wanted}\", \"synonym_of\": \"Chamerion angustifolium\"}",
  ]

  renamed = sample.replace(`{"name": "Isoëtes lacustris"}`, names.join(","))
  Fs.write_file("plants.json", renamed.replace("Isoëtes lacustris", open))
  var user = User.new(size)
  user.press("{list.keys.replace("isoetes", "1")}{down}{down}")
  expect unwrapped(user.selection()).starts_with(unwrapped(wanted))
  if list is :sinking {
    expect user.dialog_text().contains(unwrapped(open))
    expect user.dialog_text().contains(unwrapped(link))
  }

  // Ctrl-N picks what's typed, and Enter a name that it matches.
  for typed in [new, wanted.trim_suffix("z")] {
    screen = user.press("{clear_field}{paste(typed)}")
    shown = if list is :first_screen {
      unwrapped(screen.replace("│", ""))
    } else {
      user.dialog_text()
    }

    expect shown.contains(unwrapped(typed))
  }

  expect unwrapped(user.selection()).starts_with(unwrapped(wanted))
  if list is :determining | :correcting {
    expect user.press("\r").contains("Determiner")
      and user.dialog_text().contains(unwrapped(wanted))
  }
}

test "a name of up to 200 characters can be read in full before anything is saved with it" (
  words: Words,
  length: NameLength,
  extra_columns: u8,
  extra_rows: u8,
  list: NameList,
) {
  check_name_can_be_read(
    words,
    length,
    (80 + Int(extra_columns) % 64, 24 + Int(extra_rows) % 16),
    list,
  )
}

test "names that take the most rows, or just fill one, can be read in full at 80 by 24" {
  set_time_limit(120s)
  words: Words = each([(:wide, 80)], [(:plain, 35)], [(:plain, 80)])
  check_name_can_be_read(words, each(200, 35, 69, 70, 77, 78), (80, 24), each(NameList.all))
}

test "a scanner's line feed wipes no message, whichever form it ends" {
  (keys, message) = each(
    ("{list_all}aK\rK000101", "K (K000101) is already a duplicate of H0001."),
    ("{list_all}aK\rK000102", "Added the duplicate."),
  )

  var user = User.new()
  expect user.press("{keys}\r\n").contains(message)
}

test "a small window shows the selected specimen's row" {
  var user = User.new(each((40, 8), (40, 10), (40, 12), (80, 8)))
  expect listed(user.press("aster nov\r")).contains("H0001")
  expect listed(user.press("j")).contains("H0003")
}

test "a small window shows the selected specimen's row under the warning" {
  var user = User.new(each((40, 8), (80, 10)))
  Mishap.removed.happen()
  screen = user.press("aster nov\r")
  expect listed(screen).contains("H0001") and screen.contains("What's shown may be out of date.")
}

// Expects whatever the next key would act on, and each message, to be on the screen. A message that
// takes more than 3 rows may be cut.
fn User.expect_nothing_hidden(edit self) {
  screen = @frame().text()
  in_dialog = @app.dialog is not none
  shown = if in_dialog { @dialog_text() } else { unwrapped(screen) }
  if @app.notice is some(notice) {
    expect shown.contains(unwrapped(notice.message().first_bytes(60)))
  }

  if in_dialog {
    if @app.dialog is some(:entries(_, _) | :choose_match(_, _)) { expect @selection() != "" }
    if @app.dialog is some(:choose_name(_, list))
        and list.highlighted() is not none
        and @app.notice is none {
      expect @selection() != ""
    }

    return
  }

  if @app.warning is not none { expect screen.contains("What's shown may be out of date.") }
  if @app.page?.specimen() is some(specimen) {
    expect @selection().starts_with(@app.catalog.collection.specimens.at(specimen).barcode)
  }

  if @app.page is none and @app.search.highlighted() is not none { expect @selection() != "" }
}

type Move = errand(Errand) | edited(Edit) | mishap(Mishap) | next_specimen | next_name
type Moves = List<Move> where it.size <= 6
type ColumnsFrom40 = Int where 40 <= it <= 100
type RowsFrom8 = Int where 8 <= it <= 26

fn check_nothing_is_hidden(size: (Int, Int), moves: [Move]) {
  var user = User.new(size)
  user.press("aster nov\r")
  for move in moves {
    keys: Text = match move {
      :errand(errand) => errand.keys()
      :edited(made) => "/{made.all_keys()}"
      :mishap(mishap) => {
        mishap.happen()
        "{escape}\r"
      }
      :next_specimen => "j"
      :next_name => "/a\r"
    }

    for key in keys.chars {
      user.press("{key}")
      user.expect_nothing_hidden()
    }

    if user.app.dialog is not none { user.press(escape) }
  }
}

test "from 40 by 8 up, nothing hides what's selected, a message or a warning" (
  size: (ColumnsFrom40, RowsFrom8),
  moves: Moves,
) {
  set_time_limit(120s)
  check_nothing_is_hidden(size, moves)
}

test "at 40 by 8, each change shows what's selected and what came of it, even if it can't be saved" {
  set_time_limit(120s)
  move = each(
    every_errand().map(errand => Move.errand(errand)) + Edit.all.map(made => Move.edited(made))
  )
  before: List<Move> = each([], [:mishap(:removed)], [:mishap(:cut_short)])
  check_nothing_is_hidden((40, 8), before + [move])
}

test "the reminder of the keys gives way before the heading or the first specimens do" {
  var user = User.new((each(40, 80), each(8..=14)))
  screen = user.press("sym nov\r")
  expect screen.starts_with(" Symphyotrichum novae-angliae\n Accepted name\n")
  expect listed(screen) == "H0001 H0002 H0003"
}
