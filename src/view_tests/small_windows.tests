// What a small terminal shows, and what gives way first.
import /test/keystrokes { clear_field, escape, list_all }
import ./helpers/actions { Edit, Errand, Mishap, every_errand, sign }
import ./helpers/screens { dialog_lines, listed, unwrapped }
import ./helpers/users { User, disk_with_sample }

with Fs, Disk, FileInfo, FileControl = disk_with_sample()

type Move = errand(Errand) | edited(Edit) | mishap(Mishap) | next_specimen | next_name
type Moves = List<Move> where it.size <= 6
type ColumnsFrom40 = Int where 40 <= it <= 100
type RowsFrom8 = Int where 8 <= it <= 26

// Expects whatever the next key would act on, and each message, to be on the screen. A message that
// takes more than 3 rows may be cut.
fn User.expect_nothing_hidden(edit self) {
  screen = @frame().text()
  in_dialog = @app.dialog is not none
  shown = if in_dialog { @dialog_text() } else { unwrapped(screen) }
  prompt_notice = if @app.dialog is some(:find(prompt)) { copy prompt.notice } else { none }
  for notice in [copy @app.notice, prompt_notice] {
    expect shown.contains(unwrapped(notice?.message().first_bytes(60) else ""))
  }

  if in_dialog {
    if @app.dialog is some(:entries(_, _) | :choose_match(_, _)) { expect @selection() != "" }
    if @app.dialog is some(:choose_name(_, list))
        and list.highlighted() is not none
        and @app.notice is none {
      expect @selection() != ""
    }

    return
  }

  if @app.warning is not none { expect screen.contains("What's shown may be out of date.") }
  if @app.page?.specimen() is some(specimen) {
    expect @selection().starts_with(@app.catalog.collection.specimens.at(specimen).barcode)
  }

  if @app.page is none and @app.search.highlighted() is not none { expect @selection() != "" }
}

fn check_nothing_is_hidden(size: (Int, Int), moves: [Move]) {
  var user = User.new(size)
  user.press("aster nov\r")
  for move in moves {
    keys: Text = match move {
      :errand(errand) => errand.keys()
      :edited(made) => "/{made.all_keys()}"
      :mishap(mishap) => {
        mishap.happen()
        "{escape}\r"
      }
      :next_specimen => "j"
      :next_name => "/a\r"
    }

    for key in keys.chars {
      user.press("{key}")
      user.expect_nothing_hidden()
    }

    if user.app.dialog is not none { user.press(escape) }
  }
}

test "a short terminal gives its rows to the list of specimens" {
  var user = User.new((60, 12))
  expect listed(user.press("sym nov\r")) == "H0001 H0002 H0003"
}

test "a small window shows the selected specimen's row" {
  var user = User.new(each((40, 8), (40, 10), (40, 12), (80, 8)))
  expect listed(user.press("aster nov\r")).contains("H0001")
  expect listed(user.press("j")).contains("H0003")
}

test "a small window shows the selected specimen's row under the warning" {
  var user = User.new(each((40, 8), (80, 10)))
  Mishap.removed.happen()
  screen = user.press("aster nov\r")
  expect listed(screen).contains("H0001") and screen.contains("What's shown may be out of date.")
}

test "the key help gives way before the heading or the first specimens do" {
  var user = User.new((each(40, 80), each(8..=14)))
  screen = user.press("sym nov\r")
  expect screen.starts_with(" Symphyotrichum novae-angliae\n Accepted name\n")
  expect listed(screen) == "H0001 H0002 H0003"
}

test "a specimen's summary is left out of a window with fewer than 20 rows" {
  rows = each(19, 20)
  var user = User.new((80, rows))
  screen = user.press("symphyotrichum novae-angliae\r")
  expect listed(screen) == "H0001 H0002 H0003"
  expect screen.contains("Wet meadow near Concord") == (rows == 20)
}

test "below 13 rows, a form keeps its fields and its message, and leaves out its instructions" {
  rows = each(12, 13)
  var user = User.new((80, rows))
  screen = user.press("isoetes\raS\rS07-114\r")
  expect dialog_lines(screen)[..3]
    == ["Institution S", "Barcode there S07-114", "S (S07-114) is already a duplicate of H0004."]
  expect screen.contains("Enter goes to the next field") == (rows == 13)
}

test "a correction's warning is in view on a small terminal" {
  var user = User.new((40, 10))
  expect user.press("{list_all}ej\r\r\r{clear_field}2911-09-20\r{sign}")
    .contains("is in the future.")
}

test "from 40 by 8 up, nothing hides what's selected, a message or a warning" (
  size: (ColumnsFrom40, RowsFrom8),
  moves: Moves,
) {
  set_time_limit(120s)
  check_nothing_is_hidden(size, moves)
}

test "at 40 by 8, each change shows what's selected and what came of it, even if it can't be saved" {
  set_time_limit(120s)
  move = each(
    every_errand().map(errand => Move.errand(errand)) + Edit.all.map(made => Move.edited(made))
  )
  before: List<Move> = each([], [:mishap(:removed)], [:mishap(:cut_short)])
  check_nothing_is_hidden((40, 8), before + [move])
}
