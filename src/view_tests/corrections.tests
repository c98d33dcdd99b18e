// Correcting and withdrawing entries, and the notes that this leaves.
import /src/entries
import /src/storage
import /test/keystrokes { add_as_new, backspace, clear_field, escape, find, left, list_all }
import /test/samples { sample }
import ./helpers/actions { sign }
import ./helpers/records { links_in, saved_dossier, saved_entries }
import ./helpers/screens { corrections_in, dialog_lines, history_dates, listed }
import ./helpers/users { User, disk_with_sample }

with Fs, Disk, FileInfo, FileControl = disk_with_sample()

// A user who has chosen an entry saves at their next turn, so that the other can cut in.
type Turn = choose(row: u8, withdraws: Bool) | add_twin

fn check_turns(turns: [(Bool, Turn)]) {
  var users = [User.new(), User.new()]
  var chosen: List<(entries.Dossier, Size, Bool)?> = [none, none]
  for edit user in users { user.press(list_all) }

  // Both users start with an entry chosen, and end by saving any that they have.
  first: List<(Bool, Turn)> = [(true, :choose(3, false)), (false, :choose(2, true))]
  for (is_first, turn) in first + turns + [(true, :add_twin), (false, :add_twin)] {
    who = if is_first { 0 } else { 1 }
    edit user = users[who]
    before = saved_dossier("H0001")
    if chosen[who].take() is some((shown, at, withdraws)) {
      edits = if shown.entries[at] is :determination(_) { "\rX\r\r" } else { "X\rX\r" }
      user.press(if withdraws { sign } else { "{edits}{sign}" })
      clashes = not withdraws
        and shown.entries[at] is :duplicate(sheet)
        and before.entries.any(entry => {
          entry.label() == "Duplicate: {sheet.institution}X ({sheet.barcode}X)"
        })

      is_accepted = shown == before and not clashes
      expect_only_change(before, saved_dossier("H0001"), if is_accepted { at } else { none })
      if user.app.dialog is not none { user.press(escape) }
      continue
    }

    match turn {
      :choose(row, wants_to_withdraw) => {
        at = row % before.entries.size
        withdraws = wants_to_withdraw and at > 0
        user.press("e{"j".repeat(at)}{if withdraws { "w" } else { "\r" }}")
        chosen[who] = (before, at, withdraws)
      }
      :add_twin => user.press("aNY\r\r")
    }
  }
}

fn expect_only_change(before: entries.Dossier, after: entries.Dossier, changed: Size?) {
  at = changed else {
    expect after == before
    return
  }

  note = after.notes.last() else panic("no note was saved")
  expect after.notes == before.notes + [note] and note.was == before.entries[at]
  var expected = copy before.entries
  if note.became is some(entry) { expected[at] = entry } else { _ = expected.remove(at) }
  expect after.entries == expected
}

test "a specimen's entries are listed, and each form starts from the present values" {
  var user = User.new()
  user.press("{list_all}e")
  expect user.choices() == [
    "Collector: E. Marsh 412. Locality: Wet meadow near Concord",
    "Determination: Aster novae-angliae, by E. Marsh, 1911-09-20",
    "Duplicate: K (K000101)",
    "Duplicate: NY",
  ]

  keys = each("kkk\r\r\r", "kk\r\r\r\r", "k\r\r\r", "\r\r\r")
  expect user.press(keys + sign).contains("Nothing was changed.")
  expect user.app.dialog is some(:form(_)) and Fs.files["plants.json"] == sample
}

test "a mistyped determination is corrected, and its note outlasts the misspelled name" {
  var user = User.new()
  user.press("{list_all}jjdpoa anua\rL. Berg\r{clear_field}2019-05-05\r")
  user.press("ejjj\r{clear_field}poa annua\r\r{clear_field}1919-05-05\rA. Ng\rmisread slip\r")
  expect user.selection().contains("H0003   Symphyotrichum puniceum")
  expect history_dates(user.press("h")) == ["2003-06-11", "1952-10-02", "1919-05-05"]
  expect user.press("q/poa anua\r").contains("No specimens.")
  expect user.press("xy").contains("Deleted Poa anua.")

  var next_day = User.new()
  expect corrections_in(next_day.press("{list_all}jjh")) == [
    "2027-01-07 Corrected by A. Ng: misread slip",
    "Was Determination: Poa anua, by L. Berg, 2019-05-05",
    "Became Determination: Poa annua, by L. Berg, 1919-05-05",
  ]
}

test "a locality is corrected only if it differs by more than spaces" {
  var user = User.new()
  screen = user.press("{list_all}jjjjje\r\r{clear_field}Herbarium  car park\r{sign}")
  expect screen.contains("Nothing was changed.") and Fs.files["plants.json"] == sample

  screen_after = user.press("\t\t{clear_field}Herbarium courtyard\r\r\r")
  expect screen_after.contains("Corrected the entry.") and not screen_after.contains("has left")
  expect user.selection().contains("H0006")
  expect corrections_in(user.press("h")) == [
    "2027-01-07 Corrected by A. Ng",
    "Was Collector: R. Núñez 305. Locality: Herbarium car",
    "park",
    "Became Collector: R. Núñez 305. Locality: Herbarium",
    "courtyard",
  ]
}

test "a correction is refused if it leaves a blank where a new record can't" {
  (keys, field) = each(
    ("j\r\r{clear_field}\r\r{sign}", "determiner"),
    ("jj\r{clear_field}\r\r{sign}", "institution"),
    ("\rX\r\r \u{200b}\r\r", `name in "Corrected by"`),
  )

  var user = User.new()
  expect user.press("{list_all}e{keys}").contains("The {field} can't be blank.")
  expect user.app.dialog is some(:form(_)) and Fs.files["plants.json"] == sample
}

test "the last corrector is remembered, but not the reason or a corrected determiner" {
  var user = User.new()
  user.press("{list_all}ej\r\r Jr\r\rA. Ng\rmisread\r")
  expect dialog_lines(user.press("je\r")).has("Corrected by A. Ng")
  expect dialog_lines(user.press("")).has("Reason optional") and user.app.last_determiner == ""
}

test "a specimen that's corrected to a new name leaves the old name's list" {
  var user = User.new()
  screen = user.press("sym nov\rej\r{clear_field}Carex nigra{add_as_new}\r\r{sign}")
  expect screen.contains("H0001 has left the list.") and listed(screen) == "H0002 H0003"
  expect listed(user.press("/carex\r")) == "H0001"
}

test "a corrected determination keeps its place in a tie, and a withdrawn one no longer counts" {
  var user = User.new()
  screen = user.press("{list_all}jej\r\r\r{clear_field}1984-03-15\r{sign}")
  expect screen.contains("Latest det.   Virgulus novae-angliae")

  var next_day = User.new()
  expect next_day.press("{list_all}j").contains("Latest det.   Virgulus novae-angliae")
  expect dialog_lines(next_day.press("ejjw"))[0]
    == "Determination: Virgulus novae-angliae, by L. Berg, 1984-03-15"
  next_day.press(sign)
  expect next_day.selection().contains("H0002   Symphyotrichum puniceum")

  history = next_day.press("h")
  expect history_dates(history) == ["1984-03-15"]
  expect corrections_in(history).filter(line => line.starts_with("2027"))
    == ["2027-01-07 Withdrawn by A. Ng", "2027-01-07 Corrected by A. Ng"]
  expect listed(next_day.press("q/sym nov\r")) == "H0001 H0003"
  expect next_day.text_where(style => style.dim).contains("H0003")
}

test "a withdrawal has to be signed, and the screen says when the specimen leaves the list" {
  var user = User.new()
  expect user.press("isoetes\rejw\r\r").contains(`The name in "Corrected by" can't be blank.`)
  expect Fs.files["plants.json"] == sample

  screen = user.press("\t{sign}")
  expect screen.contains("No specimens.") and screen.contains("H0005 has left the list.")
  user.press("{find}H0005\r")
  expect user.selection().contains("H0005   (undetermined)")
  expect corrections_in(user.press("h")).count(line => line.starts_with("2027")) == 1
}

test "a collector and locality can't be withdrawn, and Esc cancels a withdrawal" {
  var user = User.new()
  expect not user.press("{list_all}ew").contains("ithdraw")
  expect user.press("jwA. Ng\r").contains("Withdraw this entry of H0001")
  user.press(escape)
  expect user.app.dialog is none and Fs.files["plants.json"] == sample
}

test "a duplicate clashes with others but not itself, and a withdrawn one is free again" {
  var user = User.new()
  move_sheet = "{find}H0002\rejjj\r{clear_field}K\rK000101\r{sign}"
  expect user.press(move_sheet).contains("K (K000101) is already a duplicate of H0001.")
  expect user.app.dialog is some(:form(_)) and Fs.files["plants.json"] == sample

  user.press(escape)
  expect user.press("kejj\r\r{clear_field}k000101\r{sign}")
    .contains("Duplicates    K (k000101), NY")
  expect user.press("ejjw{sign}").contains("Duplicates    NY ")
  expect user.press("{find}K000101\r").contains("No sheet has the barcode K000101.")

  user.press(escape)
  expect user.press(move_sheet).contains("Corrected the entry.")
  user.press("k{find}K000101\r")
  expect user.selection().contains("H0002")
  expect saved_entries("H0001")[2..] == ["Duplicate: NY"] and saved_dossier("H0001").notes.size == 2
}

test "a correction is saved along with others' changes to other specimens and to links" {
  var ann = User.new(), bo = User.new()
  ann.press("{list_all}e\r\r, Mass.")
  bo.press("{list_all}jjjaP\rP0042\rnH0007\r\r\r/poa anua\rspoa annua\r")
  expect ann.press("\r{sign}").contains("Corrected the entry.")
  expect saved_entries("H0001")[0].ends_with("Concord, Mass.")
  expect saved_entries("H0004").has("Duplicate: P (P0042)") and saved_entries("H0007").size == 1
  expect links_in(storage.load("plants.json").current)["Poa anua"] == "Poa annua"

  ann.press(find)
  bo.press("/{list_all}nH0008\r\r\r")
  ann.press("H0008\r")
  expect ann.selection().contains("H0008")
}

test "sinking a determination's own name doesn't stop its correction" {
  var ann = User.new(), bo = User.new()
  ann.press("isoetes\rej\r\r Jr\r\r")
  bo.press("isoetes\rspoa annua\r")
  expect ann.press(sign).contains("Isoëtes lacustris, by I. Lind Jr, 1979-08-09")
}

test "a correction is refused if anything about its specimen has changed, and can be tried again" {
  var ann = User.new(), bo = User.new()
  (before, after) = each(
    ("", "jj\r\r2\r{sign}"),
    ("jj\r\r2\r", sign),
    // Adding a name reads the file, but doesn't show the entries again.
    ("j\r{clear_field}Carex nigra", "{add_as_new}\r\r{sign}"),
  )

  ann.press("{list_all}e{before}")
  bo.press(
    list_all + each(
      "aP\r\r",
      "dpoa annua\rBo\r\r",
      "e\rX\r\r{sign}",
      "e\rX\r\r{sign}e\r{backspace}\r\r{sign}",  // Only the notes are left to show for this.
    )
  )

  saved_by_bo = saved_dossier("H0001")
  screen = ann.press(after)
  expect screen.contains("Not saved: H0001 has meanwhile been changed.")
  expect saved_dossier("H0001") == saved_by_bo and ann.choices() == saved_entries("H0001")
  expect ann.press("\r\r2\r\r\r").contains("Corrected the entry.")
}

test "the entries are listed as the file now has them" {
  var ann = User.new(), bo = User.new()
  ann.press(list_all)
  bo.press("{list_all}aP\r\r")
  expect ann.press("e").contains("Duplicate: P")

  ann.press("\rX\r\r")
  edited = sample.replace("H0001", "H0007")
  Fs.write_file("plants.json", edited)
  expect ann.press(sign).contains("There's no specimen H0001.")
  expect Fs.files["plants.json"] == edited

  expect bo.press("e").contains("There's no specimen H0001.") and bo.app.dialog is none
}

test "two users who withdraw the first of two equal determinations don't remove both" {
  var ann = User.new()
  ann.press("{list_all}daster novae-angliae\rE. Marsh\r{clear_field}1911-09-20\r")
  var bo = User.new()
  ann.press("ejw")
  expect bo.press("{list_all}ejw{sign}").contains("Withdrew the entry.")

  expect ann.press(sign).contains("Not saved")
  expect ann.choices().count(line => line.starts_with("Determination")) == 1
  expect saved_entries("H0001").count(line => line.starts_with("Determination")) == 1
  expect saved_dossier("H0001").notes.size == 1
}

test "a withdrawal that may have been saved isn't made again by a second Enter" {
  var user = User.new()
  user.press("{list_all}aNY\r\rejjjwA. Ng\r")
  Fs.syncs_before_failure = 1  // The new file's sync works, and its folder's doesn't.
  expect user.press("\r").contains("This may or may not have been saved.")
  expect user.press("\r").contains("H0001 has meanwhile been changed.")
  expect saved_entries("H0001").last() == "Duplicate: NY" and saved_dossier("H0001").notes.size == 1
}

test "nobody's correction touches an entry that they didn't choose, or goes without a note" (
  turns: List<(Bool, Turn)>,
) {
  set_time_limit(120s)
  check_turns(turns)
}

test "of two equal duplicates, only one can be corrected to a given sheet" {
  turns: List<Turn> = [:add_twin, :add_twin, :choose(2, false), :add_twin, :choose(3, false)]
  check_turns(turns.map(turn => (false, copy turn)))
}
