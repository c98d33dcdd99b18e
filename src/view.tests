// These tests type into the view, with no terminal, and start from the sample collection.
import io
import tasks
import ./entries
import ./storage
import /test/keystrokes {
  add_as_new, backspace, clear_field, down, escape, find, left, list_all, paste,
}
import /test/samples { sample }
import ./view_tests/helpers/actions { Edit, Errand, Mishap, every_errand, sign }
import ./view_tests/helpers/records { links_in, saved_dossier, saved_entries }
import ./view_tests/helpers/screens {
  corrections_in, dialog_lines, history_dates, listed, unwrapped,
}
import ./view_tests/helpers/users { User, disk_with_sample }

with Fs, Disk, FileInfo, FileControl = disk_with_sample()

test "a change that can't be saved isn't shown, and can be tried again" {
  var user = User.new()
  Fs.free_bytes = 0
  screen = user.press("Carex nigra{add_as_new}")
  expect screen.contains("Couldn't save") and screen.contains("No name matches.")
  expect Fs.files["plants.json"] == sample

  Fs.free_bytes = 1 << 20
  expect user.press(add_as_new).contains("Added the name.")
}

test "a file that has been damaged since it was opened isn't overwritten" {
  var user = User.new()
  Fs.files["plants.json"] = copy "shopping list".bytes
  expect user.press("Carex nigra{add_as_new}").contains("Couldn't save: The file isn't a valid")
  expect Fs.files["plants.json"] == "shopping list"
}

test "a file that has been moved since it was opened isn't started afresh" {
  Fs.files["plants.json"] =
    copy each(`{"names": [{"name": "A"}]}`, `{"specimens": [{"barcode": "H1"}]}`).bytes
  var user = User.new()
  _ = Fs.files.swap_remove("plants.json")
  expect user.press("Carex nigra{add_as_new}").contains("Couldn't save: The file has been moved")
  expect not Fs.files.has("plants.json")
}

test "a save that fails after the file was replaced says that it may have worked" {
  var user = User.new()
  user.press("{list_all}aNY\r")
  Fs.syncs_before_failure = 1  // The new file's sync works, and its folder's doesn't.
  screen = user.press("\r")
  expect Fs.files["plants.json"].utf8_lossy().count(`"NY"`) == 2
  expect screen.contains("This may or may not have been saved.")
}

test "whichever call to the disk fails, what the screen says about the save is true" {
  set_time_limit(120s)
  attempt = each(Edit.all)
  var user = User.new()
  user.press(attempt.all_but_last_key())
  calls_that_work = each(0..=40)
  Fs.failing_calls = [calls_that_work]
  screen = user.press(attempt.last_key)

  is_in_file = Fs.files["plants.json"] != sample
  expect screen.contains(if is_in_file { attempt.success } else { "Couldn't save" })
    or screen.contains("This may or may not have been saved.")

  // A save makes fewer calls than this, so each of them gets its turn to fail.
  if calls_that_work == 40 { expect screen.contains(attempt.success) }
}

test "while the file can't be read, no change is made and no record leaves the screen" {
  attempt = each(Edit.all)
  var user = User.new()
  user.press(attempt.all_but_last_key())
  shown = links_in(user.app.catalog.collection)
  each(Mishap.all).happen()
  files = copy Fs.files

  expect user.press(attempt.last_key).contains("Couldn't save")
  expect Fs.files == files and links_in(user.app.catalog.collection) == shown

  Fs.files["plants.json"] = copy sample
  Fs.denied = []
  expect user.press(attempt.last_key).contains(attempt.success)
}

test "a file that's edited to have one sheet twice while it's open isn't overwritten" {
  var user = User.new()
  repeated = `"duplicates": [{"institution": "S", "barcode": "s07-114"}]`
  edited = sample.replace(`"H0005",`, `"H0005", ` + repeated + ",")
  Fs.files["plants.json"] = edited
  expect user.press("Zea mays{add_as_new}").contains("Couldn't save")
  expect Fs.files["plants.json"] == edited
}

test "someone who only browses sees others' changes" {
  var ann = User.new(), bo = User.new()
  ann.press("poa annua")
  bo.press("poa anua\rspoa annua\r/{list_all}jjjjjdpoa anua\rBo\r\r")
  expect ann.press("\r").contains("H0006   Poa annua")

  ann.press("/")
  bo.press("/Zea mays{add_as_new}")
  ann.press("zea")
  expect ann.selection().contains("Zea mays")
}

// Each way to make the screen read the file, starting from the sample. The `last_key` does it.
table Look     | keys: Str   | last_key: Str {
  new_search   | "isoetes\r" | "/"
  last_search  | "isoetes\r" | escape
  clear        | "zzz"       | escape
  first_letter | ""          | "i"
  first_paste  | ""          | paste("iso")
  after_space  | " "         | "i"
  open_name    | "isoetes"   | "\r"
  open_all     | ""          | list_all
}

test "each way of looking shows a name as it now is, and writes nothing" {
  look = each(Look.all)
  var ann = User.new(), bo = User.new()
  ann.press(look.keys)
  bo.press("isoetes\rsCalamaria lacustris{add_as_new}")
  changes = Fs.changes_tried
  screen = ann.press(look.last_key)
  expect ["= ", "H0005   "].any(lead => screen.contains("{lead}Calamaria lacustris"))
  expect not screen.contains("out of date") and Fs.changes_tried == changes
}

test "a file that has been moved away can still be browsed, with a warning until it's back" {
  var user = User.new()
  io.rename("plants.json", "away.json")
  screen = user.press(list_all)
  expect listed(screen) == "H0001 H0002 H0003 H0004 H0005 H0006"
  expect screen.contains("What's shown may be out of date. The file has been moved or deleted.")
  expect user.press("j").contains("out of date") and not Fs.files.has("plants.json")

  io.rename("away.json", "plants.json")
  screen_after = user.press("/{list_all}")
  expect listed(screen_after) == listed(screen) and not screen_after.contains("out of date")
}

test "while the file can't be read, each way of looking keeps the records and says why" {
  look = each(Look.all)
  var user = User.new()
  user.press(look.keys)
  shown = links_in(user.app.catalog.collection)
  mishap = each(Mishap.all)
  mishap.happen()
  changes = Fs.changes_tried

  reason = match mishap {
    :removed => "moved or deleted"
    :emptied | :cut_short => "isn't a valid collection"
    :forbidden => "denied"
  }

  for keys in [look.last_key, escape, list_all] {
    screen = user.press(keys)
    expect screen.contains("may be out of date") and screen.contains(reason)
  }

  expect links_in(user.app.catalog.collection) == shown and Fs.changes_tried == changes
}

test "a save that works ends the warning" {
  var user = User.new()
  Mishap.removed.happen()
  expect user.press("{list_all}aNY\r").contains("out of date")
  Fs.files["plants.json"] = copy sample
  expect not user.press("\rj").contains("out of date")
}

test "a new collection gets no warning until it has had a file, even an empty one" {
  Mishap.removed.happen()
  var user = User.new()
  for keys in ["a", escape, list_all, "/"] { expect not user.press(keys).contains("out of date") }
  expect not Fs.files.has("plants.json")

  Fs.files["plants.json"] = copy `{}`.bytes
  expect not user.press(escape).contains("out of date")
  Mishap.removed.happen()
  expect user.press(list_all).contains("out of date")
}

type Happening = edited(Edit) | mishap(Mishap) | restored | paused | looked(is_all: Bool)

test "a list that has just opened shows what's in the file, or else warns" (
  happenings: List<Happening>,
) {
  set_time_limit(120s)
  var visitor = User.new()
  for happening in happenings + [Happening.looked(true)] {
    match happening {
      :edited(made) => {
        var curator = User.new() catch _ { continue }
        curator.press(made.all_keys())
      }
      :mishap(mishap) => mishap.happen()
      :restored => {
        Fs.denied = []
        Fs.write_file("plants.json", sample)
      }
      :paused => _ = tasks.sleep(1m)
      :looked(is_all) => {
        has_names = visitor.app.search.highlighted() is not none
        screen = visitor.press(if has_names and not is_all { "\r" } else { list_all })
        saved = (if Fs.files.has("plants.json") {
          storage.load("plants.json").current
        } else {
          none
        }) catch _ {
          none
        }

        expect screen.contains("out of date") == (saved is none)
        if saved is some(records) {
          expect summary(visitor.app.catalog.collection) == summary(records)
        }

        visitor.press(escape)
      }
    }
  }
}

// Each kind of `Edit` alters this.
fn summary(records: Collection) -> (Map<Text, Text>, List<Int>) {
  specimens = records.specimens.by_id.size()
  (
    links_in(records),
    [specimens, records.duplicates.size(), records.annotations.size(), records.notes.size()],
  )
}

test "a sheet that's pasted with an invisible character is still the same sheet" {
  mark = each("\u{200b}", "\u{ad}", "\u{200e}", "\u{2060}", "\u{feff}")
  (institution, barcode) = each(
    ("K", "K000101_"),
    ("K", "K000_101"),
    ("K", "_K000101"),
    ("_K", "K000101"),
    ("K_", "K000101"),
  )

  var user = User.new()
  user.press("{list_all}ja{paste(institution.replace("_", mark))}\r")
  screen = user.press("{paste(barcode.replace("_", mark))}\r")
  expect screen.contains("K (K000101) is already a duplicate of H0001.")
  expect screen.contains("New duplicate of H0002") and Fs.files["plants.json"] == sample
}

test "a name that's pasted with a soft hyphen is found, and isn't added again" {
  var user = User.new()
  user.press(paste("Symphyo\u{ad}trichum puniceum") + add_as_new)
  expect user.selection().contains("Symphyotrichum puniceum") and Fs.files["plants.json"] == sample
  expect listed(user.press("\r")) == "H0002 H0003"
  dimmed = user.text_where(style => style.dim)
  expect dimmed.contains("H0002") and not dimmed.contains("H0003")

  screen = user.press("/" + paste("symphyo\u{ad}tri"))
  expect screen.contains("│Symphyotrichum novae-angliae")
    and screen.contains("│Symphyotrichum puniceum")
}

test "an invisible character makes no new specimen or name, but is saved with its text" {
  var user = User.new()
  user.press(paste("\u{200b}") + add_as_new)
  expect user.press("{list_all}n{paste("\u{feff}H0001")}\r\r\r")
    .contains("already a specimen H0001.")
  user.press(escape)
  expect user.press("n{paste("\u{200b}")}\r\r\r").contains("The barcode can't be blank.")
  expect Fs.files["plants.json"] == sample

  user.press(escape)
  expect user.press("nH0007\r\r{paste("Kuh\u{200c}sar")}\r").contains("Added H0007")
  expect Fs.files["plants.json"].contains("Kuh\u{200c}sar")
}

// Each screen that searches, sorts or lists names, barcodes or sheets, with its styles.
fn browse() -> List<List<List<tui.Run>>> {
  var user = User.new()
  ["", "a", "n a", "\r", "/chamaenerion\rc", "q/{list_all}", "j", "/poa an"].map(keys => {
    user.session.send_keys(keys)
    user.frame().runs()
  })
}

test "an invisible character in the file changes nothing that's found, marked or put in order" {
  set_time_limit(120s)
  plain = browse()
  word = each("Aster novae", "Chamerion", "Epilobium", "Poa annua", "H0001", "H0004", "K000101")
  at = each(0, 1, 4)
  (before, some(after)) = sample.utf8_lossy().cut_text(word) else panic("it's in the sample")
  Fs.files["plants.json"] = "{before}{word[..at]}\u{200b}{word[at..]}{after}".into_bytes()
  expect browse() == plain
}

test "a duplicate whose barcode is invisible is shown as having none" {
  var user = User.new()
  expect user.press("{list_all}aNY\r{paste("\u{200b}")}\r")
    .contains("Duplicates    K (K000101), NY, NY ")
}

test "a specimen's entries are listed, and each form starts from the present values" {
  var user = User.new()
  user.press("{list_all}e")
  expect user.choices() == [
    "Collector: E. Marsh 412. Locality: Wet meadow near Concord",
    "Determination: Aster novae-angliae, by E. Marsh, 1911-09-20",
    "Duplicate: K (K000101)",
    "Duplicate: NY",
  ]

  keys = each("kkk\r\r\r", "kk\r\r\r\r", "k\r\r\r", "\r\r\r")
  expect user.press(keys + sign).contains("Nothing was changed.")
  expect user.app.dialog is some(:form(_)) and Fs.files["plants.json"] == sample
}

test "a mistyped determination is corrected, and its note outlasts the misspelled name" {
  var user = User.new()
  user.press("{list_all}jjdpoa anua\rL. Berg\r{clear_field}2019-05-05\r")
  user.press("ejjj\r{clear_field}poa annua\r\r{clear_field}1919-05-05\rA. Ng\rmisread slip\r")
  expect user.selection().contains("H0003   Symphyotrichum puniceum")
  expect history_dates(user.press("h")) == ["2003-06-11", "1952-10-02", "1919-05-05"]
  expect user.press("q/poa anua\r").contains("No specimens.")
  expect user.press("xy").contains("Deleted Poa anua.")

  var next_day = User.new()
  expect corrections_in(next_day.press("{list_all}jjh")) == [
    "2027-01-07 Corrected by A. Ng: misread slip",
    "Was Determination: Poa anua, by L. Berg, 2019-05-05",
    "Became Determination: Poa annua, by L. Berg, 1919-05-05",
  ]
}

test "a locality is corrected only if it differs by more than spaces" {
  var user = User.new()
  screen = user.press("{list_all}jjjjje\r\r{clear_field}Herbarium  car park\r{sign}")
  expect screen.contains("Nothing was changed.") and Fs.files["plants.json"] == sample

  screen_after = user.press("\t\t{clear_field}Herbarium courtyard\r\r\r")
  expect screen_after.contains("Corrected the entry.") and not screen_after.contains("has left")
  expect user.selection().contains("H0006")
  expect corrections_in(user.press("h")) == [
    "2027-01-07 Corrected by A. Ng",
    "Was Collector: R. Núñez 305. Locality: Herbarium car",
    "park",
    "Became Collector: R. Núñez 305. Locality: Herbarium",
    "courtyard",
  ]
}

test "a correction's warning is in view on a small terminal" {
  var user = User.new((40, 10))
  expect user.press("{list_all}ej\r\r\r{clear_field}2911-09-20\r{sign}")
    .contains("is in the future.")
}

test "a correction is refused if it leaves a blank where a new record can't" {
  (keys, field) = each(
    ("j\r\r{clear_field}\r\r{sign}", "determiner"),
    ("jj\r{clear_field}\r\r{sign}", "institution"),
    ("\rX\r\r \u{200b}\r\r", `name in "Corrected by"`),
  )

  var user = User.new()
  expect user.press("{list_all}e{keys}").contains("The {field} can't be blank.")
  expect user.app.dialog is some(:form(_)) and Fs.files["plants.json"] == sample
}

test "the last corrector is remembered, but not the reason or a corrected determiner" {
  var user = User.new()
  user.press("{list_all}ej\r\r Jr\r\rA. Ng\rmisread\r")
  expect dialog_lines(user.press("je\r")).has("Corrected by A. Ng")
  expect dialog_lines(user.press("")).has("Reason optional") and user.app.last_determiner == ""
}

test "a specimen that's corrected to a new name leaves the old name's list" {
  var user = User.new()
  screen = user.press("sym nov\rej\r{clear_field}Carex nigra{add_as_new}\r\r{sign}")
  expect screen.contains("H0001 has left the list.") and listed(screen) == "H0002 H0003"
  expect listed(user.press("/carex\r")) == "H0001"
}

test "a correction is saved along with others' changes to other specimens and to links" {
  var ann = User.new(), bo = User.new()
  ann.press("{list_all}e\r\r, Mass.")
  bo.press("{list_all}jjjaP\rP0042\rnH0007\r\r\r/poa anua\rspoa annua\r")
  expect ann.press("\r{sign}").contains("Corrected the entry.")
  expect saved_entries("H0001")[0].ends_with("Concord, Mass.")
  expect saved_entries("H0004").has("Duplicate: P (P0042)") and saved_entries("H0007").size == 1
  expect links_in(storage.load("plants.json").current)["Poa anua"] == "Poa annua"

  ann.press(find)
  bo.press("/{list_all}nH0008\r\r\r")
  ann.press("H0008\r")
  expect ann.selection().contains("H0008")
}

test "sinking a determination's own name doesn't stop its correction" {
  var ann = User.new(), bo = User.new()
  ann.press("isoetes\rej\r\r Jr\r\r")
  bo.press("isoetes\rspoa annua\r")
  expect ann.press(sign).contains("Isoëtes lacustris, by I. Lind Jr, 1979-08-09")
}

test "a correction is refused if anything about its specimen has changed, and can be tried again" {
  var ann = User.new(), bo = User.new()
  (before, after) = each(
    ("", "jj\r\r2\r{sign}"),
    ("jj\r\r2\r", sign),
    // Adding a name reads the file, but doesn't show the entries again.
    ("j\r{clear_field}Carex nigra", "{add_as_new}\r\r{sign}"),
  )

  ann.press("{list_all}e{before}")
  bo.press(
    list_all + each(
      "aP\r\r",
      "dpoa annua\rBo\r\r",
      "e\rX\r\r{sign}",
      "e\rX\r\r{sign}e\r{backspace}\r\r{sign}",  // Only the notes are left to show for this.
    )
  )

  saved_by_bo = saved_dossier("H0001")
  screen = ann.press(after)
  expect screen.contains("Not saved: H0001 has meanwhile been changed.")
  expect saved_dossier("H0001") == saved_by_bo and ann.choices() == saved_entries("H0001")
  expect ann.press("\r\r2\r\r\r").contains("Corrected the entry.")
}

test "the entries are listed as the file now has them" {
  var ann = User.new(), bo = User.new()
  ann.press(list_all)
  bo.press("{list_all}aP\r\r")
  expect ann.press("e").contains("Duplicate: P")

  ann.press("\rX\r\r")
  edited = sample.replace("H0001", "H0007")
  Fs.write_file("plants.json", edited)
  expect ann.press(sign).contains("There's no specimen H0001.")
  expect Fs.files["plants.json"] == edited

  expect bo.press("e").contains("There's no specimen H0001.") and bo.app.dialog is none
}

test "a corrected determination keeps its place in a tie, and a withdrawn one no longer counts" {
  var user = User.new()
  screen = user.press("{list_all}jej\r\r\r{clear_field}1984-03-15\r{sign}")
  expect screen.contains("Latest det.   Virgulus novae-angliae")

  var next_day = User.new()
  expect next_day.press("{list_all}j").contains("Latest det.   Virgulus novae-angliae")
  expect dialog_lines(next_day.press("ejjw"))[0]
    == "Determination: Virgulus novae-angliae, by L. Berg, 1984-03-15"
  next_day.press(sign)
  expect next_day.selection().contains("H0002   Symphyotrichum puniceum")

  history = next_day.press("h")
  expect history_dates(history) == ["1984-03-15"]
  expect corrections_in(history).filter(line => line.starts_with("2027"))
    == ["2027-01-07 Withdrawn by A. Ng", "2027-01-07 Corrected by A. Ng"]
  expect listed(next_day.press("q/sym nov\r")) == "H0001 H0003"
  expect next_day.text_where(style => style.dim).contains("H0003")
}

test "a withdrawal has to be signed, and the screen says when the specimen leaves the list" {
  var user = User.new()
  expect user.press("isoetes\rejw\r\r").contains(`The name in "Corrected by" can't be blank.`)
  expect Fs.files["plants.json"] == sample

  screen = user.press("\t{sign}")
  expect screen.contains("No specimens.") and screen.contains("H0005 has left the list.")
  user.press("{find}H0005\r")
  expect user.selection().contains("H0005   (undetermined)")
  expect corrections_in(user.press("h")).count(line => line.starts_with("2027")) == 1
}

test "a collector and locality can't be withdrawn, and Esc cancels a withdrawal" {
  var user = User.new()
  expect not user.press("{list_all}ew").contains("ithdraw")
  expect user.press("jwA. Ng\r").contains("Withdraw this entry of H0001")
  user.press(escape)
  expect user.app.dialog is none and Fs.files["plants.json"] == sample
}

test "a duplicate clashes with others but not itself, and a withdrawn one is free again" {
  var user = User.new()
  move_sheet = "{find}H0002\rejjj\r{clear_field}K\rK000101\r{sign}"
  expect user.press(move_sheet).contains("K (K000101) is already a duplicate of H0001.")
  expect user.app.dialog is some(:form(_)) and Fs.files["plants.json"] == sample

  user.press(escape)
  expect user.press("kejj\r\r{clear_field}k000101\r{sign}")
    .contains("Duplicates    K (k000101), NY")
  expect user.press("ejjw{sign}").contains("Duplicates    NY ")
  expect user.press("{find}K000101\r").contains("No sheet has the barcode K000101.")

  user.press(escape)
  expect user.press(move_sheet).contains("Corrected the entry.")
  user.press("k{find}K000101\r")
  expect user.selection().contains("H0002")
  expect saved_entries("H0001")[2..] == ["Duplicate: NY"] and saved_dossier("H0001").notes.size == 2
}

test "two users who withdraw the first of two equal determinations don't remove both" {
  var ann = User.new()
  ann.press("{list_all}daster novae-angliae\rE. Marsh\r{clear_field}1911-09-20\r")
  var bo = User.new()
  ann.press("ejw")
  expect bo.press("{list_all}ejw{sign}").contains("Withdrew the entry.")

  expect ann.press(sign).contains("Not saved")
  expect ann.choices().count(line => line.starts_with("Determination")) == 1
  expect saved_entries("H0001").count(line => line.starts_with("Determination")) == 1
  expect saved_dossier("H0001").notes.size == 1
}

test "a withdrawal that may have been saved isn't made again by a second Enter" {
  var user = User.new()
  user.press("{list_all}aNY\r\rejjjwA. Ng\r")
  Fs.syncs_before_failure = 1  // The new file's sync works, and its folder's doesn't.
  expect user.press("\r").contains("This may or may not have been saved.")
  expect user.press("\r").contains("H0001 has meanwhile been changed.")
  expect saved_entries("H0001").last() == "Duplicate: NY" and saved_dossier("H0001").notes.size == 1
}

// A user who has chosen an entry saves at their next turn, so that the other can cut in.
type Turn = choose(row: u8, withdraws: Bool) | add_twin

test "nobody's correction touches an entry that they didn't choose, or goes without a note" (
  turns: List<(Bool, Turn)>,
) {
  set_time_limit(120s)
  check_turns(turns)
}

test "of two equal duplicates, only one can be corrected to a given sheet" {
  turns: List<Turn> = [:add_twin, :add_twin, :choose(2, false), :add_twin, :choose(3, false)]
  check_turns(turns.map(turn => (false, copy turn)))
}

fn check_turns(turns: [(Bool, Turn)]) {
  var users = [User.new(), User.new()]
  var chosen: List<(entries.Dossier, Size, Bool)?> = [none, none]
  for edit user in users { user.press(list_all) }

  // Both users start with an entry chosen, and end by saving any that they have.
  first: List<(Bool, Turn)> = [(true, :choose(3, false)), (false, :choose(2, true))]
  for (is_first, turn) in first + turns + [(true, :add_twin), (false, :add_twin)] {
    who = if is_first { 0 } else { 1 }
    edit user = users[who]
    before = saved_dossier("H0001")
    if chosen[who].take() is some((shown, at, withdraws)) {
      is_slip = shown.entries[at] is :determination(_)
      user.press(if withdraws { sign } else if is_slip { "\rX\r\r{sign}" } else { "X\rX\r{sign}" })
      clashes = not withdraws
        and shown.entries[at] is :duplicate(sheet)
        and before.entries.any(entry => {
          entry.label() == "Duplicate: {sheet.institution}X ({sheet.barcode}X)"
        })

      is_accepted = shown == before and not clashes
      expect_only_change(before, saved_dossier("H0001"), if is_accepted { at } else { none })
      if user.app.dialog is not none { user.press(escape) }
      continue
    }

    match turn {
      :choose(row, wants_to_withdraw) => {
        at = row % before.entries.size
        withdraws = wants_to_withdraw and at > 0
        user.press("e{"j".repeat(at)}{if withdraws { "w" } else { "\r" }}")
        chosen[who] = (before, at, withdraws)
      }
      :add_twin => user.press("aNY\r\r")
    }
  }
}

fn expect_only_change(before: entries.Dossier, after: entries.Dossier, changed: Size?) {
  at = changed else {
    expect after == before
    return
  }

  note = after.notes.last() else panic("no note was saved")
  expect after.notes == before.notes + [note] and note.was == before.entries[at]
  var expected = copy before.entries
  if note.became is some(entry) { expected[at] = entry } else { _ = expected.remove(at) }
  expect after.entries == expected
}

type Columns = Int where 1 <= it <= 100
type Rows = Int where 1 <= it <= 30

test "whatever keys two users press, neither crashes and the file stays valid" (
  choices: List<(Bool, u8)>,
  size: (Columns, Rows),
) {
  var users = [User.new(size), User.new()]
  for edit user in users { user.press("\r") }
  for (is_first, choice) in choices {
    edit user = users[if is_first { 0 } else { 1 }]
    events = user.session.active_events()
    user.session.send_event(events[choice % events.size])
    _ = user.frame()
  }

  _ = storage.load("plants.json")
}

test "a short terminal gives its rows to the list of specimens" {
  var user = User.new((60, 12))
  expect listed(user.press("sym nov\r")) == "H0001 H0002 H0003"
}

// Each list of names, by the keys that open it with nothing typed.
table NameList | keys: Str {
  first_screen | ""
  sinking      | "isoetes\rs"
  determining  | "isoetes\rd"
  correcting   | "isoetes\rej\r{clear_field}"
}

test "long names that begin alike are each shown in full, in every list and in the form" {
  start = "Dactylorhiza majalis (Rchb.) P.F.Hunt & Summerh. subsp. traunsteinerioides"
  names = [
    "{start} (Pugsley) R.M.Bateman & Denholm",
    "{start} var. eborensis (Godfery) R.M.Bateman & Denholm",
    "{start} var. francis-drucei (Wilmott) R.M.Bateman & Denholm",
    "{start} var. {"longissima ".repeat(11).trim()}",
  ]

  expect names[3].char_count() == 200
  for name in names { _ = storage.save("plants.json", :add_name(name)) }
  list = each(NameList.all)
  at = each(0..names.size)
  var user = User.new()
  user.press("{list.keys}dactyl{down.repeat(at)}")
  expect unwrapped(user.selection()) == unwrapped(names[at])
  if list is :determining | :correcting {
    expect user.press("\r").contains("Determiner")
      and user.dialog_text().contains(unwrapped(names[at]))
  }
}

// An accent that's typed separately takes no column, and 草 takes two.
table Letter | text: Str {
  plain      | "m"
  accented   | "e\u{308}"
  wide       | "草"
  hyphenated | "f-"
}

type WordLength = Int where 1 <= it <= 80
type Words = List<(Letter, WordLength)> where 1 <= it.size <= 4

// Repeats the words, after a digit to search by, up to so many characters.
fn long_name(digit: Int, words: Words, length: Size) -> Text {
  phrase = words.map(((letter, count)) => letter.text.repeat(count)).join(" ")
  chars = "{digit}{"{phrase} ".repeat(length)}".char_list()[..length - 1].map(char => "{char}")
  chars.join("") + "z"
}

type NameLength = Int where 2 <= it <= 200

// The open name is a synonym, and it and its link are as long as the name that's picked.
fn check_name_can_be_read(words: Words, length: NameLength, size: (Int, Int), list: NameList) {
  [open, link, wanted, new] = [1, 2, 3, 4].map(digit => long_name(digit, words, length))[..] else {
    panic("there are four")
  }

  names = [
    "\{\"name\": \"{open}\", \"synonym_of\": \"{link}\"}",
    "\{\"name\": \"{link}\"}",
    "\{\"name\": \"{wanted}\", \"synonym_of\": \"Chamerion angustifolium\"}",
  ]

  renamed = sample.replace(`{"name": "Isoëtes lacustris"}`, names.join(","))
  Fs.write_file("plants.json", renamed.replace("Isoëtes lacustris", open))
  var user = User.new(size)
  user.press("{list.keys.replace("isoetes", "1")}{down}{down}")
  expect unwrapped(user.selection()).starts_with(unwrapped(wanted))
  if list is :sinking {
    expect user.dialog_text().contains(unwrapped(open))
    expect user.dialog_text().contains(unwrapped(link))
  }

  // Ctrl-N picks what's typed, and Enter a name that it matches.
  for typed in [new, wanted.trim_suffix("z")] {
    screen = user.press("{clear_field}{paste(typed)}")
    shown = if list is :first_screen {
      unwrapped(screen.replace("│", ""))
    } else {
      user.dialog_text()
    }

    expect shown.contains(unwrapped(typed))
  }

  expect unwrapped(user.selection()).starts_with(unwrapped(wanted))
  if list is :determining | :correcting {
    expect user.press("\r").contains("Determiner")
      and user.dialog_text().contains(unwrapped(wanted))
  }
}

test "a name of up to 200 characters can be read in full before anything is saved with it" (
  words: Words,
  length: NameLength,
  extra_columns: u8,
  extra_rows: u8,
  list: NameList,
) {
  check_name_can_be_read(
    words,
    length,
    (80 + Int(extra_columns) % 64, 24 + Int(extra_rows) % 16),
    list,
  )
}

test "names that take the most rows, or just fill one, can be read in full at 80 by 24" {
  set_time_limit(120s)
  words: Words = each([(:wide, 80)], [(:plain, 35)], [(:plain, 80)])
  check_name_can_be_read(words, each(200, 35, 69, 70, 77, 78), (80, 24), each(NameList.all))
}

test "a scanner's line feed wipes no message, whichever form it ends" {
  (keys, message) = each(
    ("{list_all}aK\rK000101", "K (K000101) is already a duplicate of H0001."),
    ("{list_all}aK\rK000102", "Added the duplicate."),
  )

  var user = User.new()
  expect user.press("{keys}\r\n").contains(message)
}

test "a small window shows the selected specimen's row" {
  var user = User.new(each((40, 8), (40, 10), (40, 12), (80, 8)))
  expect listed(user.press("aster nov\r")).contains("H0001")
  expect listed(user.press("j")).contains("H0003")
}

test "a small window shows the selected specimen's row under the warning" {
  var user = User.new(each((40, 8), (80, 10)))
  Mishap.removed.happen()
  screen = user.press("aster nov\r")
  expect listed(screen).contains("H0001") and screen.contains("What's shown may be out of date.")
}

// Expects whatever the next key would act on, and each message, to be on the screen. A message that
// takes more than 3 rows may be cut.
fn User.expect_nothing_hidden(edit self) {
  screen = @frame().text()
  in_dialog = @app.dialog is not none
  shown = if in_dialog { @dialog_text() } else { unwrapped(screen) }
  if @app.notice is some(notice) {
    expect shown.contains(unwrapped(notice.message().first_bytes(60)))
  }

  if in_dialog {
    if @app.dialog is some(:entries(_, _) | :choose_match(_, _)) { expect @selection() != "" }
    if @app.dialog is some(:choose_name(_, list))
        and list.highlighted() is not none
        and @app.notice is none {
      expect @selection() != ""
    }

    return
  }

  if @app.warning is not none { expect screen.contains("What's shown may be out of date.") }
  if @app.page?.specimen() is some(specimen) {
    expect @selection().starts_with(@app.catalog.collection.specimens.at(specimen).barcode)
  }

  if @app.page is none and @app.search.highlighted() is not none { expect @selection() != "" }
}

type Move = errand(Errand) | edited(Edit) | mishap(Mishap) | next_specimen | next_name
type Moves = List<Move> where it.size <= 6
type ColumnsFrom40 = Int where 40 <= it <= 100
type RowsFrom8 = Int where 8 <= it <= 26

fn check_nothing_is_hidden(size: (Int, Int), moves: [Move]) {
  var user = User.new(size)
  user.press("aster nov\r")
  for move in moves {
    keys: Text = match move {
      :errand(errand) => errand.keys()
      :edited(made) => "/{made.all_keys()}"
      :mishap(mishap) => {
        mishap.happen()
        "{escape}\r"
      }
      :next_specimen => "j"
      :next_name => "/a\r"
    }

    for key in keys.chars {
      user.press("{key}")
      user.expect_nothing_hidden()
    }

    if user.app.dialog is not none { user.press(escape) }
  }
}

test "from 40 by 8 up, nothing hides what's selected, a message or a warning" (
  size: (ColumnsFrom40, RowsFrom8),
  moves: Moves,
) {
  set_time_limit(120s)
  check_nothing_is_hidden(size, moves)
}

test "at 40 by 8, each change shows what's selected and what came of it, even if it can't be saved" {
  set_time_limit(120s)
  move = each(
    every_errand().map(errand => Move.errand(errand)) + Edit.all.map(made => Move.edited(made))
  )
  before: List<Move> = each([], [:mishap(:removed)], [:mishap(:cut_short)])
  check_nothing_is_hidden((40, 8), before + [move])
}

test "the reminder of the keys gives way before the heading or the first specimens do" {
  var user = User.new((each(40, 80), each(8..=14)))
  screen = user.press("sym nov\r")
  expect screen.starts_with(" Symphyotrichum novae-angliae\n Accepted name\n")
  expect listed(screen) == "H0001 H0002 H0003"
}
