// The dialogs that are only read: a specimen's history and a name's chain.
import /src/change { SeenName }
import /src/storage
import /test/keystrokes { escape, list_all, page_down }
import /test/samples { sample }
import ./helpers/screens { corrections_in }
import ./helpers/users { User, disk_with_sample, today }

with Fs, Disk, FileInfo, FileControl = disk_with_sample()

test "the history shows each name as it was written, with the latest first" {
  var user = User.new()
  screen = user.press("sym nov\rjh")
  (_, some(after_latest)) =
    screen.cut_text("1984-03-15  Virgulus novae-angliae") else panic("{screen}")
  expect after_latest.contains("det. L. Berg")
    and after_latest.contains("1952-10-02  Aster puniceus")
  expect not user.press(escape).contains("1952-10-02")
}

test "the history marks the latest determination, and says what each name is now" {
  var user = User.new()
  expect user.press("sym nov\rjh").contains("= Symphyotrichum puniceum")
  bold = user.text_where(style => style.bold)
  expect bold.contains("1984-03-15") and not bold.contains("1952-10-02")
}

test "the history's names line up, however much their dates give" {
  Fs.write_file("plants.json", sample.replace("1952-10-02", "1952"))
  var user = User.new()
  screen = user.press("{list_all}jh")
  expect screen.contains("1984-03-15  Virgulus") and screen.contains("1952        Aster puniceus")
}

test "the history shows a specimen's notes apart, with the last one made first" {
  notes = `"corrections": [{"date": "2027-01-07", "corrected_by": "A. Ng", "reason": "misread",`
    + ` "was": {"gathering": {"locality": "Tornio"}},`
    + ` "became": {"gathering": {"collector": "I. Lind 23", "locality": "Lake bed"}}},`
    + ` {"date": "2026-12-31", "corrected_by": "Bo",`
    + ` "was": {"determination": {"name": "Poa anua", "determiner": "Li", "date": "2019-05-05"}}}]`
  Fs.files["plants.json"] = sample.replace(`"H0005",`, `"H0005", ` + notes + ",")
  var user = User.new()
  expect not user.press("sym nov\rh").contains("Corrections")
  expect corrections_in(user.press("q/isoetes\rh")) == [
    "2026-12-31 Withdrawn by Bo",
    "Was Determination: Poa anua, by Li, 2019-05-05",
    "2027-01-07 Corrected by A. Ng: misread",
    "Was Collector: none. Locality: Tornio",
    "Became Collector: I. Lind 23. Locality: Lake bed",
  ]
}

test "the chain lists each link from a name, and the names that are sunk into it" {
  var user = User.new()
  screen = user.press("virgulus\rc")
  expect screen.contains("→ Symphyotrichum novae-angliae (accepted)")
  expect screen.contains("Aster novae-angliae")
}

test "a long history and a long loop can be scrolled to their ends" {
  for at in 0..40 { _ = storage.save("plants.json", :add_name("Link {at}")) }
  for at in 0..40 {
    _ = storage.save(
      "plants.json",
      :sink(SeenName { spelling: "Link {at}" }, "Link {(at + 1) % 40}"),
    )
    _ = storage.save("plants.json", :determine("H0005", "Poa annua", "A. Ng", :day(today)))
  }

  var user = User.new()
  expect not user.press("isoetes\rh").contains("1979-08-09")
  expect user.press(page_down.repeat(10)).contains("1979-08-09  Isoëtes lacustris")
  expect not user.press("q/link 0\rc").contains("again, so this is a loop")
  expect user.press(page_down.repeat(10)).contains("→ Link 0 (again, so this is a loop)")
}
