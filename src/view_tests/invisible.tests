// Invisible characters, in pasted text and in the file.
import extra/tui
import /test/keystrokes { add_as_new, escape, list_all, paste }
import /test/samples { sample }
import ./helpers/screens { listed }
import ./helpers/users { User, disk_with_sample }

with Fs, Disk, FileInfo, FileControl = disk_with_sample()

// Each screen that searches, sorts or lists names, barcodes or sheets, with its styles.
fn browse() -> List<List<List<tui.Run>>> {
  var user = User.new()
  ["", "a", "n a", "\r", "/chamaenerion\rc", "q/{list_all}", "j", "/poa an"].map(keys => {
    user.session.send_keys(keys)
    user.frame().runs()
  })
}

test "a sheet that's pasted with an invisible character is still the same sheet" {
  mark = each("\u{200b}", "\u{ad}", "\u{200e}", "\u{2060}", "\u{feff}")
  (institution, barcode) = each(
    ("K", "K000101_"),
    ("K", "K000_101"),
    ("K", "_K000101"),
    ("_K", "K000101"),
    ("K_", "K000101"),
  )

  var user = User.new()
  user.press("{list_all}ja{paste(institution.replace("_", mark))}\r")
  screen = user.press("{paste(barcode.replace("_", mark))}\r")
  expect screen.contains("K (K000101) is already a duplicate of H0001.")
  expect screen.contains("New duplicate of H0002") and Fs.files["plants.json"] == sample
}

test "a duplicate whose barcode is invisible is shown as having none" {
  var user = User.new()
  expect user.press("{list_all}aNY\r{paste("\u{200b}")}\r")
    .contains("Duplicates    K (K000101), NY, NY ")
}

test "a name that's pasted with a soft hyphen is found, and isn't added again" {
  var user = User.new()
  user.press(paste("Symphyo\u{ad}trichum puniceum") + add_as_new)
  expect user.selection().contains("Symphyotrichum puniceum") and Fs.files["plants.json"] == sample
  expect listed(user.press("\r")) == "H0002 H0003"
  dimmed = user.text_where(style => style.dim)
  expect dimmed.contains("H0002") and not dimmed.contains("H0003")

  screen = user.press("/" + paste("symphyo\u{ad}tri"))
  expect screen.contains("│Symphyotrichum novae-angliae")
    and screen.contains("│Symphyotrichum puniceum")
}

test "an invisible character makes no new specimen or name, but is saved with its text" {
  var user = User.new()
  user.press(paste("\u{200b}") + add_as_new)
  expect user.press("{list_all}n{paste("\u{feff}H0001")}\r\r\r")
    .contains("already a specimen H0001.")
  user.press(escape)
  expect user.press("n{paste("\u{200b}")}\r\r\r").contains("The barcode can't be blank.")
  expect Fs.files["plants.json"] == sample

  user.press(escape)
  expect user.press("nH0007\r\r{paste("Kuh\u{200c}sar")}\r").contains("Added H0007")
  expect Fs.files["plants.json"].contains("Kuh\u{200c}sar")
}

test "an invisible character in the file changes nothing that's found, marked or put in order" {
  set_time_limit(120s)
  plain = browse()
  word = each("Aster novae", "Chamerion", "Epilobium", "Poa annua", "H0001", "H0004", "K000101")
  at = each(0, 1, 4)
  (before, some(after)) = sample.utf8_lossy().cut_text(word) else panic("it's in the sample")
  Fs.files["plants.json"] = "{before}{word[..at]}\u{200b}{word[at..]}{after}".into_bytes()
  expect browse() == plain
}
