// Finding a specimen by a barcode, with Ctrl-B.
import /src/labels
import /test/keystrokes { backspace, clear_field, escape, find, left, list_all, paste }
import /test/samples { sample }
import ./helpers/actions { Mishap }
import ./helpers/screens { dialog_lines, listed }
import ./helpers/users { User, disk_with_sample }

with Fs, Disk, FileInfo, FileControl = disk_with_sample()

table Scan  | barcode: Str | finds: Str? {
  ours      | "H0005"      | "H0005"
  duplicate | "K000101"    | "H0001"
  unknown   | "H0009"      | none
  partial   | "H000"       | none
}

// Keys that don't begin a barcode.
table Idle  | keys: Str {
  nothing   | ""
  enter     | "\r"
  line_feed | "\n"
  blank     | " \r"
  invisible | "\u{200b}\r"
  backspace | backspace
  arrow     | left
  tab       | "\t"
}

type Scans = List<(Scan, Idle, Bool)> where it.size <= 8

test "a barcode, ours or a duplicate's, opens all specimens with its own selected" {
  (typed, barcode) = each(("h0004", "H0004"), ("k000101", "H0001"), (" S07-\u{200b}114 ", "H0004"))
  var user = User.new()
  user.press(each("", "poa", "isoetes\r", "{list_all}jj"))
  screen = user.press("{find}{paste(typed)}\r")
  expect screen.contains("All specimens") and user.selection().contains(barcode)
  expect user.app.dialog is none and Fs.files["plants.json"] == sample
}

// Two of the sample's duplicates have no barcode.
test "part of a barcode or a blank finds nothing, and the field stays open" {
  typed = each("H000", "000101", "K", "", " ", "\u{200b}")
  var user = User.new()
  screen = user.press("sym nov\rj{find}{paste(typed)}\r")
  is_blank = labels.is_blank(typed)
  expect dialog_lines(screen)[1..]
    == if is_blank { [] } else { ["No sheet has the barcode {typed}."] }
  expect user.app.dialog is some(:find(prompt))
    and prompt.typed == if is_blank { typed } else { "" }
  expect listed(user.press(escape)) == "H0001 H0002 H0003" and user.selection().contains("H0002")
}

test "an unknown barcode leaves its message and an empty field, ready for the next" {
  var user = User.new()
  screen = user.press("{find}H0009\r\n")
  expect dialog_lines(screen) == ["Barcode", "No sheet has the barcode H0009."]
  expect user.press("\r") == screen
  user.press("K000101\r")
  expect user.selection().contains("H0001") and user.app.dialog is none
}

test "each scan is answered by itself, and the answer stays until the next begins" (scans: Scans) {
  var user = User.new()
  for (scan, idle, has_line_feed) in scans {
    if user.app.dialog is none { user.press(find) }
    expect not user.press(scan.barcode[..1]).contains("No sheet")
    screen = user.press("{scan.barcode[1..]}\r{if has_line_feed { "\n" } else { "" }}")
    if scan.finds is some(barcode) {
      expect user.selection().starts_with(barcode) and user.app.dialog is none
      continue
    }

    expect dialog_lines(screen) == ["Barcode", "No sheet has the barcode {scan.barcode}."]
    expect user.press(idle.keys) == screen
  }

  expect not user.press(escape).contains("No sheet") and user.app.dialog is none
}

test "if several specimens have a barcode, ours is offered first" {
  var user = User.new()
  user.press("{list_all}aNY\rH0002\r{find}H0002\r")
  expect user.choices() == ["H0002 our own sheet", "H0001 NY (H0002)"]
  (keys, barcode) = each(("\r", "H0001"), ("k\r", "H0002"))
  expect user.press(keys).contains("All specimens") and user.selection().starts_with(barcode)
  expect user.app.dialog is none
}

test "each specimen that has a barcode is offered once, in the usual order" {
  var user = User.new()
  user.press(
    "{list_all}jjjjaP\rh0003\raK\rH0003\rkkaE\rH0003\rnH0000\r\r\raS\rH0003\r{find}h0003\r"
  )
  expect user.choices()
    == ["H0003 our own sheet, E (H0003)", "H0000 S (H0003)", "H0005 P (h0003), K (H0003)"]
}

test "one specimen with two sheets that match is opened at once" {
  var user = User.new()
  user.press("{list_all}jaP\rH0002\rk{find}H0002\r")
  expect user.app.dialog is none and user.selection().contains("H0002")
}

test "a barcode is looked for in the file as it is at Enter" {
  var ann = User.new(), bo = User.new()
  ann.press(each("", "isoetes\r") + find)
  bo.press("{list_all}nH0008\r\r\r")
  expect ann.press("H000\r").contains("No sheet has the barcode H000.")
  bo.press("nH0009\r\r\r")
  ann.press("H0009\r")
  expect ann.selection().contains("H0009")
}

test "the list that opens from a choice of specimens is up to date" {
  var user = User.new()
  user.press("{list_all}aNY\rH0002\r{find}H0002\r")
  Fs.write_file("plants.json", sample.replace("H0002", "H0007"))
  screen = user.press("\r")
  expect screen.contains("There's no specimen H0002.") and listed(screen).contains("H0007")
}

test "while the file can't be read, a barcode is looked for in what's shown, with a warning" {
  var user = User.new()
  each(Mishap.all).happen()
  screen = user.press("{find}H0008\r")
  expect screen.contains("No sheet has the barcode H0008.") and screen.contains("out of date")
  expect user.press("{clear_field}H0004\r").contains("out of date")
  expect user.selection().contains("H0004")
}

test "Ctrl-B is in the help, and in a dialog's field it still moves the cursor" {
  var user = User.new((160, 24))
  expect user.press("").contains("barcode") and user.press(list_all).contains("barcode")
  expect user.press("aY{find}N\r\r").contains("Duplicates    K (K000101), NY, NY ")
  user.press("/{find}H004{find}0\r")
  expect user.selection().contains("H0004")
}
