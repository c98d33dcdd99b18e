// What the screen says, and what the file holds, when a save goes wrong.
import /test/keystrokes { add_as_new, down, list_all }
import /test/samples { sample }
import ./helpers/actions { Edit, Mishap }
import ./helpers/records { links_in }
import ./helpers/users { User, disk_with_sample }

with Fs, Disk, FileInfo, FileControl = disk_with_sample()

test "a change that can't be saved isn't shown, and can be tried again" {
  var user = User.new()
  Fs.free_bytes = 0
  screen = user.press("Carex nigra{add_as_new}")
  expect screen.contains("Couldn't save") and screen.contains("No name matches.")
  expect Fs.files["plants.json"] == sample

  Fs.free_bytes = 1 << 20
  expect user.press(add_as_new).contains("Added the name.")
}

test "a link that can't be saved leaves its list open, with the same name highlighted" {
  var user = User.new()
  user.press("isoetes\rspoa anua{down}")
  Fs.free_bytes = 0
  expect user.press("\r").contains("Couldn't save")

  Fs.free_bytes = 1 << 20
  expect user.press("\r").contains("is now a synonym of Poa annua.") and user.app.dialog is none
}

test "a file that has been damaged since it was opened isn't overwritten" {
  var user = User.new()
  Fs.files["plants.json"] = copy "shopping list".bytes
  expect user.press("Carex nigra{add_as_new}").contains("Couldn't save: The file isn't a valid")
  expect Fs.files["plants.json"] == "shopping list"
}

test "a file that's edited to have one sheet twice while it's open isn't overwritten" {
  var user = User.new()
  repeated = `"duplicates": [{"institution": "S", "barcode": "s07-114"}]`
  edited = sample.replace(`"H0005",`, `"H0005", ` + repeated + ",")
  Fs.files["plants.json"] = edited
  expect user.press("Zea mays{add_as_new}").contains("Couldn't save")
  expect Fs.files["plants.json"] == edited
}

test "a file that has been moved since it was opened isn't started afresh" {
  Fs.files["plants.json"] =
    copy each(`{"names": [{"name": "A"}]}`, `{"specimens": [{"barcode": "H1"}]}`).bytes
  var user = User.new()
  _ = Fs.files.swap_remove("plants.json")
  expect user.press("Carex nigra{add_as_new}").contains("Couldn't save: The file has been moved")
  expect not Fs.files.has("plants.json")
}

test "a save that fails after the file was replaced says that it may have worked" {
  var user = User.new()
  user.press("{list_all}aNY\r")
  Fs.syncs_before_failure = 1  // The new file's sync works, and its folder's doesn't.
  screen = user.press("\r")
  expect Fs.files["plants.json"].utf8_lossy().count(`"NY"`) == 2
  expect screen.contains("This may or may not have been saved.")
}

test "whichever call to the disk fails, what the screen says about the save is true" {
  set_time_limit(120s)
  attempt = each(Edit.all)
  var user = User.new()
  user.press(attempt.all_but_last_key())
  calls_that_work = each(0..=40)
  Fs.failing_calls = [calls_that_work]
  screen = user.press(attempt.last_key)

  is_in_file = Fs.files["plants.json"] != sample
  expect screen.contains(if is_in_file { attempt.success } else { "Couldn't save" })
    or screen.contains("This may or may not have been saved.")

  // A save makes fewer calls than this, so each of them gets its turn to fail.
  if calls_that_work == 40 { expect screen.contains(attempt.success) }
}

test "while the file can't be read, no change is made and no record leaves the screen" {
  attempt = each(Edit.all)
  var user = User.new()
  user.press(attempt.all_but_last_key())
  shown = links_in(user.app.catalog.collection)
  each(Mishap.all).happen()
  files = copy Fs.files

  expect user.press(attempt.last_key).contains("Couldn't save")
  expect Fs.files == files and links_in(user.app.catalog.collection) == shown

  Fs.files["plants.json"] = copy sample
  Fs.denied = []
  expect user.press(attempt.last_key).contains(attempt.success)
}
