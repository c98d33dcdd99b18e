// Adding duplicates, so that no sheet is recorded twice.
import /test/keystrokes { clear_field, escape, list_all }
import /test/samples { sample }
import ./helpers/users { User, disk_with_sample }

with Fs, Disk, FileInfo, FileControl = disk_with_sample()

test "a duplicate is added to the selected specimen alone" {
  var user = User.new()
  expect user.press("sym nov\rjaE\rE0042\r").contains("Duplicates    MO, E (E0042)")
  expect not user.press("k").contains("E0042") and not user.press("jj").contains("E0042")
}

test "a sheet that another specimen has is refused, and the form can be corrected" {
  var user = User.new()
  screen = user.press("{list_all}jaK\rK000101\r")
  expect screen.contains("K (K000101) is already a duplicate of H0001.")
  expect screen.contains("Institution   K ") and screen.contains("Barcode there K000101 ")
  expect Fs.files["plants.json"] == sample
  expect user.press("{clear_field}K000102\r").contains("Duplicates    MO, K (K000102) ")
}

test "a specimen can't have one sheet twice, however that's typed" {
  var user = User.new()
  expect user.press("{list_all}a k \rk000101\r")
    .contains("K (K000101) is already a duplicate of H0001.")
  expect user.press(escape).contains("Duplicates    K (K000101), NY ")
  expect Fs.files["plants.json"] == sample
}

test "any number of duplicates without a barcode may go to one institution" {
  var user = User.new()
  expect user.press("{list_all}aNY\r\r").contains("Duplicates    K (K000101), NY, NY ")
  expect user.press("jaNY\r\r").contains("Duplicates    MO, NY ")
}

test "a barcode may be another institution's too, or one of our own" {
  var user = User.new()
  screen = user.press("{list_all}jaBM\rK000101\raK\rH0001\raKK\r000101\r")
  expect screen.contains("Duplicates    MO, BM (K000101), K (H0001), KK (000101) ")
}

test "a sheet that someone else has just added is refused" {
  var ann = User.new(), bo = User.new()
  bo.press("{list_all}jjjjaP\rP0042")
  expect ann.press("{list_all}jjaP\rP0042\r").contains("Added the duplicate.")
  expect bo.press("\r").contains("P (P0042) is already a duplicate of H0003.")
  expect Fs.files["plants.json"].utf8_lossy().count("P0042") == 1
}
