// Listing specimens, moving through them and adding one.
import /test/keystrokes { add_as_new, clear_field, list_all }
import /test/samples { sample }
import ./helpers/screens { listed }
import ./helpers/users { User, disk_with_sample }

with Fs, Disk, FileInfo, FileControl = disk_with_sample()

test "a name's specimens include those of its synonyms, and those since redetermined" {
  var user = User.new()
  expect listed(user.press("sym nov\r")) == "H0001 H0002 H0003"
  expect listed(user.press("/aster nov\r")) == "H0001 H0003"
  expect listed(user.press("/epilob\r")) == "H0004"
  expect user.press("/poa annua\r").contains("No specimens")
}

test "a specimen that has since been determined as something else is dimmed" {
  var user = User.new()
  user.press("sym nov\r")
  dimmed = user.text_where(style => style.dim)
  expect dimmed.contains("H0003") and not dimmed.contains("H0002")
}

test "specimens are listed by barcode, compared as text" {
  var user = User.new()
  expect listed(user.press("{list_all}nH009\r\r\rnH0000\r\r\rnH0010\r\r\r"))
    == "H0000 H0001 H0002 H0003 H0004 H0005 H0006 H0010 H009 "
}

test "single keys move through the specimens, and stop at the ends" {
  var user = User.new()
  screen = user.press("sym nov\rk")
  expect user.selection().contains("H0001") and screen.contains("K (K000101), NY")
  expect user.press("j").contains("Ditch beside the Ithaca road")
  user.press("jjj")
  expect user.selection().contains("H0003   Symphyotrichum puniceum")
  user.press("k")
  expect user.selection().contains("H0002   Symphyotrichum novae-angliae")
}

test "a specimen whose name leads into a loop shows the loop" {
  var user = User.new((120, 24))
  expect user.press("chamerion angustifolium\r").contains(
    "Current name  LOOP: Chamaenerion angustifolium → Epilobium angustifolium → Chamaenerion angustifolium"
  )
}

test "an undetermined specimen is in the list of all of them" {
  var user = User.new()
  expect listed(user.press(list_all)) == "H0001 H0002 H0003 H0004 H0005 H0006"
  user.press("jjjjj")
  expect user.selection().contains("H0006   (undetermined)")
  expect user.press("h").contains("No determinations")
}

// Otherwise the next determination would go to the wrong specimen.
test "the same name and specimen stay on the screen when others' records come before them" {
  var ann = User.new(), bo = User.new()
  ann.press("sym nov\rj")
  bo.press("Acer rubrum{add_as_new}/sym nov\rnH0000\r\r\rBo\r\r")
  expect listed(ann.press("ssym puni\r")) == "H0000 H0001 H0002 H0003"
  expect ann.selection().contains("H0002")
}

test "a specimen that's added on a name's page is then determined as that name" {
  var user = User.new()
  screen = user.press("isoetes\rnH0007\rA. Ng 1\rLoch Maree\r")
  expect screen.contains("Determine H0007 as Isoëtes lacustris")
  expect user.press("A. Ng\r\r").contains("Loch Maree")
  expect user.selection().contains("H0007   Isoëtes lacustris")
}

test "a barcode can't be used twice" {
  var user = User.new()
  expect user.press("{list_all}nh0001\rA. Ng 1\r\r").contains("There's already a specimen h0001.")
  expect Fs.files["plants.json"] == sample
  user.press("\t{clear_field}H0007\r\r\r")
  expect user.selection().contains("H0007   (undetermined)")
    and user.selection().contains("A. Ng 1")
}

test "a specimen that has just been taken out of the file can't be added to" {
  var user = User.new()
  user.press("isoetes\r" + each("dpoa annua\rA. Ng\r", "aK\r"))
  edited = sample.replace("H0005", "H0007")
  Fs.files["plants.json"] = edited
  expect user.press("\r").contains("There's no specimen H0005.")
  expect Fs.files["plants.json"] == edited
}
