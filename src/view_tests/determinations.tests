// Adding determinations. dates.tests has more about their dates.
import /test/keystrokes { clear_field }
import /test/samples { sample }
import ./helpers/users { User, disk_with_sample }

with Fs, Disk, FileInfo, FileControl = disk_with_sample()

test "a determination is dated today unless that's changed, and sets the current name" {
  var user = User.new()
  expect user.press("isoetes\rdaster puni\r").contains("Determine H0005 as Aster puniceus")
  expect user.press("A. Ng\r\r").contains("Aster puniceus, by A. Ng, 2027-01-07")
  expect user.selection().contains("H0005   Symphyotrichum puniceum")

  // The determiner is remembered, and the second determination of the day wins.
  expect user.press("dpoa annua\r\r\r").contains("Poa annua, by A. Ng, 2027-01-07")

  var next_day = User.new()
  next_day.press("isoetes\r")
  expect next_day.selection().contains("H0005   Poa annua")
}

test "an older determination joins the history, and leaves the current name alone" {
  var user = User.new()
  screen = user.press("isoetes\rdpoa annua\rA. Ng\r{clear_field}1979-08-08\r")
  expect screen.contains("A later determination still sets the current name.")
  expect user.selection().contains("H0005   Isoëtes lacustris")
  expect screen.contains("Latest det.   Isoëtes lacustris, by I. Lind, 1979-08-09")
  expect user.press("h").contains("1979-08-08  Poa annua")
}

test "a determination needs a determiner and a real date, and keeps what was typed" {
  var user = User.new()
  expect user.press("isoetes\rdpoa annua\r\r\r").contains("The determiner can't be blank.")
  bad_date = each("", "2023-02-29", "199", "7/1/2027")
  screen = user.press("\tA. Ng\r{clear_field}{bad_date}\r")
  expect screen.contains("The date has to be a real one") and screen.contains("A. Ng")
  expect Fs.files["plants.json"] == sample
  expect user.press("{clear_field}2024-02-29\r").contains("Poa annua, by A. Ng, 2024-02-29")
}

test "two users' determinations of one specimen are both kept, and the second wins the tie" {
  var ann = User.new(), bo = User.new()
  ann.press("isoetes\rdpoa annua\rAnn\r")
  bo.press("isoetes\rdaster puni\rBo\r\r")
  screen = ann.press("\rh")
  expect screen.contains("det. Bo") and screen.contains("Poa annua, by Ann")
}
