// A determination's date: years, months and days, and dates in the future.
import time { Date }
import /test/keystrokes { clear_field, escape, find, list_all }
import /test/samples { sample }
import ./helpers/actions { sign }
import ./helpers/records { saved_entries }
import ./helpers/screens { corrections_in, dialog_lines, history_dates }
import ./helpers/users { User, disk_with_sample }

with Fs, Disk, FileInfo, FileControl = disk_with_sample()

// Goes from the first screen to the date of a new determination, with that field cleared.
fn to_date_field(barcode: Str) -> Text { "{find}{barcode}\rdpoa annua\rL. Berg\r{clear_field}" }

// Corrects the date of the selected specimen's first determination.
fn redate(date: Str) -> Text { "ej\r\r\r{clear_field}{date}\r{sign}" }

test "a determination may give only a year, which is shown and saved as that" {
  latest = "Latest det.   Poa annua, by L. Berg, 1984 "
  var user = User.new()
  expect user.press("{to_date_field("H0006")} 1984 \r").contains(latest)
  expect Fs.files["plants.json"].contains(`"date": "1984"`)

  var next_day = User.new()
  expect next_day.press("{find}H0006\r").contains(latest)

  // The next one still starts with all of today's date.
  expect user.press("dpoa annua\r\r\r").contains("Poa annua, by L. Berg, 2027-01-07")
}

test "a month takes its place in the history, and is listed among the entries" {
  var user = User.new()
  screen = user.press("{to_date_field("H0003")}1961-09\r")
  expect screen.contains("A later determination still sets the current name.")
  expect user.selection().contains("H0003   Symphyotrichum puniceum")
  expect history_dates(user.press("h")) == ["2003-06-11", "1961-09", "1952-10-02"]
  user.press("qe")
  expect user.choices().has("Determination: Poa annua, by L. Berg, 1961-09")
}

test "a date in any other form is refused, and the form stays open" {
  years = ["", " ", "84", "198", "19845", "Sept 1984"]
  others = ["1984-", "1984-9", "1984-00", "1984-13", "1984-09-00", "1984-02-30", "1984 -09"]
  typed = each(years[..] + others)
  keys = each("{to_date_field("H0006")}{typed}\r", "{list_all}ej\r\r\r{clear_field}{typed}\r{sign}")
  var user = User.new()
  expect dialog_lines(user.press(keys))
    .join(" ")
    .contains("The date has to be a real one, written as YYYY, YYYY-MM or YYYY-MM-DD.")
  expect user.app.dialog is some(:form(_)) and Fs.files["plants.json"] == sample
}

test "the form gives each way to write a date, and its refusal fits a small terminal" {
  var user = User.new(), cramped = User.new((40, 10))
  expect dialog_lines(user.press(to_date_field("H0006"))).has("Date YYYY, YYYY-MM or YYYY-MM-DD")
  expect cramped.press("{to_date_field("H0006")}84\r").contains("YYYY-MM-DD.")
}

test "each date in the future has to be confirmed" {
  var user = User.new()
  user.press("isoetes\rdpoa annua\rA. Ng\r")
  expect user.press("{clear_field}2207-01-07\r").contains("2207-01-07 is in the future.")
  expect user.press("{clear_field}2027-01-08\r").contains("2027-01-08 is in the future.")
  expect Fs.files["plants.json"] == sample
  expect user.press("\r").contains("Poa annua, by A. Ng, 2027-01-08")
}

test "this year and this month aren't in the future" {
  (barcode, date) = each(("H0006", "2027"), ("H0005", "2027-01"))
  var user = User.new()
  screen = user.press("{to_date_field(barcode)}{date}\r")
  expect screen.contains("Added the determination.") and screen.contains("by L. Berg, {date} ")
}

test "a year or a month that hasn't begun needs a second Enter" {
  date = each("2911", "2028", "2027-02")
  var user = User.new()
  expect user.press("{to_date_field("H0004")}{date}\r")
    .contains("{date} is in the future. Press Enter again to save it anyway.")
  user.press(escape)
  expect user.app.dialog is none and Fs.files["plants.json"] == sample

  // It begins on the same day as the date that was queried, but it's another date.
  user.press("{to_date_field("H0004")}{date}-01\r")
  expect user.press("{clear_field}{date}\r").contains("{date} is in the future.")
  expect user.press("\r").contains("Poa annua, by L. Berg, {date} ")
}

test "a corrected date has to be real, and one in the future needs a second Enter" {
  var user = User.new()
  screen = user.press("{list_all}ej\r\r\r{clear_field}1911-02-30\r{sign}")
  expect screen.contains("The date has to be a real one")
  expect user.press("\t\t{clear_field}2911-09-20\r\r\r").contains("2911-09-20 is in the future.")
  user.press(escape)
  expect user.app.dialog is none and Fs.files["plants.json"] == sample

  expect user.press("ej\r\r\r{clear_field}2911-09-20\r\r\r").contains("is in the future.")
  expect user.press("\r").contains("by E. Marsh, 2911-09-20")
  expect user.press("ej\r\r\r\r\r\r").contains("Nothing was changed.")
}

test "an invented day is taken out by a correction, whose note quotes both dates" {
  var user = User.new()
  user.press(list_all)
  for date in ["1911-01-01", "1911"] {
    expect user.press(redate(date)).contains("Corrected the entry.")
  }

  var next_day = User.new()
  expect corrections_in(next_day.press("{list_all}h"))
    .join(" ")
    .starts_with(
      "2027-01-07 Corrected by A. Ng"
        + " Was Determination: Aster novae-angliae, by E. Marsh, 1911-01-01"
        + " Became Determination: Aster novae-angliae, by E. Marsh, 1911 2027-01-07 Corrected"
    )

  saved = copy Fs.files["plants.json"]
  expect dialog_lines(next_day.press("qej\r\r")).has("Date 1911")
  expect next_day.press("\r\r{sign}").contains("Nothing was changed.")
  expect Fs.files["plants.json"] == saved
}

test "adding or dropping a month or a day is a change, and correcting a determiner does neither" {
  same_start = ["1911", "1911-01", "1911-01-01"]
  (was, typed) = (each(same_start), each(same_start))
  Fs.write_file("plants.json", sample.replace("1911-09-20", was))
  var user = User.new()
  expect user.press("{list_all}{redate(typed)}")
    .contains(if typed == was { "Nothing was changed." } else { "Corrected the entry." })
  if typed == was { user.press(escape) }

  expect user.press("ej\r\r Jr\r\r{sign}").contains("by E. Marsh Jr, {typed} ")
  expect saved_entries("H0001")[1].ends_with("by E. Marsh Jr, {typed}")
}

test "a day that someone else has just taken out isn't put back by a waiting correction" {
  Fs.write_file("plants.json", sample.replace("1911-09-20", "1911-01-01"))
  var user = User.new()
  user.press("{list_all}ej\r\r Jr\r\r")
  edited = sample.replace("1911-09-20", "1911")
  Fs.write_file("plants.json", edited)
  expect user.press(sign).contains("H0001 has meanwhile been changed.")
  expect Fs.files["plants.json"] == edited
}

test "a month in the file is shown and kept, and is quoted when it's withdrawn" {
  Fs.write_file("plants.json", sample.replace("1979-08-09", "1979-08"))
  var user = User.new()
  expect user.press("{list_all}jjjj").contains("Isoëtes lacustris, by I. Lind, 1979-08 ")
  expect user.press("kaP\r\r").contains("Added the duplicate.")
  expect Fs.files["plants.json"].contains(`"date": "1979-08"`)

  expect corrections_in(user.press("jejw{sign}h")) == [
    "2027-01-07 Withdrawn by A. Ng",
    "Was Determination: Isoëtes lacustris, by I. Lind,",
    "1979-08",
  ]

  expect Fs.files["plants.json"].contains(`"date": "1979-08"`)
}
