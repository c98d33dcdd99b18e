// A long name can be read in full before anything is saved with it.
import /src/storage
import /test/keystrokes { clear_field, down, paste }
import /test/samples { sample }
import ./helpers/screens { unwrapped }
import ./helpers/users { User, disk_with_sample }

with Fs, Disk, FileInfo, FileControl = disk_with_sample()

// Each list of names, by the keys that open it with nothing typed.
table NameList | keys: Str {
  first_screen | ""
  sinking      | "isoetes\rs"
  determining  | "isoetes\rd"
  correcting   | "isoetes\rej\r{clear_field}"
}

// An accent that's typed separately takes no column, and 草 takes two.
table Letter | text: Str {
  plain      | "m"
  accented   | "e\u{308}"
  wide       | "草"
  hyphenated | "f-"
}

type WordLength = Int where 1 <= it <= 80
type Words = List<(Letter, WordLength)> where 1 <= it.size <= 4
type NameLength = Int where 2 <= it <= 200

// Repeats the words, after a digit to search by, up to so many characters.
fn long_name(digit: Int, words: Words, length: Size) -> Text {
  phrase = words.map(((letter, count)) => letter.text.repeat(count)).join(" ")
  chars = "{digit}{"{phrase} ".repeat(length)}".char_list()[..length - 1].map(char => "{char}")
  chars.join("") + "z"
}

// The open name is a synonym, and it and its link are as long as the name that's picked.
fn check_name_can_be_read(words: Words, length: NameLength, size: (Int, Int), list: NameList) {
  [open, link, wanted, new] = [1, 2, 3, 4].map(digit => long_name(digit, words, length))[..] else {
    panic("there are four")
  }

  names = [
    "\{\"name\": \"{open}\", \"synonym_of\": \"{link}\"}",
    "\{\"name\": \"{link}\"}",
    "\{\"name\": \"{wanted}\", \"synonym_of\": \"Chamerion angustifolium\"}",
  ]

  renamed = sample.replace(`{"name": "Isoëtes lacustris"}`, names.join(","))
  Fs.write_file("plants.json", renamed.replace("Isoëtes lacustris", open))
  var user = User.new(size)
  user.press("{list.keys.replace("isoetes", "1")}{down}{down}")
  expect unwrapped(user.selection()).starts_with(unwrapped(wanted))
  if list is :sinking {
    expect user.dialog_text().contains(unwrapped(open))
    expect user.dialog_text().contains(unwrapped(link))
  }

  // Ctrl-N picks what's typed, and Enter a name that it matches.
  for typed in [new, wanted.trim_suffix("z")] {
    screen = user.press("{clear_field}{paste(typed)}")
    shown = if list is :first_screen {
      unwrapped(screen.replace("│", ""))
    } else {
      user.dialog_text()
    }

    expect shown.contains(unwrapped(typed))
  }

  expect unwrapped(user.selection()).starts_with(unwrapped(wanted))
  if list is :determining | :correcting {
    expect user.press("\r").contains("Determiner")
      and user.dialog_text().contains(unwrapped(wanted))
  }
}

test "long names that begin alike are each shown in full, in every list and in the form" {
  start = "Dactylorhiza majalis (Rchb.) P.F.Hunt & Summerh. subsp. traunsteinerioides"
  names = [
    "{start} (Pugsley) R.M.Bateman & Denholm",
    "{start} var. eborensis (Godfery) R.M.Bateman & Denholm",
    "{start} var. francis-drucei (Wilmott) R.M.Bateman & Denholm",
    "{start} var. {"longissima ".repeat(11).trim()}",
  ]

  expect names[3].char_count() == 200
  for name in names { _ = storage.save("plants.json", :add_name(name)) }
  list = each(NameList.all)
  at = each(0..names.size)
  var user = User.new()
  user.press("{list.keys}dactyl{down.repeat(at)}")
  expect unwrapped(user.selection()) == unwrapped(names[at])
  if list is :determining | :correcting {
    expect user.press("\r").contains("Determiner")
      and user.dialog_text().contains(unwrapped(names[at]))
  }
}

test "a name of up to 200 characters can be read in full before anything is saved with it" (
  words: Words,
  length: NameLength,
  extra_columns: u8,
  extra_rows: u8,
  list: NameList,
) {
  check_name_can_be_read(
    words,
    length,
    (80 + Int(extra_columns) % 64, 24 + Int(extra_rows) % 16),
    list,
  )
}

test "names that take the most rows, or just fill one, can be read in full at 80 by 24" {
  set_time_limit(120s)
  words: Words = each([(:wide, 80)], [(:plain, 35)], [(:plain, 80)])
  check_name_can_be_read(words, each(200, 35, 69, 70, 77, 78), (80, 24), each(NameList.all))
}
