// The first screen's search: what it finds, and which name it keeps highlighted.
import /src/storage
import /test/keystrokes { add_as_new, down, escape, find, paste }
import ./helpers/actions { Edit, Errand }
import ./helpers/users { User, disk_with_sample }

with Fs, Disk, FileInfo, FileControl = disk_with_sample()

table Search | typed: Str {
  blank      | ""
  broad      | "a"
  genus      | "aster"
  unlisted   | "Poa an"
}

type Interlude = mine(Errand) | theirs(Edit) | their_new_name(Search)
type Interludes = List<Interlude> where it.size <= 6

test "an empty collection says how to begin" {
  Fs.files["plants.json"] = copy `{}`.bytes
  var user = User.new()
  expect user.press("").contains("To add one, type it in full and press Ctrl-N.")
}

test "part of a name finds it, whatever its case and accents" {
  var user = User.new()
  screen = user.press(each("isoet", "ISO LAC", "lacus iso", "isoët"))
  expect user.selection().contains("Isoëtes lacustris") and not screen.contains("Poa")
  expect user.press("zz").contains("No name matches.")
  expect user.press(escape).contains("Poa annua")
}

test "a name that's typed in full comes first, and the arrows choose another" {
  var user = User.new()
  user.press("poa anua")
  expect user.selection().contains("Poa anua")
  user.press(down)
  expect user.selection().contains("Poa annua")
}

test "a name that's typed in full comes before one that matches its letters as well" {
  Fs.files["plants.json"] = copy `{"names": [{"name": "Isoetes"}, {"name": "Isoëtes"}]}`.bytes
  var user = User.new()
  spelling = each("Isoetes", "Isoëtes")
  user.press(spelling)
  expect user.selection().contains(spelling)
}

test "a name is listed with its accents, even if they were typed as separate characters" {
  spelling = each("Isoe\u{308}tes", "Vie\u{323}\u{302}tia")
  _ = storage.save("plants.json", :add_name("{spelling} nova"))
  var user = User.new()
  expect user.press("").contains("{spelling} nova")

  // An accent is marked along with its letter.
  user.press("{spelling} nova")
  expect user.text_where(style => style.color == :cyan and style.bold).contains(spelling)
}

test "a synonym is listed with the end of its chain, or its loop" {
  var user = User.new((120, 24))
  screen = user.press("")
  expect screen.contains("Aster novae-angliae  = Symphyotrichum novae-angliae")
  expect screen.contains(
    "Chamerion angustifolium  = LOOP: Chamaenerion angustifolium → Epilobium angustifolium → Cham"
  )
}

test "a new search highlights the best match in the file as it now is" {
  var ann = User.new(), bo = User.new()
  bo.press("Poa an{add_as_new}")
  ann.press(paste("poa an"))
  expect ann.selection().trim() == "Poa an"
}

test "Enter on a name that has been deleted opens nothing" {
  var ann = User.new(), bo = User.new()
  ann.press("poa anua")
  bo.press("poa anua\rxy")
  screen = ann.press("\r")
  expect screen.contains("There's no name Poa anua.") and screen.contains("│poa anua")
  expect ann.app.page is none
}

test "Enter and Esc keep to the highlighted name when another takes its place in the list" {
  var ann = User.new(), bo = User.new()
  ann.press("poa an{down}")
  highlighted = if ann.selection().contains("Poa annua") { "Poa annua" } else { "Poa anua" }
  bo.press("Poa an{add_as_new}")
  expect ann.press("\r").starts_with(" {highlighted}\n")

  bo.press("/Poa ana{add_as_new}")
  expect ann.press(escape).contains("Poa ana") and ann.selection().contains(highlighted)
}

test "the search keeps its highlighted name when Ctrl-B or e takes up others' changes" {
  var ann = User.new(), bo = User.new()
  ann.press("aster{down}")
  highlighted = ann.selection()
  ann.press("\r")
  bo.press("Zea mays{add_as_new}")
  ann.press(each("e", "{find}H9\r"))
  for _ in 0..2 { ann.press(escape) }
  expect ann.selection() == highlighted
}

test "the name that was opened is still highlighted after a change, even a refused one" {
  var user = User.new()
  user.press("aster{down}\r")
  user.press(each("aNY\r\r", "xy"))
  expect user.press(escape).contains("│aster ")
  expect user.press("\r").starts_with(" Aster novae-angliae\n")
}

test "the name that was opened is still highlighted after two users' changes" {
  var ann = User.new(), bo = User.new()
  expect ann.press("{down.repeat(7)}\rspoa annua\r").contains("Poa anua is now a synonym")
  bo.press("Abies alba{add_as_new}")
  expect ann.press(escape).contains("Abies alba")
  expect ann.press("\r").starts_with(" Poa anua\n")
}

test "whatever is saved while a name is open, Esc finds the search as it was left" (
  search: Search,
  row: u8,
  adds_name: Bool,
  interludes: Interludes,
) {
  set_time_limit(120s)
  var user = User.new()
  user.press("{search.typed}{down.repeat(row % 11)}{if adds_name { add_as_new } else { "\r" }}")
  name = user.app.page?.name else return  // A blank can't be added.
  opened = copy user.app.catalog.collection.taxonomy.spelling(name)

  for interlude in interludes {
    match interlude {
      :mine(errand) => for key in errand.keys().chars {
        if user.app.page is not none { user.press("{key}") }
        if user.app.dialog is none { break }
      }
      :theirs(made) => {
        var other = User.new()
        other.press(made.all_keys())
      }
      :their_new_name(like) => {
        var other = User.new()
        other.press("{like.typed} A{add_as_new}")
      }
    }

    if user.app.dialog is not none { user.press(escape) }
    if storage.load("plants.json").current.taxonomy.find(opened) is none { return }
  }

  user.press(escape)
  expect user.app.search.typed == search.typed
  expect user.press("\r").starts_with(" {opened}\n")
}
