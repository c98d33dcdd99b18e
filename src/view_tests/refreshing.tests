// Taking up others' changes while browsing, and the warning when the file can't be read.
import io
import tasks
import /src/collection { Collection }
import /src/storage
import /test/keystrokes { add_as_new, escape, list_all, paste }
import /test/samples { sample }
import ./helpers/actions { Edit, Mishap }
import ./helpers/records { links_in }
import ./helpers/screens { listed }
import ./helpers/users { User, disk_with_sample }

with Fs, Disk, FileInfo, FileControl = disk_with_sample()

// Each way to make the screen read the file, starting from the sample. The `last_key` does it.
table Look     | keys: Str   | last_key: Str {
  new_search   | "isoetes\r" | "/"
  last_search  | "isoetes\r" | escape
  clear        | "zzz"       | escape
  first_letter | ""          | "i"
  first_paste  | ""          | paste("iso")
  after_space  | " "         | "i"
  open_name    | "isoetes"   | "\r"
  open_all     | ""          | list_all
}

type Happening = edited(Edit) | mishap(Mishap) | restored | paused | looked(is_all: Bool)

// Each kind of `Edit` alters this.
fn summary(records: Collection) -> (Map<Text, Text>, List<Int>) {
  specimens = records.specimens.by_id.size()
  (
    links_in(records),
    [specimens, records.duplicates.size(), records.determinations.size(), records.notes.size()],
  )
}

test "someone who only browses sees others' changes" {
  var ann = User.new(), bo = User.new()
  ann.press("poa annua")
  bo.press("poa anua\rspoa annua\r/{list_all}jjjjjdpoa anua\rBo\r\r")
  expect ann.press("\r").contains("H0006   Poa annua")

  ann.press("/")
  bo.press("/Zea mays{add_as_new}")
  ann.press("zea")
  expect ann.selection().contains("Zea mays")
}

test "each way of looking shows a name as it now is, and writes nothing" {
  look = each(Look.all)
  var ann = User.new(), bo = User.new()
  ann.press(look.keys)
  bo.press("isoetes\rsCalamaria lacustris{add_as_new}")
  changes = Fs.changes_tried
  screen = ann.press(look.last_key)
  expect ["= ", "H0005   "].any(lead => screen.contains("{lead}Calamaria lacustris"))
  expect not screen.contains("out of date") and Fs.changes_tried == changes
}

// No key reads the file under these two dialogs, but the ids that they hold would be stale if one
// did.
test "an open history or chain keeps to its record in a later reading of the file" {
  var user = User.new()
  shown = user.press("isoetes\r{each("h", "c")}")
  earlier_records = sample
    .replace(`"names": [`, `"names": [{"name": "Abies alba"},`)
    .replace(`"specimens": [`, `"specimens": [{"barcode": "H0000"},`)
  Fs.write_file("plants.json", earlier_records)
  user.app.refresh()
  expect user.press("") == shown
}

test "a file that has been moved away can still be browsed, with a warning until it's back" {
  var user = User.new()
  io.rename("plants.json", "away.json")
  screen = user.press(list_all)
  expect listed(screen) == "H0001 H0002 H0003 H0004 H0005 H0006"
  expect screen.contains("What's shown may be out of date. The file has been moved or deleted.")
  expect user.press("j").contains("out of date") and not Fs.files.has("plants.json")

  io.rename("away.json", "plants.json")
  screen_after = user.press("/{list_all}")
  expect listed(screen_after) == listed(screen) and not screen_after.contains("out of date")
}

test "while the file can't be read, each way of looking keeps the records and says why" {
  look = each(Look.all)
  var user = User.new()
  user.press(look.keys)
  shown = links_in(user.app.catalog.collection)
  mishap = each(Mishap.all)
  mishap.happen()
  changes = Fs.changes_tried

  reason = match mishap {
    :removed => "moved or deleted"
    :emptied | :cut_short => "isn't a valid collection"
    :forbidden => "denied"
  }

  for keys in [look.last_key, escape, list_all] {
    screen = user.press(keys)
    expect screen.contains("may be out of date") and screen.contains(reason)
  }

  expect links_in(user.app.catalog.collection) == shown and Fs.changes_tried == changes
}

test "a save that works ends the warning" {
  var user = User.new()
  Mishap.removed.happen()
  expect user.press("{list_all}aNY\r").contains("out of date")
  Fs.files["plants.json"] = copy sample
  expect not user.press("\rj").contains("out of date")
}

test "a new collection gets no warning until it has had a file, even an empty one" {
  Mishap.removed.happen()
  var user = User.new()
  for keys in ["a", escape, list_all, "/"] { expect not user.press(keys).contains("out of date") }
  expect not Fs.files.has("plants.json")

  Fs.files["plants.json"] = copy `{}`.bytes
  expect not user.press(escape).contains("out of date")
  Mishap.removed.happen()
  expect user.press(list_all).contains("out of date")
}

test "a list that has just opened shows what's in the file, or else warns" (
  happenings: List<Happening>,
) {
  set_time_limit(120s)
  var visitor = User.new()
  for happening in happenings + [Happening.looked(true)] {
    match happening {
      :edited(made) => {
        var curator = User.new() catch _ { continue }
        curator.press(made.all_keys())
      }
      :mishap(mishap) => mishap.happen()
      :restored => {
        Fs.denied = []
        Fs.write_file("plants.json", sample)
      }
      :paused => _ = tasks.sleep(1m)
      :looked(is_all) => {
        has_names = visitor.app.search.highlighted() is not none
        screen = visitor.press(if has_names and not is_all { "\r" } else { list_all })
        saved = (if Fs.files.has("plants.json") {
          storage.load("plants.json").current
        } else {
          none
        }) catch _ {
          none
        }

        expect screen.contains("out of date") == (saved is none)
        if saved is some(records) {
          expect summary(visitor.app.catalog.collection) == summary(records)
        }

        visitor.press(escape)
      }
    }
  }
}
