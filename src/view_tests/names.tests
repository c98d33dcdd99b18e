// Adding, sinking, unsinking and deleting names.
import /src/storage
import /test/keystrokes { add_as_new, escape }
import /test/samples { sample }
import ./helpers/records { links_in, saved_dossier }
import ./helpers/screens { dialog_lines }
import ./helpers/users { User, disk_with_sample }

with Fs, Disk, FileInfo, FileControl = disk_with_sample()

// With so few names, two users often decide about the same one.
type Taxon = a | b | c

type Decision = sink_into(Taxon) | unsink | delete

// Ctrl-N adds a name that the user doesn't have, and Enter picks one that they do.
fn pick(taxon: Taxon) -> Text { "{taxon.name}{add_as_new}\r" }

fn Decision.keys(self) -> Text {
  match self {
    :sink_into(target) => "s{pick(target)}"
    :unsink => "uy"
    :delete => "xy"
  }
}

test "a new name is saved, and only its own key adds it" {
  var user = User.new()
  expect user.press("Carex nigra\r").contains("No name matches.")
  expect Fs.files["plants.json"] == sample

  screen = user.press(add_as_new)
  expect screen.contains("Added the name.") and screen.contains("Carex nigra")
  expect not user.press("j").contains("Added the name.")

  var next_day = User.new()
  expect next_day.press("").contains("Carex nigra")
}

test "a new name stays if the determination that it was added for is canceled" {
  var user = User.new()
  before = saved_dossier("H0005")
  user.press("isoetes\rdCarex nigra{add_as_new}")
  user.press(escape)
  expect saved_dossier("H0005") == before and Fs.files["plants.json"].contains("Carex nigra")

  expect user.press("/carex nigra\r").contains("No specimens.")
  chain = dialog_lines(user.press("c"))
  expect chain.first() == "Carex nigra (accepted)" and chain.last() == "Its synonyms none"
}

test "a user who adds a name second is refused, and then sees the first one's" {
  var ann = User.new(), bo = User.new()
  bo.press("carex nigra")
  ann.press("Carex nigra{add_as_new}")
  expect bo.press(add_as_new).contains("There's already a name")
  expect bo.selection().contains("Carex nigra")
}

test "a determination can go on with a new name that someone else has added first" {
  var ann = User.new(), bo = User.new()
  bo.press("isoetes\r")
  ann.press("Carex nigra{add_as_new}")
  expect bo.press("dcarex nigra{add_as_new}").contains("There's already a name")
  expect bo.press("\rA. Ross\r\r").contains("Carex nigra, by A. Ross")
}

test "every list of names stays open, with what was typed, if a new name isn't added" {
  (opening, once_picked) = each(
    ("", "0 specimens"),
    ("isoetes\rd", "Determine H0005 as Carex nigra"),
    ("isoetes\rs", "is now a synonym of Carex nigra"),
  )

  var ann = User.new(), bo = User.new()
  bo.press("{opening}Carex nigra")
  is_disk_full = each(false, true)
  if is_disk_full { Fs.free_bytes = 0 } else { ann.press("Carex nigra{add_as_new}") }
  bo.press(add_as_new)
  expect bo.session.focused_name() == "search"

  Fs.free_bytes = 1 << 20
  expect bo.press(if is_disk_full { add_as_new } else { "\r" }).contains(once_picked)
}

test "nothing is sunk into a new name that couldn't be saved" {
  var user = User.new()
  user.press("poa annua\rsOchlopoa annua")
  Fs.free_bytes = 0
  expect user.press(add_as_new).contains("Couldn't save")
  expect Fs.files["plants.json"] == sample
}

test "sinking the end of a chain changes the current name of all that's under it" {
  var user = User.new()
  screen = user.press("sym nov\rssym puni\r")
  expect screen.contains("Synonym. Current name: Symphyotrichum puniceum")
  expect screen.contains("H0001   Symphyotrichum puniceum")
  expect user.press("h").contains("1911-09-20  Aster novae-angliae")
}

test "a name can be sunk into a new one, and the same specimen stays selected" {
  var user = User.new()
  user.press("sym nov\rjsLasallea novae-angliae{add_as_new}")
  expect user.selection().contains("H0002   Lasallea novae-angliae")
}

test "a link that closes a loop is reported, and unsinking mends it" {
  var user = User.new((160, 24))
  screen = user.press("sym nov\rsaster nov\r")
  expect screen.contains("Saved, but its chain has no end.")
  expect screen.contains(
    "LOOP: Aster novae-angliae → Virgulus novae-angliae → Symphyotrichum novae-angliae → Aster"
  )

  expect user.press("un").contains("LOOP")
  screen_after = user.press("uy")
  expect screen_after.contains("Accepted name") and not screen_after.contains("LOOP")
}

test "nothing is saved if a name is sunk into itself, or the user cancels" {
  var user = User.new()
  expect user.press("poa annua\rspoa annua\r").contains("can't be a synonym of itself")
  expect user.press(escape).contains("Accepted name")
  expect Fs.files["plants.json"] == sample
}

test "a name that nothing points at is deleted, once that's confirmed" {
  var user = User.new()
  user.press("poa anua\rxn")
  expect Fs.files["plants.json"] == sample
  expect user.press("xy").contains("Deleted Poa anua.")
  expect user.selection().contains("Poa annua") and not Fs.files["plants.json"].contains("Poa anua")
}

test "a name can't be deleted while a determination or a synonym points at it" {
  var user = User.new()

  // Its only determination isn't its specimen's latest.
  expect user.press("aster puniceus\rxy").contains("the name is used in 1 determination.")
  expect user.press("/symphyotrichum nov\rxy").contains("the name has 1 synonym.")
  expect Fs.files["plants.json"] == sample
}

test "deleting a synonym frees the name that it was sunk into" {
  var user = User.new()
  user.press("poa anua\rspoa annua\r")
  expect user.press("/poa annua\rxy").contains("Not deleted")
  expect user.press("/poa anua\rxy").contains("Deleted Poa anua.")
  expect user.press("\rxy").contains("Deleted Poa annua.")
}

test "a name that the file sinks into itself is a loop, and has to be unsunk before it's deleted" {
  own_synonym = `{"name": "Poa anua", "synonym_of": "Poa anua"}`
  Fs.write_file("plants.json", sample.replace(`{"name": "Poa anua"}`, own_synonym))
  var user = User.new()
  expect user.press("poa anua\r").contains("Synonym. Current name: LOOP: Poa anua → Poa anua")
  expect user.press("xy").contains("Not deleted: the name has 1 synonym.")
  expect user.press("uyxy").contains("Deleted Poa anua.")
}

test "a link that someone else has just made also prevents a deletion" {
  var ann = User.new(), bo = User.new()
  ann.press("poa annua\rx")
  bo.press("poa anua\rspoa annua\r")
  expect ann.press("y").contains("the name has 1 synonym.")
}

test "a link that someone else has made is shown before it can be replaced" {
  var ann = User.new(), bo = User.new()
  ann.press("poa anua\r")
  bo.press("poa anua\rspoa annua\r")
  saved_by_bo = copy Fs.files["plants.json"]

  screen = ann.press("sisoetes\r")
  expect screen.contains("Not changed: Poa anua has meanwhile been made a synonym of Poa annua.")
  expect screen.contains("Current name: Poa annua") and Fs.files["plants.json"] == saved_by_bo
  expect ann.press("sisoetes\r").contains("Current name: Isoëtes lacustris")
}

test "a name that someone else has unsunk is shown as accepted before it can be deleted" {
  var ann = User.new()
  ann.press("poa anua\rspoa annua\r")
  var bo = User.new()
  bo.press("poa anua\ruy")

  screen = ann.press("xy")
  expect screen.contains("Not changed: Poa anua has meanwhile been made an accepted name.")
  expect screen.contains("Accepted name") and ann.press("xy").contains("Deleted Poa anua.")
}

test "a name's own link is shown before it's replaced or dropped, and not just its chain's end" {
  key = each("s", "u", "x")
  var user = User.new()
  expect user.press("aster nov\r{key}")
    .contains("At present it's a synonym of Virgulus novae-angliae.")
  user.press(escape)
  expect not user.press("/poa annua\r{key}").contains("At present")
}

test "a name that someone else has just deleted can't be linked to" {
  var ann = User.new(), bo = User.new()
  ann.press("poa annua\rspoa anua")
  bo.press("poa anua\rxy")
  expect ann.press("\r").contains("There's no name Poa anua.")
}

test "nobody undoes a decision about a name that they weren't shown" (
  turns: List<(Bool, Taxon, Decision)>,
) {
  set_time_limit(120s)
  Fs.files["plants.json"] =
    copy `{"names": [{"name": "a", "synonym_of": "b"}, {"name": "b"}]}`.bytes
  var users = [User.new(), User.new()]
  for edit user in users { user.press(pick(:a)) }

  // A name is opened at the end of a turn, so that the other user can change it meanwhile.
  for (is_first, taxon, decision) in turns {
    edit user = users[if is_first { 0 } else { 1 }]
    shown = links_in(user.app.catalog.collection)
    saved = links_in(storage.load("plants.json").current)

    asked = user.press(decision.keys()[..1])
    user.press(decision.keys()[1..])
    now = links_in(storage.load("plants.json").current)
    for name, link in saved {
      if shown.get(name) != link { expect now.get(name) == link }
      if link != "accepted" and now.get(name) != link {
        expect asked.contains("it's a synonym of {link}.")
      }
    }

    for _ in 0..3 { user.press(escape) }  // back to an empty search
    user.press(pick(taxon))
  }
}
