// These tests type into the view, with no terminal, and start from the sample collection.
import system { FakeDisk }
import extra/tui
import ./storage

const sample: [u8] = embed "../sample/collection.json"
const down = "\x1b[B"
const escape = "\x1b"

fn disk_with_sample() -> FakeDisk {
  var disk = FakeDisk.new()
  disk.files["plants.json"] = copy sample
  disk
}

with Fs, Disk, FileInfo, FileControl = disk_with_sample()

type User { app: App, session: ui.Session }

fn User.new(size: (Int, Int) = (80, 24)) -> User {
  User { app: App.new(storage.load("plants.json")), session: ui.Session.new(size) }
}

fn User.frame(edit self) -> tui.Frame {
  @session.render((edit provider) => with ui.View = edit provider { show(edit @app) })
}

// Types the keys, and returns the text on the screen.
fn User.press(edit self, keys: Str) -> ignorable Text {
  @session.send_keys(keys)
  @frame().text()
}

fn User.selection(edit self) -> Text { ui.highlighted_text(@frame()) }

test "part of a name finds it, whatever its case and accents" {
  var user = User.new()
  screen = user.press(each("isoet", "ISO LAC", "lacus iso", "isoët"))
  expect user.selection().contains("Isoëtes lacustris") and not screen.contains("Poa")
  expect user.press("zz").contains("No name matches.")
  expect user.press(escape).contains("Poa annua")
}

test "a name that's typed in full comes first, and the arrows choose another" {
  var user = User.new()
  user.press("poa anua")
  expect user.selection().contains("Poa anua")
  user.press(down)
  expect user.selection().contains("Poa annua")
}

test "a synonym is listed with the end of its chain, or its loop" {
  var user = User.new((120, 24))
  screen = user.press("")
  expect screen.contains("Aster novae-angliae  = Symphyotrichum novae-angliae")
  expect screen.contains(
    "Chamerion angustifolium  = LOOP: Chamaenerion angustifolium → Epilobium angustifolium → Cham"
  )
}
