// Someone who types into the view, with no terminal. Their collection is plants.json, on the
// test's fake disk.
import system { FakeDisk }
import time { Date }
import extra/term_ui as ui
import extra/tui
import /src/app { App }
import /src/labels
import /src/view
import /test/samples { sample }
import ./screens { dialog_lines, unwrapped }

pub const today = Date { year: 2027, month: 1, day: 7 }

pub fn disk_with_sample() -> FakeDisk {
  var disk = FakeDisk.new()
  disk.files["plants.json"] = copy sample
  disk
}

pub data User { app: App, session: ui.Session }

pub fn User.new(size: (Int, Int) = (80, 24)) -> User {
  User { app: App.load("plants.json"), session: ui.Session.new(size) }
}

pub fn User.frame(edit self) -> tui.Frame {
  @session.render((edit provider) => with ui.View = edit provider { view.show(edit @app, today) })
}

// Types the keys, and returns the text on the screen.
pub fn User.press(edit self, keys: Str) -> ignorable Text {
  @session.send_keys(keys)
  @frame().text()
}

pub fn User.selection(edit self) -> Text { ui.highlighted_text(@frame()) }

// Returns all the text on the screen that has such a style.
pub fn User.text_where(edit self, is_wanted: fn(tui.Style) -> Bool) -> Text {
  runs = @frame().runs().join([])
  runs.filter(run => is_wanted(run.style)).map(run => run.text).join("")
}

// Returns what a dialog lists, starting from the selected line.
pub fn User.choices(edit self) -> List<Text> {
  var found = List<Text>()
  while @selection() != found.last() {
    found.push(@selection())
    @press("j")
  }

  found.map(line => labels.tidy(line))
}

// Returns all the text in the open dialog, with no spaces or line breaks.
pub fn User.dialog_text(edit self) -> Text { unwrapped(dialog_lines(@frame().text()).join("")) }
