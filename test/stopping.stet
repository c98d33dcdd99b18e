// Stops the built program with SIGTERM. Only a real process shows that it ends by that signal, and
// not with an exit code that looks like it.
import exec
import io
import tasks
import extra/tui
import ./samples { sample }
import ./tour

const sigterm = 15

pub fn run() {
  io.save("plants.json", sample)
  child = tour.start()
  terminal = Exec.stream(child, :input) else panic("it has no terminal")
  var screen = tui.Pane.new(80, 24, 0)
  tour.press(terminal, edit screen, "", "Names")
  tour.press(terminal, edit screen, "isoetes\raNY", "Institution   NY")
  if Exec.signal(child, :term, false) is not :done { panic("it couldn't be sent the signal") }

  while tasks.limit_waits(60s, () => terminal.next()) is some(output) { _ = screen.push(output) }
  if exec.wait_for_end(child) != :killed(sigterm) { panic("it didn't end by the signal") }
  if screen.frame(0).text().contains("Institution") { panic("it didn't put the terminal back") }
  if io.read("plants.json") != sample { panic("it changed the file") }
}
