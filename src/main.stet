// herbarium FILE
//
// Browses the collection in FILE on the terminal.
import cli
import io
import screen_io { ScreenIo }
import system
import terminal
import zone
import extra/term_ui as ui
import ./app { App }
import ./keyboard
import ./storage
import ./view

// Browses a herbarium's specimens and their determinations, which are kept in FILE.
data Options { file: cli.File }

Options is cli.Cli { file as "FILE" }

// How long the program has to finish after a signal such as SIGTERM.
const time_to_stop = 5s

// Asks the terminal to tell a paste from typing. term_ui would only ask once the file has been
// read.
const mark_pastes = "\x1b[?2004h"

// Nothing but a save writes to a file.
claim never uses files except [files.read, storage.save]

// The collection, and the time zone that says what today is.
data Setup { app: App, local: zone.Zone }

// The file or the time zone can't be used.
data CantStart { reason: Text }

fn Setup.load(file: Path) -> Setup {
  Setup { app: App.load(file), local: zone.local(system.time_zone()) } catch e {
    fail CantStart { reason: "{e}" }
  }
}

// Keys that are pressed while the file is read count only if the program already has the terminal.
// But with no terminal, a fault in the file should still be reported, and whatever feeds a pipe may
// need the terminal itself.
fn can_load_on_screen(file: Path) -> Bool {
  is_regular = (io.stat(file)?.kind == :file) catch _ { false }  // Loading reports the failure.
  is_regular and Terminal.is_terminal(:input) and Terminal.is_terminal(:output)
}

// Takes over the terminal, runs the view until it ends, and then puts the terminal back.
fn run_on_screen(file: Path) -> ui.Ending {
  loaded: Setup? = if can_load_on_screen(file) { none } else { Setup.load(file) }
  (ending, received) = terminal.full_screen(time_to_stop, screen => keyboard.listen_during(() => {
    with ScreenIo = screen.io(), ScreenIo = keyboard.Relay {} {
      ScreenIo.write(mark_pastes)
      browse(loaded else Setup.load(file))
    }
  }))

  // If a signal stopped the program, it exits by that signal once main has returned.
  if received is some(signal) { Signals.exit_with_signal(signal) }
  ending
}

fn browse(take setup: Setup) -> ui.Ending {
  var app = take setup.app
  ui.run(edit app, (edit draft, edit provider) => with ui.View = edit provider {
    view.show(edit draft, setup.local.to_local(Clock.now()).date)
  })
}

fn main() -> u8 {
  options = cli.read<Options>("herbarium") catch e { return cli.report(e) }
  ending = run_on_screen(options.file.path()) catch e {
    return match e {
      CantStart(cause) => io.report(1, "herbarium: {system.unquoted_line(cause.reason)}")
      else => io.report(1, "herbarium: can't use the terminal: {e}")
    }
  }

  match ending {
    :quit => 0
    :interrupted => 130  // as a shell reports Ctrl-C
  }
}
