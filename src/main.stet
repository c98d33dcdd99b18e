// herbarium FILE
//
// Browses the collection in FILE on the terminal.
import cli
import io
import screen_io { ScreenIo }
import system
import terminal
import zone
import extra/term_ui as ui
import ./app { App }
import ./storage
import ./view

// Browses a herbarium's specimens and their determinations, which are kept in FILE.
data Options { file: cli.File }

Options is cli.Cli { file as "FILE" }

// How long the program has to finish after a signal such as SIGTERM.
const time_to_stop = 5s

// Nothing but a save writes to a file.
claim never uses files except [files.read, storage.save]

// Takes over the terminal, runs the view until it ends, and then puts the terminal back.
fn run_on_screen(edit app: App, local: zone.Zone) -> ui.Ending {
  (ending, received) = terminal.full_screen(time_to_stop, screen => with ScreenIo = screen.io() {
    ui.run(edit app, (edit draft, edit provider) => with ui.View = edit provider {
      view.show(edit draft, local.to_local(Clock.now()).date)
    })
  })

  // If a signal stopped the program, it exits by that signal once main has returned.
  if received is some(signal) { Signals.exit_with_signal(signal) }
  ending
}

fn main() -> u8 {
  options = cli.read<Options>("herbarium") catch e { return cli.report(e) }
  var app = App.load(options.file.path()) catch e {
    return io.report(1, "herbarium: {system.unquoted_line("{e}")}")
  }

  local = zone.local(system.time_zone()) catch e {
    return io.report(1, "herbarium: {system.unquoted_line("{e}")}")
  }

  ending = run_on_screen(edit app, local) catch e {
    return io.report(1, "herbarium: can't use the terminal: {e}")
  }

  match ending {
    :quit => 0
    :interrupted => 130  // as a shell reports Ctrl-C
  }
}
