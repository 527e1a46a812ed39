// sales-totals FILE
//
// Shows a forecast as a grid in which any total can be typed over.
import cli
import io
import screen_io { ScreenIo }
import system
import terminal
import extra/term_ui as ui
import ./app { App }
import ./forecast_file { Forecast }
import ./keys { KeyMemory }
import ./saving
import ./view

// Only a save writes a file, or has the forecast count as saved or not.
claim never uses files except [files.read, saving.save]
claim never uses App.mark_saved except [saving.save]
claim never uses App.mark_not_saved except [saving.save]

// Edits the unit forecast in FILE, a CSV file with the columns product, region, month and units.
data Options {
  file: cli.File,
  out: cli.File?,  // save to this file instead
}

Options is cli.Cli { file as "FILE" }

// How long the program has to finish after a signal such as SIGTERM.
const time_to_stop = 5s

fn load(path: Path) -> Forecast { forecast_file.parse(io.read_text(path)) }

// If a key panics, the library puts all of this back as it was.
type State { app: App, memory: KeyMemory }

// Takes over the terminal, runs the view until it ends, and then puts the terminal back.
fn run_on_screen(take app: App, path: Path) -> ui.Ending {
  var state = State { app, memory: KeyMemory.new() }
  (ending, received) = terminal.full_screen(time_to_stop, screen => with ScreenIo = screen.io() {
    options = ui.Options { uses_mouse: false, uses_alt: false }
    ui.run(edit state, options, (edit draft, edit provider) => with ui.View = edit provider {
      view.show(edit draft.app, edit draft.memory, path)
    })
  })

  // If a signal stopped the program, it exits by that signal once main has returned.
  if received is some(signal) { Signals.exit_with_signal(signal) }
  ending
}

fn main() -> u8 {
  options = cli.read<Options>("sales-totals") catch e { return cli.report(e) }
  path = options.file.path()
  forecast = load(path) catch e {
    return match e {
      io.Error(problem) => io.report(1, "sales-totals: {problem}")
      forecast_file.Invalid(problem) =>
        io.report(1, "sales-totals: {path.display()}: {system.unquoted_line(problem.message)}")
    }
  }

  if options.out is some(out) {
    saving.check_path(out.path()) catch e { return io.report(1, "sales-totals: can't save to {e}") }
  }

  app = App.new(forecast, saving.is_private_file(path))
  ending = run_on_screen(app, options.out?.path() else path) catch e {
    return io.report(1, "sales-totals: can't use the terminal: {e}")
  }

  match ending {
    :quit => 0
    :interrupted => 130  // as a shell reports Ctrl-C
  }
}
