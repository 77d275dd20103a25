// wafer [FILE]
//
// Shows a wafer robot's move table on the terminal, and keeps it in FILE.
import cli
import io
import screen_io { ScreenIo }
import terminal
import extra/term_ui as ui
import ./app { App, Request }
import ./document
import ./plan
import ./storage { ChangedElsewhere, TableFile }
import ./view

// Works out the cycle of a wafer robot's repeating moves.
data Options {
  file: cli.File?,  // the table, moves.json by default. A new one starts as an example
}

Options is cli.Cli { file as "FILE" }

type State { app: App, file: TableFile }

// How long the program has to finish after a signal such as SIGTERM.
const time_to_stop = 5s

// Without the mouse, the terminal still lets numbers be selected and copied.
const screen_options = ui.Options { uses_mouse: false, uses_alt: false }

fn load(path: Path) -> State {
  (file, saved) = storage.open(path)
  var app = App.new(saved else plan.example())
  if saved is none {
    app.tell("This file is new, so here's an example to change.")
  }

  State { app, file }
}

// Returns whether it was saved.
fn save(edit state: State, path: Path, overwrites: Bool) -> Bool {
  state.file.save(path, state.app.review.plan, overwrites) catch e {
    state.app.refuse(match e {
      ChangedElsewhere(_) =>
        "Not saved: something else has changed the file. Press S to overwrite it."
      io.Error(reason) => "Not saved: {reason}"
    })

    return false
  }

  state.app.mark_saved()
  state.app.tell("Saved {path.display()}.")
  true
}

fn serve(edit state: State, request: Request, path: Path) {
  match request {
    :save => _ = save(edit state, path, false)
    :overwrite => _ = save(edit state, path, true)
    :save_and_quit => if save(edit state, path, false) { ui.quit() }
  }
}

// Takes over the terminal, runs the view until it ends, and then puts the terminal back.
fn run_on_screen(edit state: State, path: Path) -> ui.Ending {
  (ending, received) = terminal.full_screen(time_to_stop, screen => with ScreenIo = screen.io() {
    ui.run(edit state, screen_options, (edit draft, edit provider) => with ui.View = edit provider {
      view.show(edit draft.app, path.display())
      if draft.app.request.take() is some(request) { serve(edit draft, request, path) }
    })
  })

  // If a signal stopped the program, it exits by that signal once main has returned.
  if received is some(signal) { Signals.exit_with_signal(signal) }
  ending
}

fn main() -> u8 {
  options = cli.read<Options>("wafer") catch e { return cli.report(e) }
  path: Path = if options.file is some(file) { file.path() } else { "moves.json" }
  var state = load(path) catch e {
    return match e {
      io.Error(reason) => io.report(1, "wafer: {reason}")
      document.Invalid(invalid) =>
        io.report(1, "wafer: {path} isn't a move table: {invalid.reason}")
    }
  }

  ending = run_on_screen(edit state, path) catch e {
    return io.report(1, "wafer: can't use the terminal: {e}")
  }

  match ending {
    :quit => 0
    :interrupted => 130  // as a shell reports Ctrl-C
  }
}
