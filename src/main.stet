// wafer [FILE] [--export CSV]
//
// Shows a wafer robot's move table on the terminal, and keeps it in FILE.
import cli
import cores
import io
import screen_io { ScreenIo }
import sockets
import tasks
import terminal
import extra/term_ui as ui
import ./app { App, Request }
import ./document
import ./export { NotSafe }
import ./listing
import ./plan
import ./shutdown { ViewStatus }
import ./storage { ChangedElsewhere, TableFile, WouldReplaceOther, WouldReplaceTable }
import ./unsaved { Changes, Unsaved }
import ./view

// Works out the cycle of a wafer robot's repeating moves.
data Options {
  file: cli.File?,    // the table, moves.json by default. A new one starts as an example
  export: cli.File?,  // where x exports to, NAME.cycle.csv in the working folder by default
}

Options is cli.Cli { file as "FILE", export as "--export CSV" }

type State { app: App, file: TableFile }

// Nothing else writes a file.
claim never uses files except [files.read, TableFile.save, storage.export_to, storage.save_copy]

// Without the mouse, the terminal still lets numbers be selected and copied.
const screen_options = ui.Options { uses_mouse: false, uses_alt: false }

fn load(path: Path) -> State {
  (file, saved) = storage.open(path)
  var app = App.new(saved else plan.example())
  if saved is none {
    app.tell("This file is new, so here's an example to change.")
  }

  State { app, file }
}

// Returns whether it was saved.
fn save(edit state: State, path: Path, overwrites: Bool) -> Bool {
  state.file.save(path, state.app.review.plan, overwrites) catch e {
    match e {
      ChangedElsewhere(_) => state.app.mode = :confirming_overwrite
      io.Error(reason) => state.app.refuse("Not saved: {reason}")
    }

    return false
  }

  state.app.mark_saved()
  state.app.tell("Saved {path.display()}.")
  true
}

fn export_sequence(edit app: App, path: Path, target: Path) {
  claim before storage.export_to(_, _, exported) { identical(exported, (old app).review.plan) }

  storage.export_to(target, path, app.review.plan) catch e {
    return app.refuse(match e {
      NotSafe(_) => "Not exported: mend the problem at the top first."
      WouldReplaceTable(_) => "Not exported: that would replace the table's own file."
      WouldReplaceOther(_) =>
        "Not exported: {target.display()} holds something other than an export."
      io.Error(reason) => "Not exported: {reason}"
    })
  }

  app.tell("Exported {target.display()}.")
}

// The view waits for the search, so that keys which are typed ahead reach the list. It can't draw
// meanwhile, so the foot is written here. Another thread searches, so that a signal can stop that
// in time to keep unsaved changes.
fn find_orders(edit app: App) {
  claim identical(app.review.plan, (old app).review.plan)
  claim never uses files

  (_, last_row) = ScreenIo.size()
  _ = ScreenIo.draw("\x1b[{last_row};1H\x1b[0m\x1b[2K Searching…")
  tool = app.review.plan
  if cores.compute(() => listing.find(tool)) is some(finding) { app.list_orders(finding) }
  ui.repaint()
}

fn serve(edit state: State, request: Request, path: Path, target: Path) {
  claim before TableFile.save(_, _, _, overwrites) { overwrites == (request == :overwrite) }

  match request {
    :save => _ = save(edit state, path, false)
    :overwrite => _ = save(edit state, path, true)
    :save_and_quit => if save(edit state, path, false) { ui.quit() }
    :export => export_sequence(edit state.app, path, target)
    :find_orders => find_orders(edit state.app)
  }
}

fn run_view(take start: State, path: Path, target: Path) -> ui.Ending {
  var state = start
  ending = ui.run(
    edit state,
    screen_options,
    (edit draft, edit provider) => with ui.View = edit provider {
      view.show(edit draft.app, path.display())
      if draft.app.request.take() is some(request) { serve(edit draft, request, path, target) }
      Unsaved.set(if draft.app.has_changes() { draft.app.review } else { none })
    },
  )

  // The user has saved the changes, or has chosen to discard them.
  if ending == :quit { Unsaved.set(none) }
  ViewStatus.mark_ended()
  ending
}

// Takes over the terminal, runs the view until it ends, and then puts the terminal back.
fn run_on_screen(state: State, path: Path, target: Path) -> ui.Ending {
  var ending = ui.Ending.interrupted
  (_, received) = terminal.full_screen(shutdown.time_to_stop, screen => {
    // This has to be inside `full_screen`, which would otherwise keep these signals to itself.
    sockets.receive_signals([:term, :hup, :int, :quit], signals => {
      tasks.cancel_when_with(
        edit ending,
        () => shutdown.watch(signals, path),
        (edit result) => with ScreenIo = screen.io() { result = run_view(state, path, target) },
      )
    })
  })

  // If a signal stopped the program, it exits by that signal once main has returned.
  if received is some(signal) { Signals.exit_with_signal(signal) }
  ending
}

fn main() -> u8 {
  options = cli.read<Options>("wafer") catch e { return cli.report(e) }
  path: Path = if options.file is some(file) { file.path() } else { "moves.json" }
  target: Path = if options.export is some(file) {
    file.path()
  } else {
    "./{storage.stem(path)}.cycle.csv"
  }

  state = load(path) catch e {
    return match e {
      io.Error(reason) => io.report(1, "wafer: {reason}")
      document.Invalid(invalid) =>
        io.report(1, "wafer: {path} isn't a move table: {invalid.reason}")
    }
  }

  with Unsaved = Changes.new(), ViewStatus = shutdown.Status.new() {
    ending = run_on_screen(state, path, target) catch e {
      unsaved.save_copy_or_print(path)
      return io.report(1, "wafer: can't use the terminal: {e}")
    }

    unsaved.save_copy_or_print(path)
    match ending {
      :quit => 0
      :interrupted => shutdown.interrupted_code
    }
  }
}
