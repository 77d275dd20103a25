// Keeps the changes that the user had no chance to save.
//
// A terminal that has stopped taking output can block the view's whole thread for ever. So the
// changes are held where another thread can reach them, and that thread watches for signals.
import cores
import sockets { SignalQueue }
import tasks
import unix { SignalKind }
import ./document
import ./plan { Plan }
import ./review { Review }
import ./storage

// As a shell reports Ctrl-C.
pub const interrupted_code: u8 = 130

// How long the view has to end after a signal, before its terminal is taken to be frozen.
const patience = 3s
const view_ended = tasks.Notify.new()

pub locked port Unsaved = Changes { set, to_keep, mark_kept, end_view, has_view_ended }

pub type Changes {
  latest: Frozen<Review>? = none,  // none while there's nothing to lose
  kept: Plan? = none,              // what the last copy holds
  is_view_running: Bool = true,
}

pub fn Changes.new() -> Changes { Changes {} }
pub fn Changes.set(edit self, take latest: Frozen<Review>?) { @latest = latest }
pub fn Changes.mark_kept(edit self, take plan: Plan) { @kept = plan }
pub fn Changes.has_view_ended(self) -> Bool { not @is_view_running }

pub fn Changes.end_view(edit self) {
  @is_view_running = false
  view_ended.wake_all()
}

pub fn Changes.to_keep(self) -> Plan? {
  plan = (try @latest).plan
  if @kept == plan { none } else { plan }
}

fn save_copy(table: Path, plan: Plan) {
  path = storage.rescue(table, plan)
  Unsaved.mark_kept(plan)
  Log.line("wafer: the unsaved changes are in {path}")
}

// Nothing can be printed while the screen is up, so a failure is left to `keep_or_print`.
fn try_to_keep(table: Path) {
  if Unsaved.to_keep() is some(plan) {
    save_copy(table, plan) catch _ {}
  }
}

// For whatever is still in no file once the terminal has been put back.
pub fn keep_or_print(table: Path) {
  plan = Unsaved.to_keep() else return
  save_copy(table, plan) catch e {
    Console.print(document.encode(plan))
    Log.line("wafer: the changes couldn't be saved, so they're printed: {e}")
  }
}

// Runs beside the view, until a signal comes or it's canceled. Core 0 is the view's.
pub fn watch(signals: SignalQueue, table: Path) {
  cores.each(2, core => if core == 1 {
    received = signals.next()
    as_cleanup(() => {
      try_to_keep(table)
      if view_ended.wait_until(patience, () => Unsaved.has_view_ended()) { return }

      // A signal also cancels this, and so may not have been read yet.
      give_up_on_view(table, received else signals.next(wait: 0s))
    })
  })
}

// The runtime would end the program too, but it first waits on the terminal several times over.
fn give_up_on_view(table: Path, received: SignalKind?) {
  // The view may have finished another edit before it stuck. If there's no copy, it gets the rest
  // of its time, in case the changes can still be printed.
  try_to_keep(table)
  if Unsaved.to_keep() is not none { return }
  if received is some(signal) { Signals.exit_with_signal(signal) }
  tasks.quit(interrupted_code)
}
