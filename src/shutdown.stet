// Ends the program after a signal such as SIGTERM, without losing unsaved changes.
//
// A terminal that has stopped taking output can block the view's whole thread for ever. So another
// thread watches for signals. When one comes:
// 1. That thread saves a copy of the changes at once.
// 2. If the view ends within `time_for_view`, main puts the terminal back and returns.
// 3. Otherwise that thread copies any later changes, and ends the program itself.
// 4. If no copy could be saved, the view has until `time_to_stop`, in case they can still be
//    printed.
import cores
import sockets { SignalQueue }
import tasks
import unix { SignalKind }
import ./unsaved { Unsaved }

// As a shell reports Ctrl-C.
pub const interrupted_code: u8 = 130

// So long after a signal, the runtime ends the program whatever it's doing. Steps 1 to 3 have to
// fit in that, so the view gets what the two copies leave.
pub const time_to_stop = 5s
const time_for_copies = 2s
const time_for_view = time_to_stop - time_for_copies

// Tells the watching thread that the view has ended.
pub locked port ViewStatus = Status { mark_ended, has_ended, notify }

pub type Status { is_running: Bool = true, on_end: tasks.Notify }

pub fn Status.new() -> Status { Status { on_end: tasks.Notify.new() } }
pub fn Status.has_ended(self) -> Bool { not @is_running }
pub fn Status.notify(self) -> tasks.Notify { @on_end }

pub fn Status.mark_ended(edit self) {
  @is_running = false
  @on_end.wake_all()
}

// Runs beside the view, until a signal comes or it's canceled. Core 0 is the view's.
pub fn watch(signals: SignalQueue, table: Path) {
  cores.each(2, core => if core == 1 {
    received = signals.next()
    as_cleanup(() => {
      unsaved.save_copy(table) catch _ {}  // It's tried again in step 2 or 3.
      if ViewStatus.notify().wait_until(time_for_view, () => ViewStatus.has_ended()) { return }

      // A signal also cancels this, and so may not have been read yet.
      give_up_on_view(table, received else signals.next(wait: 0s))
    })
  })
}

// The runtime would end the program too, but it first waits on the terminal several times over.
fn give_up_on_view(table: Path, received: SignalKind?) {
  // The view may have finished another edit before it stuck. A failure leads to step 4.
  unsaved.save_copy(table) catch _ {}
  if Unsaved.uncopied() is not none { return }
  if received is some(signal) { Signals.exit_with_signal(signal) }
  tasks.quit(interrupted_code)
}
