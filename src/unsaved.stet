// Saves a copy of the changes that the user had no chance to save.
//
// The view calls `Unsaved.set` after each key. src/shutdown.stet calls `save_copy` when a signal
// comes, and main calls `save_copy_or_print` as its last step.
import io
import ./document
import ./review { Review }
import ./storage

pub locked port Unsaved = Changes { set, uncopied, mark_copied }

// A table is held as the view's own frozen Review, so that handing it over costs nothing.
pub type Changes {
  latest: Frozen<Review>? = none,  // none while there's nothing to lose
  copied: Frozen<Review>? = none,  // what the last copy holds
}

pub fn Changes.new() -> Changes { Changes {} }
pub fn Changes.set(edit self, take latest: Frozen<Review>?) { @latest = latest }
pub fn Changes.mark_copied(edit self, take copied: Frozen<Review>) { @copied = copied }

// The table, if it has changes that are in no file.
pub fn Changes.uncopied(self) -> Frozen<Review>? {
  latest = try @latest
  if @copied is some(copied) and copied.plan == latest.plan { none } else { latest }
}

// The changes that are still in no file, and why.
pub data NotCopied { changes: Frozen<Review>, reason: io.Error }

// This does nothing unless there are changes that are in no file, so it can be called again.
pub fn save_copy(table: Path) {
  changes = Unsaved.uncopied() else return
  path = storage.save_copy(table, changes.plan) catch reason { fail NotCopied { changes, reason } }
  Unsaved.mark_copied(changes)
  Log.line("wafer: the unsaved changes are in {path}")
}

// Nothing can be printed while the screen is up, so this is for when the terminal has been put
// back.
pub fn save_copy_or_print(table: Path) {
  save_copy(table) catch e {
    Console.print(document.encode(e.changes.plan))
    Log.line("wafer: the changes couldn't be saved, so they're printed: {e.reason}")
  }
}
