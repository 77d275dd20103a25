// Reads and writes the engineer's files.
import file_details
import io
import ./document
import ./export
import ./plan { Plan }

pub data ChangedElsewhere {}
pub data WouldReplaceTable {}
pub data WouldReplaceOther {}

// The table's file. It remembers what the file held, so that a save can tell if someone else has
// changed it since.
pub type TableFile { last_seen: Frozen<List<u8>>? }

// The plan is none if there's no such file yet.
pub fn open(path: Path) -> (TableFile, Plan?) {
  bytes = io.read(path) catch io.Error { reason: :missing, .. } {
    return (TableFile { last_seen: none }, none)
  }

  (TableFile { last_seen: Frozen.of(bytes) }, document.decode(bytes))
}

pub fn TableFile.save(edit self, path: Path, plan: Plan, overwrites: Bool) {
  bytes = document.encode(plan).into_bytes()
  io.update(path, wait: 2s, found => {
    if found is some(current) and current != bytes and not @has_seen(current) and not overwrites {
      fail ChangedElsewhere {}
    }

    bytes
  })

  @last_seen = Frozen.of(bytes)
}

fn TableFile.has_seen(self, bytes: [u8]) -> Bool { @last_seen is some(seen) and seen[..] == bytes }

// The table's name without its folder or its .json, for naming the files that go with it.
pub fn stem(table: Path) -> Text {
  name = table.display().split('/').last() else panic("a split has at least one part")
  name.trim_suffix(".json")
}

pub fn export_to(target: Path, table: Path, plan: Plan) {
  // All that's written is this plan's sequence, and success means that it was.
  claim before io.save(_, written) { export.sequence(plan) returns text and written == text }
  claim never uses files except [files.read, io.save]
  claim if succeeds { io.save returned _ }

  // The file that's written is one in which nothing would be lost.
  claim before io.save(path, _) { last can_export_over(path) returned true }

  text = export.sequence(plan)
  if is_tables_file(target, table) { fail WouldReplaceTable {} }
  if not can_export_over(target) { fail WouldReplaceOther {} }

  io.save(target, text)
}

// Only is_within knows a table that hasn't been saved yet, and only is_same_file a hard link.
fn is_tables_file(path: Path, table: Path) -> Bool {
  io.is_within(saved_at(path), saved_at(table)) or io.is_same_file(path, table)
}

// Where a save would write, even through a link to a file that isn't there yet. A name that was
// made from the table's is invalid to resolve, and a save follows no link there either.
fn saved_at(path: Path) -> Path {
  file_details.resolve_link(path) catch io.Error { reason: :invalid, .. } { path }
}

// An earlier export can be made again, but any other contents may be someone's only copy.
fn can_export_over(path: Path) -> Bool {
  found = io.stat(path) else return true
  if found.kind != :file or found.size == 0 { return true }
  io.open(path).read_exact(0, export.opening.size) is some(start) and start == export.opening.bytes
}

// Saves a plan that there was no chance to ask about, under a name that's free. Returns that name.
pub fn save_copy(table: Path, plan: Plan) -> Path {
  claim never uses files except [io.save_new]

  var number = 1
  loop {
    path: Path = "./{stem(table)}.unsaved-{number}.json"
    io.save_new(path, document.encode(plan)) catch io.Error { reason: :exists, .. } {
      number += 1
      continue
    }

    return path
  }
}
