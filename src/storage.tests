import file_details
import system { FakeDisk }
import ./random_plans { random_plan }

with Fs, Disk, FileInfo, FileControl = FakeDisk.new()

// What may already be in the file that an export is sent to.
type Occupant =
  | nothing
  | earlier_export(seed: u64)
  | table(seed: u64)
  | damaged_table(seed: u64, kept: u8)
  | other(first: u8, rest: List<u8>)

fn Occupant.bytes(self) -> List<u8> {
  match self {
    :nothing => []
    :earlier_export(seed) => {
      var unlimited = random_plan(seed)
      for edit chamber in unlimited.chambers { chamber.max_wait = none }
      export.sequence(unlimited).into_bytes()
    }
    :table(seed) => document.encode(random_plan(seed)).into_bytes()
    :damaged_table(seed, kept) =>
      copy document.encode(random_plan(seed)).bytes.first_items(Int(kept) + 1)
    :other(first, rest) => concat([[first], rest])
  }
}

test "an export replaces an earlier one or an empty file, and leaves any other as it was" (
  occupant: Occupant,
) {
  io.save("target", occupant.bytes())
  var is_exported = true
  export_to("target", "t.json", plan.example()) catch _ { is_exported = false }
  expect is_exported == (occupant is :nothing | :earlier_export(_))
  expect io.read("target")
    == if is_exported { export.sequence(plan.example()).into_bytes() } else { occupant.bytes() }
}

// Each of four names is a file's own, or a link to a later one.
test "an export is made just when its name and the table's lead to different files" {
  names: [Path; 4] = ["a", "b", "c", "d"]
  leads_to = [each(0..4), each(1..4), each(2..4), 3]
  var ends = [0, 1, 2, 3]
  for name, next in reverse leads_to {
    if next == name { continue }
    file_details.make_symlink(names[next], names[name])
    ends[name] = ends[next]
  }

  (table, target) = (each(0..4), each(0..4))
  saved: Plan? = each(none, Plan {})
  if saved is some(empty) { io.save(names[table], document.encode(empty)) }
  var is_exported = true
  export_to(names[target], names[table], plan.example()) catch WouldReplaceTable(_) {
    is_exported = false
  }

  expect is_exported == (ends[target] != ends[table]) and open(names[table]).1 == saved
  if is_exported {
    expect io.read_text(names[ends[target]]) == export.sequence(plan.example())
  }
}
