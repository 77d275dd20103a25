import system { FakeDisk }
import ./samples { random_plan }

with Fs, Disk, FileInfo, FileControl = FakeDisk.new()

// What may already be in the file that an export is sent to.
type Occupant =
  | nothing
  | earlier_export(seed: u64)
  | table(seed: u64)
  | damaged_table(seed: u64, kept: u8)
  | other(first: u8, rest: List<u8>)

fn Occupant.bytes(self) -> List<u8> {
  match self {
    :nothing => []
    :earlier_export(seed) => {
      var unlimited = random_plan(seed)
      for edit chamber in unlimited.chambers { chamber.max_wait = none }
      export.sequence(unlimited).into_bytes()
    }
    :table(seed) => document.encode(random_plan(seed)).into_bytes()
    :damaged_table(seed, kept) =>
      copy document.encode(random_plan(seed)).bytes.first_items(Int(kept) + 1)
    :other(first, rest) => concat([[first], rest])
  }
}

test "an export replaces an earlier one or an empty file, and leaves any other as it was" (
  occupant: Occupant,
) {
  io.save("target", occupant.bytes())
  var is_exported = true
  export_to("target", "t.json", plan.example()) catch _ { is_exported = false }
  expect is_exported == (occupant is :nothing | :earlier_export(_))
  expect io.read("target")
    == if is_exported { export.sequence(plan.example()).into_bytes() } else { occupant.bytes() }
}
