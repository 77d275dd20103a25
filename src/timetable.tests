import ./random_plans { Draw, random_plan }
import ./robot { play }
import ./samples { plan_of }

fn picks(timetable: Timetable) -> List<Int> { timetable.rows.map(row => row.pick) }
fn arm_waits(timetable: Timetable) -> List<Int> { timetable.rows.map(row => row.arm_wait) }
fn wafer_waits(timetable: Timetable) -> List<Int?> { timetable.rows.map(row => row.wafer_wait) }

test "with one wafer in the tool, the arm waits out each process" {
  timetable = of(plan_of("iA AB Bo", [(1, 100, none), (2, 50, none)]))
  expect timetable.cycle == 190
  expect picks(timetable) == [10, 120, 180] and arm_waits(timetable) == [0, 100, 50]
}

test "in a backward cycle, the slowest chamber sets the pace and waits cross the boundary" {
  timetable = of(plan_of("Bo AB iA", [(1, 100, none), (2, 50, none)]))
  expect timetable.cycle == 130 and timetable.bottleneck.has(:process(0))
  expect picks(timetable) == [30, 100, 120] and arm_waits(timetable) == [20, 50, 0]
  expect wafer_waits(timetable) == [0, 0, none]
}

test "when processes are quick, the arm sets the pace and the wafers wait" {
  timetable = of(plan_of("Bo AB iA", [(1, 5, none), (2, 7, none)]))
  expect timetable.cycle == 60 and timetable.bottleneck.all(origin => origin == :arm)
  expect arm_waits(timetable) == [0, 0, 0] and wafer_waits(timetable) == [23, 25, none]
}

test "a trip with no time is reported, but only if the arm makes it" {
  var plan = plan_of("iA Ao", [(1, 5, none)])
  _ = plan.travel.swap_remove((:input, :output))
  expect of(plan).cycle == 35
  _ = plan.travel.swap_remove((:output, :input))
  expect of(plan) fails Obstacle.no_travel(:output, :input)
}

test "an invalid route has no timetable, and nor has a cycle that takes no time" {
  expect of(plan_of("iA", [(1, 5, none)])) fails Obstacle.route(:not_restored(0))
  expect of(plan_of("iA Ao", [(1, 0, none)], travel: 0)) fails Obstacle.takes_no_time
}

test "the arm loads a chamber later, so that its wafer doesn't wait too long" {
  expect wafer_waits(of(plan_of("Bo AB iA", [(1, 20, none), (2, 100, none)]))) == [0, 80, none]
  timetable = of(plan_of("Bo AB iA", [(1, 20, 15), (2, 100, none)]))
  expect timetable.cycle == 130 and timetable.late_rows().is_empty()
  expect arm_waits(timetable) == [5, 0, 65] and wafer_waits(timetable) == [0, 15, none]
}

test "a wait that equals the limit is allowed, and one more millisecond is caught" {
  expect of(plan_of("Bo AB iA", [(1, 5, 25), (2, 7, none)])).late_rows().is_empty()
  timetable = of(plan_of("Bo AB iA", [(1, 5, 24), (2, 7, none)]))
  expect timetable.rows.map(row => row.overstay) == [0, 1, 0]
}

// A's wafer has to sit through five trips. The arm's 150 ms of idling falls in A's stay or in C's.
test "a wafer that must overstay does so by as little as it can, and other limits are kept" {
  expect wafer_waits(of(plan_of("Co BC AB iA", [(1, 20, 0), (2, 200, none), (3, 60, none)])))
    == [140, 0, 30, none]
  timetable = of(plan_of("Co BC AB iA", [(1, 20, 0), (2, 200, none), (3, 60, 0)]))
  expect timetable.cycle == 230 and timetable.late_rows() == [2]
  expect wafer_waits(timetable) == [0, 0, 170, none]
}

test "an arm that follows the timetable sees just what it says" (draw: Draw) {
  plan = draw.plan()
  timetable = of(plan) catch :takes_no_time { return }
  expect arm_waits(timetable).all(wait => wait >= 0)
  expect play(plan, arm_waits(timetable)) == timetable.rows
  expect timetable.rows.last()?.done == timetable.cycle
}

test "the cycle time doesn't depend on which move is listed first" (draw: Draw) {
  var plan = draw.plan()
  timetable = of(plan) catch :takes_no_time { return }
  plan.moves.push(plan.moves.remove(0))
  expect of(plan).cycle == timetable.cycle
}

test "entering the waits that were caught as the limits leaves none caught" (draw: Draw) {
  var plan = draw.plan()
  timetable = of(plan) catch :takes_no_time { return }
  for row in timetable.late_rows() {
    :chamber(index) = plan.moves[row].from else panic("only a chamber has a limit")
    wait = timetable.rows[row].wafer_wait else panic("it waited")
    plan.chambers[index].max_wait = max(wait, plan.chambers[index].max_wait else 0)
  }

  expect of(plan).late_rows().is_empty() and of(plan).cycle == timetable.cycle
}

// Tries every way for the arm to stand still for up to `most` in all, least first. Returns the
// first cycle time that keeps every limit.
fn shortest_by_search(plan: Plan, most: Int) -> Int? {
  for total in 0..=most {
    if spread(plan, [], total) is some(cycle) { return cycle }
  }

  none
}

fn spread(plan: Plan, waits: List<Int>, left: Int) -> Int? {
  if waits.size == plan.moves.size - 1 {
    rows = try play(plan, waits + [left])
    return if rows.all(row => row.overstay == 0) { rows.last()?.done } else { none }
  }

  for wait in 0..=left {
    if spread(plan, waits + [wait], left - wait) is some(cycle) { return cycle }
  }

  none
}

test "the cycle is the shortest that a search of every timing finds" {
  moves = each("Bo AB iA", "iA Bo AB", "AB Bo iA")
  (first, second) = (each(0, 2, 5, 9), each(0, 3, 8))
  plan = plan_of(moves, [(1, first, each(0, 1, 3)), (2, second, each(0, 2))], travel: 1)
  timetable = of(plan)
  expected: Int? = if timetable.late_rows().is_empty() { timetable.cycle } else { none }
  expect shortest_by_search(plan, 20) == expected
}

// Orders timings as README.md does: by which chambers overstay, then by how much, then by the
// cycle, then by which moves overstay, and then by how much.
type Rank = (List<Bool>, List<Int>, Int, List<Bool>, List<Int>)

fn rank(plan: Plan, rows: [Row]) -> Rank {
  var worst = List.filled(plan.chambers.size, 0)
  for row, move in plan.moves {
    if move.from is :chamber(index) { worst[index] = max(worst[index], rows[row].overstay) }
  }

  by_move = rows.map(row => row.overstay)
  (worst.map(ms => ms > 0), worst, rows[rows.size - 1].done, by_move.map(ms => ms > 0), by_move)
}

// Tries every way for the arm to go on from these waits, and stand still for up to `left` more.
fn best_by_search(plan: Plan, waits: List<Int>, left: Int) -> Rank? {
  if waits.size == plan.moves.size { return rank(plan, try play(plan, waits)) }
  List
    .filled_by(left + 1, wait => best_by_search(plan, waits + [wait], left - wait))
    .filter_map(found => found)
    .min()
}

type Setup = (plan.Step, plan.Millis, plan.Millis?)

// While the arm waits for step 2, either step 1's wafer or step 3's has to wait too.
test "of two limits that can't both be kept, the one that's listed first is" {
  first: Setup = (1, 2, each(0, 3, 4, 6))
  slow: Setup = (2, 12, none)
  last: Setup = (3, 1, each(0, 4, 5))
  for plan in [
    plan_of("Co BC AB iA", [first, slow, last], 1),
    plan_of("Ao BA CB iC", [last, slow, first], 1),
  ] {
    expect best_by_search(plan, [], 10) == rank(plan, of(plan).rows)
  }
}

test "where a chamber takes two wafers, no timing that a search finds is kinder to the moves" {
  var plan = plan_of(
    each("iA BC AB Co iA BC Co AB", "iA BC AB Co BC iA Co AB"),
    [(1, 0, each(1, 3)), (2, 6, each(none, 1)), (3, each(1, 6), none)],
    travel: 1,
  )
  for _ in 0..each(0, 3, 5) { plan.moves.push(plan.moves.remove(0)) }
  timetable = of(plan)
  expect best_by_search(plan, [], arm_waits(timetable).sum()) == rank(plan, timetable.rows)
}

test "no timing that a search finds keeps earlier limits, overstays less or is shorter" (
  seed: u64,
) {
  plan = random_plan(seed, max_moves: 4, max_process: 24)
  timetable = of(plan)

  // Two tables in three, and nearly all in which a wafer overstays, are small enough to search.
  if arm_waits(timetable).sum() > 14 { return }
  expect best_by_search(plan, [], 16) == rank(plan, timetable.rows)
}
