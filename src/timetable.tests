import ./samples { Draw, plan_of }

fn picks(timetable: Timetable) -> List<Int> { timetable.rows.map(row => row.pick) }
fn arm_waits(timetable: Timetable) -> List<Int> { timetable.rows.map(row => row.arm_wait) }
fn wafer_waits(timetable: Timetable) -> List<Int?> { timetable.rows.map(row => row.wafer_wait) }

test "with one wafer in the tool, the arm waits out each process" {
  timetable = of(plan_of("iA AB Bo", [(1, 100, none), (2, 50, none)]))
  expect timetable.cycle == 190
  expect picks(timetable) == [10, 120, 180] and arm_waits(timetable) == [0, 100, 50]
}

test "in a backward cycle, the slowest chamber sets the pace and waits cross the boundary" {
  timetable = of(plan_of("Bo AB iA", [(1, 100, none), (2, 50, none)]))
  expect timetable.cycle == 130 and timetable.bottleneck.has(:process(0))
  expect picks(timetable) == [30, 100, 120] and arm_waits(timetable) == [20, 50, 0]
  expect wafer_waits(timetable) == [0, 0, none]
}

test "when processes are quick, the arm sets the pace and the wafers wait" {
  timetable = of(plan_of("Bo AB iA", [(1, 5, none), (2, 7, none)]))
  expect timetable.cycle == 60 and timetable.bottleneck.all(origin => origin == :arm)
  expect arm_waits(timetable) == [0, 0, 0] and wafer_waits(timetable) == [23, 25, none]
}

test "a trip with no time is reported, but only if the arm makes it" {
  var plan = plan_of("iA Ao", [(1, 5, none)])
  _ = plan.travel.swap_remove((:input, :output))
  expect of(plan).cycle == 35
  _ = plan.travel.swap_remove((:output, :input))
  expect of(plan) fails Obstacle.no_travel(:output, :input)
}

test "an invalid route has no timetable, and nor has a cycle that takes no time" {
  expect of(plan_of("iA", [(1, 5, none)])) fails Obstacle.route(:not_restored(0))
  expect of(plan_of("iA Ao", [(1, 0, none)], travel: 0)) fails Obstacle.takes_no_time
}

// Plays three cycles on a running clock, standing still just as long as `waits` says. Returns the
// last cycle's rows, or none if a wafer is taken too early.
fn play(plan: Plan, waits: [Int]) -> List<Row>? {
  var now = 0, at = plan.moves[plan.moves.size - 1].to, ready = Map<Station, Int>()
  var rows = List<Row>()
  for _ in 0..3 {
    rows.clear()
    zero = now
    for row, move in plan.moves {
      start = now - zero
      now += (plan.travel.get((at, move.from)) else 0) + waits[row]
      pick = now - zero
      wafer_wait = ready.swap_remove(move.from).map(time => now - time)
      if wafer_wait is some(wait) and wait < 0 { return none }
      now += plan.pick + plan.travel[(move.from, move.to)] + plan.place
      if move.to is :chamber(index) { ready[move.to] = now + plan.chambers[index].process }
      at = move.to
      rows.push(Row { start, arm_wait: waits[row], pick, done: now - zero, wafer_wait })
    }
  }

  rows
}

test "an arm that follows the timetable sees just what it says" (draw: Draw) {
  plan = draw.plan()
  timetable = of(plan) catch :takes_no_time { return }
  expect arm_waits(timetable).all(wait => wait >= 0)
  expect play(plan, arm_waits(timetable)) == timetable.rows
  expect timetable.rows.last()?.done == timetable.cycle
}

test "the cycle time doesn't depend on which move is listed first" (draw: Draw) {
  var plan = draw.plan()
  timetable = of(plan) catch :takes_no_time { return }
  plan.moves.push(plan.moves.remove(0))
  expect of(plan).cycle == timetable.cycle
}
