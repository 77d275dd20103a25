import ./samples { Draw, plan_of }

fn causes(plan: Plan) -> Text {
  times = timetable.of(plan)
  List
    .filled_by(plan.moves.size, row => cause_of_wait(plan, times, row)?.words(plan) else "-")
    .join(", ")
}

test "the arm waits for a process to end" {
  expect causes(plan_of("iA AB Bo", [(1, 100, none), (2, 50, none)])) == "-, A process, B process"
}

test "the arm holds back for a chamber's limit" {
  expect causes(plan_of("Bo AB iA", [(1, 20, 15), (2, 100, none)])) == "B process, -, A limit"
}

// A, C and D make a chain of 371 ms, which takes two cycles to come round.
test "a cycle of 185.5 ms is rounded up, and says where" {
  plan =
    plan_of("Co BD AC iB Do iA", [(1, 100, none), (1, 100, none), (2, 101, none), (2, 100, none)])
  expect timetable.of(plan).cycle == 186
  expect causes(plan) == "C process, -, A process, -, D process, rounding"
}

test "each wait has a cause, and rounding is only ever a millisecond" (draw: Draw) {
  plan = draw.plan()
  times = timetable.of(plan) catch :takes_no_time { return }
  for row, timing in times.rows {
    cause = cause_of_wait(plan, times, row)
    expect (cause is none) == (timing.arm_wait == 0)
    expect (cause?.rounding else 0) <= 1
  }
}

test "a wafer's finishing time carries across the boundary" {
  // The cycle is 130 ms. A is loaded at its very end, and B at 110.
  plan = plan_of("Bo AB iA", [(1, 100, none), (2, 50, none)])
  times = timetable.of(plan)
  expect ready_time(plan, times, 0, 0) == 100 and ready_time(plan, times, 0, 3) == 230
  expect ready_time(plan, times, 1, 0) == 30 and ready_time(plan, times, 1, 2) == 160
}

test "a wafer may have finished before the cycle begins" {
  plan = plan_of("Bo AB iA", [(1, 5, none), (2, 7, none)])
  expect ready_time(plan, timetable.of(plan), 1, 0) == -13
  expect longest_wait(plan, timetable.of(plan), 1) == 23
}

test "the hourly output counts every wafer of the cycle, and is rounded down" {
  single = plan_of("Ao iA", [(1, 69_970, none)])
  expect wafers_per_hour(single, timetable.of(single)) == "51.42"
  twins = plan_of("Ao iA Bo iB", [(1, 970, none), (1, 970, none)])
  expect wafers_per_hour(twins, timetable.of(twins)) == "7,200.00"
}

test "the bottleneck is the slowest chamber, or else the arm" {
  slow = plan_of("Bo AB iA", [(1, 100, none), (2, 50, none)])
  expect bottleneck(slow, timetable.of(slow)) == "A"
  quick = plan_of("Bo AB iA", [(1, 5, none), (2, 7, none)])
  expect bottleneck(quick, timetable.of(quick)) == "the arm"
}
