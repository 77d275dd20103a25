// Why a timetable's rows show just the timing that was found, and when its cycle is 0.
part of timetable

spec fn is_row_of(legs: [Leg], solution: Solution, row: Int, timing: Row) -> Bool {
  if not (0 <= row < legs.size and legs.size <= solution.times.size) { return false }
  last = legs.size - 1
  zero = solution.times[last] + legs[last].carry - solution.period
  timing.pick == solution.times[row] - zero
    and timing.done == timing.pick + legs[row].carry
    and timing.start
      == (if row == 0 { 0 } else { solution.times[row - 1] + legs[row - 1].carry - zero })
    and timing.arm_wait == timing.pick - timing.start - legs[row].approach
    and match legs[row].stay {
      none => timing.wafer_wait is none and timing.overstay == 0
      some(stay) => timing.wafer_wait is some(wait)
        and (if solution.times.size == legs.size {
          wait == since(legs, solution.times, solution.period, stay.loaded_by, row) - stay.process
        })
        and timing.overstay == if stay.max_wait is some(limit) { max(wait - limit, 0) } else { 0 }
    }
}

// In a cycle of 0 ms every pick is at one moment, which leaves no time for anything.
proof fn time_needs_a_cycle(plan: Plan, legs: [Leg], times: [Int], period: Int) {
  require are_legs_of(plan, legs), runs(legs, times, period)
  claim if period == 0 {
    every row in 0..legs.size { not rules.takes_time(plan, row) }
  }

  if period == 0 {
    prove every row in 0..legs.size { times[row] == times[0] } by {
      picks_are_in_order(plan, legs, times, period, 0, row)
      picks_are_in_order(plan, legs, times, period, row, legs.size - 1)
    }

    prove every row in 0..legs.size { not rules.takes_time(plan, row) } by {
      prove row_runs(legs, times, period, if row == legs.size - 1 { 0 } else { row + 1 })
    }
  }
}

// The best timing has a cycle of 0 just when no move takes any time.
proof fn zero_cycle_means_no_time(plan: Plan, legs: [Leg], limits: [Int?], best: Solution) {
  require are_legs_of(plan, legs), are_limits_of(plan, limits)
  require best.period >= 0, runs(legs, best.times, best.period)
  require every other: Solution {
    if other.period >= 0
        and runs(legs, other.times, other.period)
        and keeps(legs, limits, other.times, other.period) {
      best.period <= other.period
    }
  }

  claim (best.period == 0) == every row in 0..legs.size { not rules.takes_time(plan, row) }

  time_needs_a_cycle(plan, legs, best.times, best.period)
  prove if every row in 0..legs.size { not rules.takes_time(plan, row) } { best.period == 0 } by {
    at_once = Solution { period: 0, times: legs.map(_ => 0), critical: [] }
    prove runs(legs, at_once.times, 0) and keeps(legs, limits, at_once.times, 0)
  }
}

// The rows are the solution, on a clock that starts with the cycle.
proof fn rows_are_true(
  plan: Plan,
  legs: [Leg],
  limits: [Int?],
  solution: Solution,
  timetable: Timetable,
) {
  require are_legs_of(plan, legs),
    are_limits_of(plan, limits),
    runs(legs, solution.times, solution.period)
  require timetable.cycle == solution.period, timetable.rows.size == legs.size
  require every row, timing in timetable.rows { is_row_of(legs, solution, row, timing) }
  claim can_run(plan, timetable.picks(), timetable.cycle)
  claim every row, timing in timetable.rows {
    timing.is_true(plan, timetable.picks(), timetable.cycle, row)
  }

  claim timetable.is_on_time() == keeps_limits(plan, timetable.picks(), timetable.cycle)
  claim timetable.is_on_time() == keeps(legs, limits, solution.times, solution.period)

  (picks, cycle) = (timetable.picks(), timetable.cycle)
  prove every earlier in 0..legs.size {
    every row in 0..legs.size {
      since(legs, picks, cycle, earlier, row) == since(legs, solution.times, cycle, earlier, row)
    }
  }

  legs_follow_rules(plan, legs, limits, picks, cycle)
  prove every row, timing in timetable.rows { timing.is_true(plan, picks, cycle, row) } by {
    only_stay(plan, legs, picks, cycle, row)
  }
}

// Starting the clock at another moment changes no wait.
proof fn shifted_overstay(
  plan: Plan,
  picks: [Int],
  times: [Int],
  cycle: Int,
  chamber: Int,
  rows: Int,
) {
  require every unload in 0..plan.moves.size {
    if plan.moves[unload].from is :chamber(index) {
      load = rules.last_load(plan.moves, index, unload)
      waited(plan, picks, cycle, load, unload) == waited(plan, times, cycle, load, unload)
    }
  }

  claim rules.worst_overstay(plan, picks, cycle, chamber, rows)
    == rules.worst_overstay(plan, times, cycle, chamber, rows)

  if 0 < rows <= plan.moves.size {
    shifted_overstay(plan, picks, times, cycle, chamber, rows - 1)
  }
}

proof fn rows_overstay_alike(plan: Plan, legs: [Leg], solution: Solution, timetable: Timetable) {
  require are_legs_of(plan, legs),
    solution.times.size == legs.size,
    timetable.rows.size == legs.size
  require every row, timing in timetable.rows { is_row_of(legs, solution, row, timing) }
  claim overstays(plan, timetable.picks(), solution.period)
    == overstays(plan, solution.times, solution.period)

  prove every row, leg in legs {
    if leg.stay is some(stay) {
      rules.last_load(plan.moves, stay.chamber, row) == stay.loaded_by
    }
  }

  prove every chamber in 0..plan.chambers.size {
    rules.worst_overstay(plan, timetable.picks(), solution.period, chamber, legs.size)
      == rules.worst_overstay(plan, solution.times, solution.period, chamber, legs.size)
  } by {
    shifted_overstay(plan, timetable.picks(), solution.times, solution.period, chamber, legs.size)
  }
}

proof fn moves_overstay_alike(plan: Plan, legs: [Leg], solution: Solution, timetable: Timetable) {
  require are_legs_of(plan, legs),
    solution.times.size == legs.size,
    timetable.rows.size == legs.size
  require every row, timing in timetable.rows { is_row_of(legs, solution, row, timing) }
  claim move_overstays(plan, timetable.picks(), solution.period)
    == move_overstays(plan, solution.times, solution.period)
  claim every row, timing in timetable.rows {
    timing.overstay == move_overstay(plan, timetable.picks(), solution.period, row)
  }

  moves_overstay_by_legs(plan, legs, solution.times, solution.period)
  moves_overstay_by_legs(plan, legs, timetable.picks(), solution.period)
}

proof fn no_move_is_needlessly_late(plan: Plan, timetable: Timetable) {
  require timetable.rows.size == plan.moves.size,
    is_best_for_moves(plan, timetable.picks(), timetable.cycle)
  require every row, timing in timetable.rows {
    timing.overstay == move_overstay(plan, timetable.picks(), timetable.cycle, row)
  }

  claim timetable.blames_none_needlessly(plan)
}

// A table with these moves gets a ✓, and just this cycle time.
pub proof fn safe_cycle_is_shown(plan: Plan, cycle: Int) {
  require rules.is_valid_cycle(plan), is_safe_cycle(plan, cycle)
  claim is_safe(plan)
  claim if of(plan) returns shown { shown.cycle == cycle }

  prove if of(plan) returns shown {
    is_in_time(plan, Solution { period: shown.cycle, times: shown.picks(), critical: [] })
  }
}
