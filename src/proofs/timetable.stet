// Connects the solver's constraints to the rules, by way of the legs.
part of timetable

spec fn is_leg_of(plan: Plan, row: Int, leg: Leg) -> Bool {
  if not 0 <= row < plan.moves.size { return false }
  move = plan.moves[row]
  previous = plan.moves[if row == 0 { plan.moves.size - 1 } else { row - 1 }]
  leg.approach == trip_time(plan, previous.to, move.from)
    and leg.carry == plan.pick + trip_time(plan, move.from, move.to) + plan.place
    and match leg.stay {
      none => move.from is not :chamber(_)
      some(stay) => move.from == :chamber(stay.chamber)
        and stay.chamber < plan.chambers.size
        and is_stay(plan.moves, stay.loaded_by, row)
        and stay.process == plan.chambers[stay.chamber].process
        and is_same_limit(stay.max_wait, plan.chambers[stay.chamber].max_wait)
    }
}

spec fn is_same_limit(limit: Int?, entered: plan.Millis?) -> Bool {
  if entered is some(ms) { limit is some(kept) and kept == ms } else { limit is none }
}

spec fn are_legs_of(plan: Plan, legs: [Leg]) -> Bool {
  legs.size == plan.moves.size and every row, leg in legs { is_leg_of(plan, row, leg) }
}

spec fn are_limits_of(plan: Plan, limits: [Int?]) -> Bool {
  limits.size == plan.chambers.size
    and every chamber, limit in limits { is_same_limit(limit, plan.chambers[chamber].max_wait) }
}

spec fn are_linked(legs: [Leg]) -> Bool {
  every leg in legs {
    if leg.stay is some(stay) { stay.loaded_by < legs.size }
  }
}

// The time from the end of move `earlier` to the next pick of move `row`.
spec fn since(legs: [Leg], times: [Int], period: Int, earlier: Int, row: Int) -> Int {
  if not (times.size == legs.size and 0 <= earlier < legs.size and 0 <= row < legs.size) {
    return 0
  }

  times[row] - times[earlier] - legs[earlier].carry + if earlier < row { 0 } else { period }
}

spec fn row_runs(legs: [Leg], times: [Int], period: Int, row: Int) -> Bool {
  0 <= row < legs.size
    and since(legs, times, period, if row == 0 { legs.size - 1 } else { row - 1 }, row)
      >= legs[row].approach
    and if legs[row].stay is some(stay) {
      since(legs, times, period, stay.loaded_by, row) >= stay.process
    }
}

spec fn row_keeps(legs: [Leg], limits: [Int?], times: [Int], period: Int, row: Int) -> Bool {
  if 0 <= row < legs.size
      and legs[row].stay is some(stay)
      and stay.chamber < limits.size
      and limits[stay.chamber] is some(limit) {
    since(legs, times, period, stay.loaded_by, row) <= stay.process + limit
  }
}

spec fn runs(legs: [Leg], times: [Int], period: Int) -> Bool {
  times.size == legs.size and every row in 0..legs.size { row_runs(legs, times, period, row) }
}

spec fn keeps(legs: [Leg], limits: [Int?], times: [Int], period: Int) -> Bool {
  every row in 0..legs.size { row_keeps(legs, limits, times, period, row) }
}

spec fn is_row_of(legs: [Leg], solution: Solution, row: Int, timing: Row) -> Bool {
  if not (0 <= row < legs.size and legs.size <= solution.times.size) { return false }
  last = legs.size - 1
  zero = solution.times[last] + legs[last].carry - solution.period
  timing.pick == solution.times[row] - zero
    and timing.done == timing.pick + legs[row].carry
    and timing.start
      == (if row == 0 { 0 } else { solution.times[row - 1] + legs[row - 1].carry - zero })
    and timing.arm_wait == timing.pick - timing.start - legs[row].approach
    and match legs[row].stay {
      none => timing.wafer_wait is none and timing.overstay == 0
      some(stay) => timing.wafer_wait is some(wait)
        and (if solution.times.size == legs.size {
          wait == since(legs, solution.times, solution.period, stay.loaded_by, row) - stay.process
        })
        and timing.overstay == if stay.max_wait is some(limit) { max(wait - limit, 0) } else { 0 }
    }
}

// A pick has just one load, which is the one in its leg.
proof fn only_stay(plan: Plan, legs: [Leg], times: [Int], period: Int, row: Int) {
  require are_legs_of(plan, legs), times.size == legs.size, 0 <= row < legs.size
  claim times[row] - arrives_at(plan, times, period, row)
    == since(legs, times, period, if row == 0 { legs.size - 1 } else { row - 1 }, row)
      - legs[row].approach
  claim every load in 0..legs.size {
    is_stay(plan.moves, load, row) == (legs[row].stay is some(stay) and stay.loaded_by == load)
  }

  claim if legs[row].stay is some(stay) {
    waited(plan, times, period, stay.loaded_by, row)
      == since(legs, times, period, stay.loaded_by, row) - stay.process
  }
}

proof fn legs_run_by_rules(plan: Plan, legs: [Leg], times: [Int], period: Int) {
  require are_legs_of(plan, legs)
  claim can_run(plan, times, period) == runs(legs, times, period)

  if times.size == legs.size {
    prove every row in 0..legs.size {
      row_runs(legs, times, period, row)
        == (times[row] >= arrives_at(plan, times, period, row) and every load in 0..legs.size {
          if is_stay(plan.moves, load, row) { waited(plan, times, period, load, row) >= 0 }
        })
    }
  }
}

proof fn legs_follow_rules(plan: Plan, legs: [Leg], limits: [Int?], times: [Int], period: Int) {
  require are_legs_of(plan, legs), are_limits_of(plan, limits)
  claim can_run(plan, times, period) == runs(legs, times, period)
  claim if times.size == legs.size {
    keeps_limits(plan, times, period) == keeps(legs, limits, times, period)
  }

  legs_run_by_rules(plan, legs, times, period)
  if times.size == legs.size {
    prove every row in 0..legs.size {
      row_keeps(legs, limits, times, period, row) == every load in 0..legs.size {
        if is_stay(plan.moves, load, row) and source(plan, row)?.max_wait is some(limit) {
          waited(plan, times, period, load, row) <= limit
        }
      }
    }
  }
}

proof fn picks_are_in_order(
  plan: Plan,
  legs: [Leg],
  times: [Int],
  period: Int,
  first: Int,
  last: Int,
) {
  require are_legs_of(plan, legs), runs(legs, times, period), 0 <= first <= last < legs.size
  claim times[first] <= times[last]

  if first < last {
    prove row_runs(legs, times, period, last)
    picks_are_in_order(plan, legs, times, period, first, last - 1)
  }
}

// In a cycle of 0 ms every pick is at one moment, which leaves no time for anything.
proof fn time_needs_a_cycle(plan: Plan, legs: [Leg], times: [Int], period: Int) {
  require are_legs_of(plan, legs), runs(legs, times, period)
  claim if period == 0 {
    every row in 0..legs.size { not rules.takes_time(plan, row) }
  }

  if period == 0 {
    prove every row in 0..legs.size { times[row] == times[0] } by {
      picks_are_in_order(plan, legs, times, period, 0, row)
      picks_are_in_order(plan, legs, times, period, row, legs.size - 1)
    }

    prove every row in 0..legs.size { not rules.takes_time(plan, row) } by {
      prove row_runs(legs, times, period, if row == legs.size - 1 { 0 } else { row + 1 })
    }
  }
}

// The rows are the solution, on a clock that starts with the cycle.
proof fn rows_are_true(
  plan: Plan,
  legs: [Leg],
  limits: [Int?],
  solution: Solution,
  timetable: Timetable,
) {
  require are_legs_of(plan, legs),
    are_limits_of(plan, limits),
    runs(legs, solution.times, solution.period)
  require timetable.cycle == solution.period, timetable.rows.size == legs.size
  require every row, timing in timetable.rows { is_row_of(legs, solution, row, timing) }
  claim can_run(plan, timetable.picks(), timetable.cycle)
  claim every row, timing in timetable.rows {
    timing.is_true(plan, timetable.picks(), timetable.cycle, row)
  }

  claim timetable.is_on_time() == keeps_limits(plan, timetable.picks(), timetable.cycle)
  claim timetable.is_on_time() == keeps(legs, limits, solution.times, solution.period)

  (picks, cycle) = (timetable.picks(), timetable.cycle)
  prove every earlier in 0..legs.size {
    every row in 0..legs.size {
      since(legs, picks, cycle, earlier, row) == since(legs, solution.times, cycle, earlier, row)
    }
  }

  legs_follow_rules(plan, legs, limits, picks, cycle)
  prove every row, timing in timetable.rows { timing.is_true(plan, picks, cycle, row) } by {
    only_stay(plan, legs, picks, cycle, row)
  }
}

// A table with these moves gets a ✓, and just this cycle time.
pub proof fn safe_cycle_is_shown(plan: Plan, cycle: Int) {
  require rules.is_valid_cycle(plan), is_safe_cycle(plan, cycle)
  claim is_safe(plan)
  claim if of(plan) returns shown { shown.cycle == cycle }

  prove if of(plan) returns shown {
    is_in_time(plan, Solution { period: shown.cycle, times: shown.picks(), critical: [] })
  }
}
