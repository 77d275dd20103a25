// Works out when each move happens.
//
// In a move, the arm travels empty to the pickup, waits there if it has to, picks the wafer,
// carries it and places it. Times count from the end of the previous cycle's last move.
import ./best_timing
import ./legs {
  Leg, are_legs_of, are_limits_of, keeps, laps, legs_follow_rules, legs_of, limits_of,
  moves_overstay_by_legs, only_stay, picks_are_in_order, row_before, row_runs, runs, since,
}
import ./plan { Plan, Station }
import ./route
import ./rules {
  arrives_at, can_run, has_trips, is_stay, keeps_limits, move_overstay, move_overstays, overstays,
  placed_at, source, waited,
}
import ./solver { Origin, Solution }
import ./timing_rules {
  is_alternative, is_best, is_best_for_moves, is_in_time, is_safe, is_safe_cycle,
}

part proofs/timetable

// Why a plan has no timetable.
pub type Obstacle = route(route.Fault) | no_travel(from: Station, to: Station) | takes_no_time

pub data Row {
  start: Int,     // The arm sets off for the pickup.
  arm_wait: Int,  // How long it stands there.
  pick: Int,      // It begins to pick.
  done: Int,      // The wafer has been placed, and its processing begins.
  // How long the wafer had been finished when the pick began. A wafer from In has none.
  wafer_wait: Int?,
  // How far that is beyond the chamber's limit, or 0.
  overstay: Int,
}

pub data Timetable {
  cycle: Int,
  rows: List<Row>,
  // The chain of constraints that wouldn't fit in a shorter cycle.
  bottleneck: List<Origin>,
}

pub spec fn Timetable.picks(self) -> [Int] { @rows.map(row => row.pick) }

pub spec fn Timetable.is_on_time(self) -> Bool {
  every row in @rows { row.overstay <= 0 }
}

// Each figure in a row is what the rules give for these picks.
spec fn Row.is_true(self, plan: Plan, picks: [Int], cycle: Int, row: Int) -> Bool {
  @arm_wait == @pick - arrives_at(plan, picks, cycle, row)
    and @start == (if row == 0 { 0 } else { placed_at(plan, picks, row - 1) })
    and @done == placed_at(plan, picks, row)
    and (if source(plan, row) is none { @wafer_wait is none and @overstay == 0 })
    and (source(plan, row) is none
      or any load in 0..plan.moves.size { is_stay(plan.moves, load, row) })
    and every load in 0..plan.moves.size {
      if is_stay(plan.moves, load, row) {
        wait = waited(plan, picks, cycle, load, row)
        @wafer_wait is some(shown)
          and shown == wait
          and @overstay
            == if source(plan, row)?.max_wait is some(limit) { max(wait - limit, 0) } else { 0 }
      }
    }
}

// The arm can run this timetable, and its figures are exact. A wafer may still overstay.
pub spec fn Timetable.is_for(self, plan: Plan) -> Bool {
  rules.is_valid_cycle(plan)
    and @cycle > 0
    and can_run(plan, @picks(), @cycle)
    and (every row, timing in @rows { timing.is_true(plan, @picks(), @cycle, row) })
    and @rows.last()?.done == @cycle
}

// A wafer is shown as late only if saving it would make another late, or lengthen the cycle or a
// chamber's longest overstay.
spec fn Timetable.blames_none_needlessly(self, plan: Plan) -> Bool {
  every other: Solution {
    every row, timing in @rows {
      if timing.overstay > 0
          and is_alternative(plan, @picks(), @cycle, other)
          and move_overstay(plan, other.times, other.period, row) == 0 {
        any harmed, now in @rows {
          now.overstay == 0 and move_overstay(plan, other.times, other.period, harmed) > 0
        }
      }
    }
  }
}

pub fn of(plan: Plan) -> Timetable {
  claim succeeds == rules.can_be_timed(plan)
  claim (succeeds and result.is_on_time()) == is_safe(plan)
  claim (fails Obstacle.route(_)) == not rules.is_valid_cycle(plan)
  claim if rules.is_valid_cycle(plan) {
    (fails Obstacle.no_travel(_, _)) == not every row in 0..plan.moves.size { has_trips(plan, row) }
  }

  claim if fails Obstacle.takes_no_time {
    any other: Solution { can_run(plan, other.times, 0) }
  }

  claim if succeeds { result.is_for(plan) }

  // No wafer that waits too long goes unreported.
  claim if succeeds {
    result.is_on_time() == keeps_limits(plan, result.picks(), result.cycle)
  }

  // If any timing keeps every limit then so does this one, and its cycle is no longer.
  claim if succeeds {
    every other: Solution {
      if other.period >= 0
          and can_run(plan, other.times, other.period)
          and keeps_limits(plan, other.times, other.period) {
        result.is_on_time() and result.cycle <= other.period
      }
    }
  }

  // If they can't all be kept, the first chambers keep theirs, and the rest overstay the least.
  claim if succeeds { is_best(plan, result.picks(), result.cycle) }

  // Within that, the first moves keep their limits, and the rest overstay the least.
  claim if succeeds { is_best_for_moves(plan, result.picks(), result.cycle) }
  claim if succeeds { result.blames_none_needlessly(plan) }

  if route.follow(plan).fault is some(fault) { fail Obstacle.route(fault) }
  legs = legs_of(plan) catch blank { fail Obstacle.no_travel(blank.from, blank.to) }
  wanted = limits_of(plan)
  solution = best_timing.of(plan, legs, wanted)
  proof legs_follow_rules(plan, legs, wanted, solution.times, solution.period)
  proof zero_cycle_means_no_time(plan, legs, wanted, solution)
  if solution.period == 0 { fail Obstacle.takes_no_time }
  timetable = Timetable {
    cycle: solution.period,
    rows: List.filled_by(legs.size, row => row_of(legs, solution, row)),
    bottleneck: solution.critical.map(link => link.origin),
  }

  prove every other: Solution {
    if can_run(plan, other.times, other.period) and keeps_limits(plan, other.times, other.period) {
      runs(legs, other.times, other.period) and keeps(legs, wanted, other.times, other.period)
    }
  } by {
    legs_follow_rules(plan, legs, wanted, other.times, other.period)
  }

  proof rows_are_true(plan, legs, wanted, solution, timetable)
  proof rows_overstay_alike(plan, legs, solution, timetable)
  proof moves_overstay_alike(plan, legs, solution, timetable)
  proof no_move_is_needlessly_late(plan, timetable)
  timetable
}

// The cycle time that `of` gives a valid cycle, or none if that wouldn't be safe. This is much
// quicker, since it doesn't follow the wafers or spare the late ones. It fails if a trip is blank.
pub fn safe_cycle(plan: Plan) -> Int? {
  claim succeeds == every row in 0..plan.moves.size { has_trips(plan, row) }
  claim if succeeds and result is some(cycle) { is_safe_cycle(plan, cycle) }
  claim every cycle: Int {
    if is_safe_cycle(plan, cycle) { succeeds and result is some(given) and given == cycle }
  }

  (legs, wanted) = (legs_of(plan), limits_of(plan))
  proof best_timing.fits_by_legs(plan, legs, wanted)
  prove every other: Solution {
    is_in_time(plan, other) == best_timing.fits(plan, wanted, other)
  } by {
    legs_follow_rules(plan, legs, wanted, other.times, other.period)
  }

  found = try best_timing.within_limits(plan, legs, wanted)
  proof zero_cycle_means_no_time(plan, legs, wanted, found)
  if found.period == 0 { none } else { found.period }
}

// The rows that take a wafer out after its limit.
pub fn Timetable.late_rows(self) -> List<Size> {
  claim result.is_empty() == @is_on_time()

  var late = List<Size>()
  for row, timing in @rows {
    if timing.overstay > 0 { late.push(row) }
  }

  late
}

fn row_of(legs: [Leg], solution: Solution, row: Size) -> Row {
  claim is_row_of(legs, solution, row, result)

  leg = legs[row]
  last = legs.size - 1
  zero = solution.times[last] + legs[last].carry - solution.period
  pick = solution.times[row] - zero
  start = done_before(legs, solution, row_before(row, legs.size), row) - zero
  arm_wait = pick - start - leg.approach
  var timing = Row { start, arm_wait, pick, done: pick + leg.carry, wafer_wait: none, overstay: 0 }
  if leg.stay is some(stay) {
    wait = solution.times[row] - done_before(legs, solution, stay.loaded_by, row) - stay.process
    timing.wafer_wait = wait
    if stay.max_wait is some(limit) and wait > limit { timing.overstay = wait - limit }
  }

  timing
}

// When the move in row `earlier` last ended before `row` began, on the solver's clock.
fn done_before(legs: [Leg], solution: Solution, earlier: Size, row: Size) -> Int {
  solution.times[earlier] + legs[earlier].carry - laps(earlier, row) * solution.period
}
