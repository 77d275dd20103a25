// Finds the best timing of the legs. If none keeps every limit, they're loosened as little as they
// can be: first for each chamber, and then for each move.
import ./legs {
  Leg, Limits, are_legs_of, are_limits_of, are_wishes_of, constraints, keeps, legs_run_by_rules,
  moves_overstay_by_legs, only_stay, picks_are_in_order, row_keeps, runs, since, wishes_of,
}
import ./plan { Plan }
import ./rules { can_run, move_overstay, move_overstays }
import ./solver { Constraint, Solution, are_met }
import ./timing_rules { can_use, is_alternative, is_best, is_best_for_moves }
import ./wishes

part proofs/limits, proofs/moves

pub fn of(plan: Plan, legs: [Leg], wanted: Limits) -> Solution {
  proved require are_legs_of(plan, legs) and are_limits_of(plan, wanted)
  claim can_use(plan, result) and is_best(plan, result.times, result.period)
  claim is_best_for_moves(plan, result.times, result.period)
  claim every other: Solution {
    if other.period >= 0
        and runs(legs, other.times, other.period)
        and keeps(legs, wanted, other.times, other.period) {
      keeps(legs, wanted, result.times, result.period) and result.period <= other.period
    }
  }

  proof fits_by_legs(plan, legs, wanted)
  found = within_limits(plan, legs, wanted) else {
    (limits, timing) = loosen_chamber_limits(plan, legs)
    return shorten_move_overstays(plan, legs, limits, timing)
  }

  proof no_overstay_is_best(plan, wanted, found)
  proof on_time_is_best_for_moves(plan, legs, wanted, found)
  found
}

// The limits may be looser than the plan's own.
pub fn within_limits(plan: Plan, legs: [Leg], limits: Limits) -> Solution? {
  proved require are_legs_of(plan, legs) and are_no_tighter(plan, limits)
  claim if result is some(found) { is_shortest(plan, limits, found) }
  claim if result is none {
    every other: Solution { not fits(plan, limits, other) }
  }

  proof fits_by_legs(plan, legs, limits)
  solver.solve(legs.size, constraints(legs, limits))
}

// Keeps each chamber's limit that fits with the ones before it, and then raises each of the others
// by as little as it can.
fn loosen_chamber_limits(plan: Plan, legs: [Leg]) -> (Limits, Solution) {
  proved require are_legs_of(plan, legs)
  claim is_shortest(plan, result.0, result.1)
  claim every other: Solution {
    if is_shortest(plan, result.0, other) { is_best(plan, other.times, other.period) }
  }

  var limits: Limits = List.filled(plan.chambers.size, none)
  var best =
    within_limits(plan, legs, limits) else panic("without limits, a long enough cycle always fits")
  for index, chamber in plan.chambers {
    invariant is_shortest(plan, limits, best) and are_kept_in_order(plan, limits, index)

    if chamber.max_wait is some(ms) {
      _ = try_chamber_limit(plan, legs, index, ms, edit limits, edit best)
    }
  }

  spec kept = limits
  for index, chamber in plan.chambers {
    // The limits that were kept stay as they are, while the others are raised in turn.
    invariant is_shortest(plan, limits, best) and are_stretched_least(plan, kept, limits, index)

    spec before = limits
    if chamber.max_wait is some(ms) and limits[index] is none {
      proof still_breaks(plan, kept, limits, index)
      find_least_chamber_limit(plan, legs, index, ms, edit limits, edit best)
    }

    proof one_more_stretched(plan, kept, before, limits, index)
  }

  prove every other: Solution {
    if is_shortest(plan, limits, other) { is_best(plan, other.times, other.period) }
  } by {
    least_stretch_is_best(plan, kept, limits, other)
  }

  (limits, best)
}

// Gives a chamber that can't keep a limit of `ms` the shortest that it can keep.
fn find_least_chamber_limit(
  plan: Plan,
  legs: [Leg],
  chamber: Size,
  ms: Int,
  edit limits: Limits,
  edit best: Solution,
) {
  proved require are_legs_of(plan, legs) and is_shortest(plan, limits, best)
  proved require chamber < limits.size
    and limits[chamber] is none
    and plan.chambers[chamber].max_wait is some(entered)
    and entered == ms
  proved require must_overstay(plan, limits, chamber, 1)
  claim is_shortest(plan, limits, best) and differ_only_at(old limits, limits, chamber)
  claim limits[chamber] is some(limit)
    and limit > ms
    and must_overstay(plan, old limits, chamber, limit - ms)

  // No wafer waits for longer than a cycle.
  spec start = best
  proof waits_fit_in_cycle(plan, legs, best.times, best.period, chamber, legs.size)
  var too_short = ms, enough = best.period + 1
  while enough - too_short > 1 {
    invariant is_shortest(plan, limits, best) and differ_only_at(old limits, limits, chamber)
    invariant ms <= too_short < enough
      and must_overstay(plan, old limits, chamber, too_short + 1 - ms)
    invariant if limits[chamber] is some(limit) {
      limit == enough
    } else {
      enough == start.period + 1
    }

    middle = (too_short + enough) / 2
    if try_chamber_limit(plan, legs, chamber, middle, edit limits, edit best) {
      enough = middle
    } else {
      too_short = middle
    }
  }
}

// Sets one chamber's limit and updates the best timing, unless no timing would be left.
fn try_chamber_limit(
  plan: Plan,
  legs: [Leg],
  chamber: Size,
  ms: Int,
  edit limits: Limits,
  edit best: Solution,
) -> Bool {
  proved require are_legs_of(plan, legs) and is_shortest(plan, limits, best)
  proved require chamber < plan.chambers.size
    and plan.chambers[chamber].max_wait is some(entered)
    and entered <= ms
  claim is_shortest(plan, limits, best) and differ_only_at(old limits, limits, chamber)
  claim if result { limits[chamber] == ms } else { limits[chamber] == (old limits)[chamber] }
  claim if not result {
    must_overstay(plan, old limits, chamber, ms + 1 - entered_limit(plan, chamber))
  }

  before = replace(edit limits[chamber], ms)
  best = within_limits(plan, legs, limits) else {
    limits[chamber] = before
    return false
  }

  true
}

// The chambers have settled the cycle and their longest overstays. Within those, this brings each
// move's wafer as close to its limit as it can.
fn shorten_move_overstays(
  plan: Plan,
  legs: [Leg],
  limits: Limits,
  take settled: Solution,
) -> Solution {
  proved require are_legs_of(plan, legs) and is_shortest(plan, limits, settled)
  proved require every other: Solution {
    if is_shortest(plan, limits, other) { is_best(plan, other.times, other.period) }
  }

  claim can_use(plan, result) and is_best(plan, result.times, result.period)
  claim is_best_for_moves(plan, result.times, result.period)

  proof fits_by_legs(plan, legs, limits)
  (required, wished) = (constraints(legs, limits), wishes_of(legs))
  var timing = settled
  wishes.grant_in_order(required, wished, edit timing)
  proof closest_is_best_for_moves(plan, legs, limits, required, wished, timing)
  timing
}
