// Connects the solver's constraints to the rules, by way of the legs.
part of legs

spec fn is_leg_of(plan: Plan, row: Int, leg: Leg) -> Bool {
  if not 0 <= row < plan.moves.size { return false }
  move = plan.moves[row]
  previous = plan.moves[if row == 0 { plan.moves.size - 1 } else { row - 1 }]
  leg.approach == trip_time(plan, previous.to, move.from)
    and leg.carry == plan.pick + trip_time(plan, move.from, move.to) + plan.place
    and match leg.stay {
      none => move.from is not :chamber(_)
      some(stay) => move.from == :chamber(stay.chamber)
        and stay.chamber < plan.chambers.size
        and is_stay(plan.moves, stay.loaded_by, row)
        and stay.process == plan.chambers[stay.chamber].process
        and is_same_limit(stay.max_wait, plan.chambers[stay.chamber].max_wait)
    }
}

spec fn is_same_limit(limit: Int?, entered: plan.Millis?) -> Bool {
  if entered is some(ms) { limit is some(kept) and kept == ms } else { limit is none }
}

pub spec fn are_legs_of(plan: Plan, legs: [Leg]) -> Bool {
  legs.size == plan.moves.size and every row, leg in legs { is_leg_of(plan, row, leg) }
}

pub spec fn are_limits_of(plan: Plan, limits: [Int?]) -> Bool {
  limits.size == plan.chambers.size
    and every chamber, limit in limits { is_same_limit(limit, plan.chambers[chamber].max_wait) }
}

spec fn are_linked(legs: [Leg]) -> Bool {
  every leg in legs {
    if leg.stay is some(stay) { stay.loaded_by < legs.size }
  }
}

// The time from the end of move `earlier` to the next pick of move `row`.
pub spec fn since(legs: [Leg], times: [Int], period: Int, earlier: Int, row: Int) -> Int {
  if not (times.size == legs.size and 0 <= earlier < legs.size and 0 <= row < legs.size) {
    return 0
  }

  times[row] - times[earlier] - legs[earlier].carry + if earlier < row { 0 } else { period }
}

pub spec fn row_runs(legs: [Leg], times: [Int], period: Int, row: Int) -> Bool {
  0 <= row < legs.size
    and since(legs, times, period, if row == 0 { legs.size - 1 } else { row - 1 }, row)
      >= legs[row].approach
    and if legs[row].stay is some(stay) {
      since(legs, times, period, stay.loaded_by, row) >= stay.process
    }
}

pub spec fn row_keeps(legs: [Leg], limits: [Int?], times: [Int], period: Int, row: Int) -> Bool {
  if 0 <= row < legs.size
      and legs[row].stay is some(stay)
      and stay.chamber < limits.size
      and limits[stay.chamber] is some(limit) {
    since(legs, times, period, stay.loaded_by, row) <= stay.process + limit
  }
}

pub spec fn runs(legs: [Leg], times: [Int], period: Int) -> Bool {
  times.size == legs.size and every row in 0..legs.size { row_runs(legs, times, period, row) }
}

pub spec fn keeps(legs: [Leg], limits: [Int?], times: [Int], period: Int) -> Bool {
  every row in 0..legs.size { row_keeps(legs, limits, times, period, row) }
}

spec fn leg_overstay(legs: [Leg], times: [Int], period: Int, row: Int) -> Int {
  if 0 <= row < legs.size and legs[row].stay is some(stay) and stay.max_wait is some(limit) {
    max(since(legs, times, period, stay.loaded_by, row) - stay.process - limit, 0)
  } else {
    0
  }
}

pub spec fn are_wishes_of(legs: [Leg], wished: [Constraint?]) -> Bool {
  wished.size == legs.size and every other: Solution {
    every row, wish in wished {
      if other.times.size == legs.size {
        wishes.shortfall(wish, other) == leg_overstay(legs, other.times, other.period, row)
      }
    }
  }
}

// A pick has just one load, which is the one in its leg.
pub proof fn only_stay(plan: Plan, legs: [Leg], times: [Int], period: Int, row: Int) {
  require are_legs_of(plan, legs), times.size == legs.size, 0 <= row < legs.size
  claim times[row] - arrives_at(plan, times, period, row)
    == since(legs, times, period, if row == 0 { legs.size - 1 } else { row - 1 }, row)
      - legs[row].approach
  claim every load in 0..legs.size {
    is_stay(plan.moves, load, row) == (legs[row].stay is some(stay) and stay.loaded_by == load)
  }

  claim if legs[row].stay is some(stay) {
    waited(plan, times, period, stay.loaded_by, row)
      == since(legs, times, period, stay.loaded_by, row) - stay.process
  }
}

pub proof fn legs_run_by_rules(plan: Plan, legs: [Leg], times: [Int], period: Int) {
  require are_legs_of(plan, legs)
  claim can_run(plan, times, period) == runs(legs, times, period)

  if times.size == legs.size {
    prove every row in 0..legs.size {
      row_runs(legs, times, period, row)
        == (times[row] >= arrives_at(plan, times, period, row) and every load in 0..legs.size {
          if is_stay(plan.moves, load, row) { waited(plan, times, period, load, row) >= 0 }
        })
    }
  }
}

pub proof fn legs_follow_rules(plan: Plan, legs: [Leg], limits: [Int?], times: [Int], period: Int) {
  require are_legs_of(plan, legs), are_limits_of(plan, limits)
  claim can_run(plan, times, period) == runs(legs, times, period)
  claim if times.size == legs.size {
    keeps_limits(plan, times, period) == keeps(legs, limits, times, period)
  }

  legs_run_by_rules(plan, legs, times, period)
  if times.size == legs.size {
    prove every row in 0..legs.size {
      row_keeps(legs, limits, times, period, row) == every load in 0..legs.size {
        if is_stay(plan.moves, load, row) and source(plan, row)?.max_wait is some(limit) {
          waited(plan, times, period, load, row) <= limit
        }
      }
    }
  }
}

pub proof fn picks_are_in_order(
  plan: Plan,
  legs: [Leg],
  times: [Int],
  period: Int,
  first: Int,
  last: Int,
) {
  require are_legs_of(plan, legs), runs(legs, times, period), 0 <= first <= last < legs.size
  claim times[first] <= times[last]

  if first < last {
    prove row_runs(legs, times, period, last)
    picks_are_in_order(plan, legs, times, period, first, last - 1)
  }
}

pub proof fn moves_overstay_by_legs(plan: Plan, legs: [Leg], times: [Int], period: Int) {
  require are_legs_of(plan, legs), times.size == legs.size
  claim every row in 0..legs.size {
    move_overstay(plan, times, period, row) == leg_overstay(legs, times, period, row)
  } by {
    only_stay(plan, legs, times, period, row)
    if legs[row].stay is some(stay) {
      prove rules.last_load(plan.moves, stay.chamber, row) == stay.loaded_by
    }
  }
}
