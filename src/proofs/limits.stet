// Why loosening the limits one at a time gives the best timing.
part of best_timing

spec fn overstay(plan: Plan, timing: Solution, chamber: Int) -> Int {
  rules.worst_overstay(plan, timing.times, timing.period, chamber, plan.moves.size)
}

spec fn entered_limit(plan: Plan, chamber: Int) -> Int {
  plan.chambers.get(chamber)?.max_wait else 0
}

spec fn are_no_tighter(plan: Plan, limits: [Int?]) -> Bool {
  limits.size == plan.chambers.size and every chamber, limit in limits {
    if limit is some(ms) {
      plan.chambers[chamber].max_wait is some(entered) and entered <= ms
    }
  }
}

spec fn differ_only_at(before: [Int?], after: [Int?], chamber: Int) -> Bool {
  before.size == after.size
    and every at in 0..after.size { at == chamber or before[at] == after[at] }
}

pub spec fn fits(plan: Plan, limits: [Int?], timing: Solution) -> Bool {
  can_use(plan, timing) and every chamber, limit in limits {
    if limit is some(ms) {
      overstay(plan, timing, chamber) <= ms - entered_limit(plan, chamber)
    }
  }
}

spec fn is_shortest(plan: Plan, limits: [Int?], best: Solution) -> Bool {
  are_no_tighter(plan, limits) and fits(plan, limits, best) and every other: Solution {
    if fits(plan, limits, other) { best.period <= other.period }
  }
}

// In any timing that fits the other chambers' limits, this one overstays by at least so much.
spec fn must_overstay(plan: Plan, limits: [Int?], chamber: Int, least: Int) -> Bool {
  every other: Solution {
    if can_use(plan, other) and every at, limit in limits {
      if at != chamber and limit is some(ms) {
        overstay(plan, other, at) <= ms - entered_limit(plan, at)
      }
    } {
      overstay(plan, other, chamber) >= least
    }
  }
}

// Of the first `done` chambers, each has its own limit unless that won't fit with the earlier ones.
spec fn are_kept_in_order(plan: Plan, limits: [Int?], done: Int) -> Bool {
  limits.size == plan.chambers.size
    and (every at, limit in limits {
      if limit is some(ms) { at < done and ms == entered_limit(plan, at) }
    })
    and every other: Solution {
      every chamber, limit in limits {
        if chamber < done
            and limit is none
            and plan.chambers[chamber].max_wait is not none
            and can_use(plan, other)
            and every at in 0..chamber { limits[at] is none or overstay(plan, other, at) == 0 } {
          overstay(plan, other, chamber) > 0
        }
      }
    }
}

// Of the first `done` chambers, each that gave up its limit now has the shortest that will fit.
spec fn are_stretched_least(plan: Plan, kept: [Int?], limits: [Int?], done: Int) -> Bool {
  limits.size == plan.chambers.size
    and kept.size == limits.size
    and (every at, limit in limits {
      if at < done and kept[at] is none and plan.chambers[at].max_wait is not none {
        limit is some(ms) and ms > entered_limit(plan, at)
      } else {
        limit == kept[at]
      }
    })
    and every other: Solution {
      every chamber, limit in limits {
        if limit is some(stretched)
            and kept[chamber] is none
            and can_use(plan, other)
            and every at, earlier in limits {
              if earlier is some(ms) and (at < chamber or kept[at] is not none) {
                overstay(plan, other, at) <= ms - entered_limit(plan, at)
              }
            } {
          overstay(plan, other, chamber) >= stretched - entered_limit(plan, chamber)
        }
      }
    }
}

proof fn still_breaks(plan: Plan, kept: [Int?], limits: [Int?], chamber: Int) {
  require are_kept_in_order(plan, kept, kept.size), are_stretched_least(plan, kept, limits, chamber)
  require 0 <= chamber < limits.size,
    limits[chamber] is none,
    plan.chambers[chamber].max_wait is not none
  claim must_overstay(plan, limits, chamber, 1)
}

proof fn one_more_stretched(plan: Plan, kept: [Int?], before: [Int?], after: [Int?], chamber: Int) {
  require are_stretched_least(plan, kept, before, chamber),
    differ_only_at(before, after, chamber),
    0 <= chamber < after.size
  require if before[chamber] is none and plan.chambers[chamber].max_wait is not none {
    after[chamber] is some(ms)
      and ms > entered_limit(plan, chamber)
      and must_overstay(plan, before, chamber, ms - entered_limit(plan, chamber))
  } else {
    after[chamber] == before[chamber]
  }

  claim are_stretched_least(plan, kept, after, chamber + 1)
}

proof fn no_limit_no_overstay(plan: Plan, picks: [Int], cycle: Int, chamber: Int, rows: Int) {
  require plan.chambers.get(chamber)?.max_wait is none
  claim rules.worst_overstay(plan, picks, cycle, chamber, rows) == 0
}

proof fn least_stretch_is_best(plan: Plan, kept: [Int?], limits: [Int?], best: Solution) {
  require are_kept_in_order(plan, kept, kept.size),
    are_stretched_least(plan, kept, limits, limits.size),
    is_shortest(plan, limits, best)
  claim is_best(plan, best.times, best.period)

  prove every other: Solution {
    every at, limit in limits {
      if limit is none { overstay(plan, other, at) == 0 }
    }
  } by {
    no_limit_no_overstay(plan, other.times, other.period, at, plan.moves.size)
  }

  prove every at, limit in limits {
    overstay(plan, best, at) == if limit is some(ms) { ms - entered_limit(plan, at) } else { 0 }
  }
}

proof fn no_overstay_is_best(plan: Plan, wanted: [Int?], best: Solution) {
  require are_limits_of(plan, wanted), is_shortest(plan, wanted, best)
  claim is_best(plan, best.times, best.period)

  least_stretch_is_best(plan, wanted, wanted, best)
}

// The legs give the same overstays as the rules.
proof fn overstay_in_legs(
  plan: Plan,
  legs: [Leg],
  times: [Int],
  period: Int,
  chamber: Int,
  rows: Int,
  most: Int,
) {
  require are_legs_of(plan, legs), times.size == legs.size, 0 <= rows <= legs.size, most >= 0
  claim (rules.worst_overstay(plan, times, period, chamber, rows) <= most) == every row in 0..rows {
    if legs[row].stay is some(stay) and stay.chamber == chamber and stay.max_wait is some(limit) {
      since(legs, times, period, stay.loaded_by, row) <= stay.process + limit + most
    }
  }

  if rows > 0 {
    overstay_in_legs(plan, legs, times, period, chamber, rows - 1, most)
    only_stay(plan, legs, times, period, rows - 1)
    if legs[rows - 1].stay is some(stay) {
      prove rules.last_load(plan.moves, stay.chamber, rows - 1) == stay.loaded_by
    }
  }
}

proof fn limits_bound_overstays(
  plan: Plan,
  legs: [Leg],
  limits: [Int?],
  times: [Int],
  period: Int,
) {
  require are_legs_of(plan, legs), are_no_tighter(plan, limits)
  claim can_run(plan, times, period) == runs(legs, times, period)
  claim if times.size == legs.size {
    keeps(legs, limits, times, period) == every chamber, limit in limits {
      if limit is some(ms) {
        rules.worst_overstay(plan, times, period, chamber, legs.size)
          <= ms - entered_limit(plan, chamber)
      }
    }
  }

  legs_run_by_rules(plan, legs, times, period)
  if times.size == legs.size {
    prove every chamber, limit in limits {
      if limit is some(ms) {
        (rules.worst_overstay(plan, times, period, chamber, legs.size)
            <= ms - entered_limit(plan, chamber))
          == every row in 0..legs.size {
            if legs[row].stay is some(stay) and stay.chamber == chamber {
              row_keeps(legs, limits, times, period, row)
            }
          }
      }
    } by {
      if limit is some(ms) {
        overstay_in_legs(
          plan,
          legs,
          times,
          period,
          chamber,
          legs.size,
          ms - entered_limit(plan, chamber),
        )
      }
    }
  }
}

pub proof fn fits_by_legs(plan: Plan, legs: [Leg], limits: [Int?]) {
  require are_legs_of(plan, legs), are_no_tighter(plan, limits)
  claim every other: Solution {
    fits(plan, limits, other)
      == (other.period >= 0
        and runs(legs, other.times, other.period)
        and keeps(legs, limits, other.times, other.period))
  } by {
    limits_bound_overstays(plan, legs, limits, other.times, other.period)
  }
}

proof fn waits_fit_in_cycle(
  plan: Plan,
  legs: [Leg],
  times: [Int],
  period: Int,
  chamber: Int,
  rows: Int,
) {
  require are_legs_of(plan, legs), can_run(plan, times, period), rows == legs.size
  claim rules.worst_overstay(plan, times, period, chamber, rows)
    <= max(period - entered_limit(plan, chamber), 0)

  legs_run_by_rules(plan, legs, times, period)
  overstay_in_legs(
    plan,
    legs,
    times,
    period,
    chamber,
    rows,
    max(period - entered_limit(plan, chamber), 0),
  )
  prove every row in 0..rows {
    if legs[row].stay is some(stay) { since(legs, times, period, stay.loaded_by, row) <= period }
  } by {
    load = legs[row].stay?.loaded_by else 0
    picks_are_in_order(plan, legs, times, period, 0, load)
    picks_are_in_order(plan, legs, times, period, row, max(row, load))
    picks_are_in_order(plan, legs, times, period, row, rows - 1)
  }
}
