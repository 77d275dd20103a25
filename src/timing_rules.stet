// What makes a timing safe, and what makes one the best, for claims. These are written apart from
// the code that they judge, and call none of it.
import ./plan { Plan }
import ./rules { can_run, has_trips, is_no_worse, keeps_limits, move_overstays, overstays }
import ./solver { Solution }

pub spec fn can_use(plan: Plan, timing: Solution) -> Bool {
  timing.period >= 0 and can_run(plan, timing.times, timing.period)
}

pub spec fn is_in_time(plan: Plan, timing: Solution) -> Bool {
  can_use(plan, timing) and keeps_limits(plan, timing.times, timing.period)
}

// These moves can repeat, in some timing, with no wafer waiting too long.
pub spec fn is_safe(plan: Plan) -> Bool {
  rules.can_be_timed(plan) and any timing: Solution {
    timing.period >= 0
      and can_run(plan, timing.times, timing.period)
      and keeps_limits(plan, timing.times, timing.period)
  }
}

// The shortest cycle in which these moves keep every limit, if they need no blank trip and take
// time.
pub spec fn is_safe_cycle(plan: Plan, cycle: Int) -> Bool {
  (every row in 0..plan.moves.size { has_trips(plan, row) })
    and (any row in 0..plan.moves.size { rules.takes_time(plan, row) })
    and (any timing: Solution { timing.period == cycle and is_in_time(plan, timing) })
    and every other: Solution {
      if is_in_time(plan, other) { cycle <= other.period }
    }
}

pub spec fn is_best(plan: Plan, picks: [Int], cycle: Int) -> Bool {
  every other: Solution {
    if other.period >= 0 and can_run(plan, other.times, other.period) {
      is_no_worse(
        overstays(plan, picks, cycle),
        cycle,
        overstays(plan, other.times, other.period),
        other.period,
      )
    }
  }
}

// The other timing can run, and lengthens neither the cycle nor any chamber's longest overstay.
pub spec fn is_alternative(plan: Plan, picks: [Int], cycle: Int, other: Solution) -> Bool {
  0 <= other.period <= cycle
    and can_run(plan, other.times, other.period)
    and every chamber, longest in overstays(plan, picks, cycle) {
      overstays(plan, other.times, other.period)[chamber] <= longest
    }
}

pub spec fn is_best_for_moves(plan: Plan, picks: [Int], cycle: Int) -> Bool {
  every other: Solution {
    if is_alternative(plan, picks, cycle, other) {
      is_no_worse(
        move_overstays(plan, picks, cycle),
        cycle,
        move_overstays(plan, other.times, other.period),
        other.period,
      )
    }
  }
}
