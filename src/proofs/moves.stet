// Why the timing that comes closest to each move's wish is the best for the moves.
part of best_timing

proof fn on_time_is_best_for_moves(plan: Plan, legs: [Leg], wanted: [Int?], timing: Solution) {
  require are_legs_of(plan, legs), are_limits_of(plan, wanted), timing.times.size == legs.size
  require keeps(legs, wanted, timing.times, timing.period),
    is_best(plan, timing.times, timing.period)
  claim is_best_for_moves(plan, timing.times, timing.period)

  moves_overstay_by_legs(plan, legs, timing.times, timing.period)
  prove every row in 0..legs.size { move_overstay(plan, timing.times, timing.period, row) == 0 }
}

proof fn closest_is_best_for_moves(
  plan: Plan,
  legs: [Leg],
  limits: [Int?],
  required: [Constraint],
  wished: [Constraint?],
  timing: Solution,
) {
  require are_legs_of(plan, legs), are_wishes_of(legs, wished), is_shortest(plan, limits, timing)
  require every other: Solution {
    if fits(plan, limits, other) { are_met(required, other.times, other.period) }
  }

  require wishes.comes_closest(required, wished, timing)
  claim is_best_for_moves(plan, timing.times, timing.period)

  prove every other: Solution {
    if other.times.size == legs.size {
      wishes.shortfalls(wished, other) == move_overstays(plan, other.times, other.period)
    }
  } by {
    moves_overstay_by_legs(plan, legs, other.times, other.period)
  }

  prove every other: Solution {
    if is_alternative(plan, timing.times, timing.period, other) {
      wishes.is_rival(required, timing, other)
    }
  } by {
    prove fits(plan, limits, other)
  }
}
