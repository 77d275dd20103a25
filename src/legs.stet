// Breaks each move into the times that it needs, and turns those into constraints for the solver.
import ./plan { Move, Plan, Station }
import ./rules {
  arrives_at, can_run, has_trips, is_stay, keeps_limits, move_overstay, source, trip_time, waited,
}
import ./solver { Constraint, Solution, are_met }
import ./wishes

part proofs/legs

// The parts of a move that don't depend on the timing.
pub data Leg { approach: Int, carry: Int, stay: Stay? }

// The time that a wafer spends in a chamber. If `loaded_by` isn't an earlier row than the one that
// picks the wafer, the stay crosses the cycle boundary.
pub data Stay { chamber: Size, loaded_by: Size, process: Int, max_wait: Int? }

// The longest that the timing may leave a finished wafer in each chamber.
pub type Limits = List<Int?>

// A move's two travel times: to its pickup, and from there to its destination.
pub data Trips { empty: Int, loaded: Int }

// The arm has to make this trip, and no time has been entered for it.
pub data BlankTrip { from: Station, to: Station }

pub fn limits_of(plan: Plan) -> Limits {
  claim are_limits_of(plan, result)

  plan.chambers.map(chamber => chamber.max_wait.map(ms => Int(ms)))
}

pub fn legs_of(plan: Plan) -> List<Leg> {
  claim if succeeds { are_legs_of(plan, result) }
  claim succeeds == every row in 0..plan.moves.size { has_trips(plan, row) }

  var legs = List<Leg>()
  for row in 0..plan.moves.size { legs.push(leg_of(plan, row)) }

  legs
}

fn leg_of(plan: Plan, row: Size) -> Leg {
  claim if succeeds { is_leg_of(plan, row, result) }
  claim succeeds == has_trips(plan, row)

  trips = trips_of(plan, row)
  (approach, carry) = (trips.empty, plan.pick + trips.loaded + plan.place)
  :chamber(chamber) = plan.moves[row].from else return Leg { approach, carry, stay: none }
  stay = Stay {
    chamber,
    loaded_by: loading_row(plan.moves, row),
    process: plan.chambers[chamber].process,
    max_wait: plan.chambers[chamber].max_wait,
  }

  Leg { approach, carry, stay }
}

// This is inline because the search calls it for every move of every order.
pub inline fn trips_of(plan: Plan, row: Size) -> Trips {
  move = plan.moves[row]
  previous = plan.moves[row_before(row, plan.moves.size)]
  Trips { empty: trip(plan, previous.to, move.from), loaded: trip(plan, move.from, move.to) }
}

fn trip(plan: Plan, from: Station, to: Station) -> Int {
  plan.travel_time(from, to) else fail BlankTrip { from, to }
}

pub fn row_before(row: Size, rows: Size) -> Size {
  if row == 0 { rows - 1 } else { row - 1 }
}

// The row that last loaded the chamber that this row picks from, in this cycle or the one before.
fn loading_row(moves: [Move], row: Size) -> Size {
  claim if moves[row].from is :chamber(_) { is_stay(moves, result, row) }

  station = moves[row].from
  moves[..row].find_last_where(move => move.to == station)
    else moves.find_last_where(move => move.to == station)
    else panic("a valid cycle loads each chamber that it empties")
}

// How many cycle boundaries lie between a row and the next time that `to` comes round.
pub fn laps(from: Size, to: Size) -> solver.Laps {
  if from < to { 0 } else { 1 }
}

// The solver's events are the beginnings of the picks.
pub fn constraints(legs: [Leg], limits: Limits) -> List<Constraint> {
  proved require are_linked(legs)
  claim every other: Solution {
    if other.times.size == legs.size {
      are_met(result, other.times, other.period)
        == (runs(legs, other.times, other.period)
          and keeps(legs, limits, other.times, other.period))
    }
  }

  var all = List<Constraint>()
  for row, leg in legs {
    invariant every other: Solution {
      if other.times.size == legs.size {
        are_met(all, other.times, other.period)
          == every done in 0..row { row_runs(legs, other.times, other.period, done) }
      }
    }

    previous = row_before(row, legs.size)
    gap = legs[previous].carry + leg.approach
    all.push(Constraint { from: previous, to: row, gap, laps: laps(previous, row), origin: :arm })
    if leg.stay is some(stay) {
      all.push(Constraint {
        from: stay.loaded_by,
        to: row,
        gap: legs[stay.loaded_by].carry + stay.process,
        laps: laps(stay.loaded_by, row),
        origin: :process(stay.chamber),
      })
    }
  }

  // A limit pushes an earlier row, so going backward lets the solver settle in fewer passes.
  for row, leg in reverse legs {
    invariant every other: Solution {
      if other.times.size == legs.size {
        are_met(all, other.times, other.period)
          == (runs(legs, other.times, other.period) and every done in row..legs.size {
            row_keeps(legs, limits, other.times, other.period, done)
          })
      }
    }

    if leg.stay is some(stay) and limits[stay.chamber] is some(limit) {
      all.push(limit_on(legs, row, stay, limit))
    }
  }

  all
}

// For each row, the constraint that would keep its wafer within the plan's own limit.
pub fn wishes_of(legs: [Leg]) -> List<Constraint?> {
  proved require are_linked(legs)
  claim are_wishes_of(legs, result)

  List.filled_by(legs.size, row => {
    stay = try legs[row].stay
    limit_on(legs, row, stay, try stay.max_wait)
  })
}

// The wafer that this row picks is loaded late enough to wait no longer than `limit`.
fn limit_on(legs: [Leg], row: Size, stay: Stay, limit: Int) -> Constraint {
  Constraint {
    from: row,
    to: stay.loaded_by,
    gap: -(legs[stay.loaded_by].carry + stay.process + limit),
    laps: -laps(stay.loaded_by, row),
    origin: :limit(stay.chamber),
  }
}
