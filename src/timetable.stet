// Works out when each move happens.
//
// In a move, the arm travels empty to the pickup, waits there if it has to, picks the wafer,
// carries it and places it. Times count from the end of the previous cycle's last move.
import ./plan { Move, Plan, Station }
import ./route
import ./solver { Constraint, Origin, Solution }

// Why a plan has no timetable.
pub type Obstacle = route(route.Fault) | no_travel(from: Station, to: Station) | takes_no_time

pub data Row {
  start: Int,     // The arm sets off for the pickup.
  arm_wait: Int,  // How long it stands there.
  pick: Int,      // It begins to pick.
  done: Int,      // The wafer has been placed, and its processing begins.
  // How long the wafer had been finished when the pick began. A wafer from In has none.
  wafer_wait: Int?,
}

pub data Timetable {
  cycle: Int,
  rows: List<Row>,
  // The chain of constraints that wouldn't fit in a shorter cycle.
  bottleneck: List<Origin>,
}

// The parts of a move that don't depend on the timing.
data Leg { approach: Int, carry: Int, stay: Stay? }

// The time that a wafer spends in a chamber. If `loaded_by` isn't an earlier row than the one that
// picks the wafer, the stay crosses the cycle boundary.
data Stay { chamber: Size, loaded_by: Size, process: Int }

pub fn of(plan: Plan) -> Timetable {
  if route.follow(plan).fault is some(fault) { fail Obstacle.route(fault) }
  var legs = List<Leg>()
  for row in 0..plan.moves.size { legs.push(leg_of(plan, row)) }

  solution =
    solver.solve(legs.size, constraints(legs)) else panic("a long enough cycle always fits")
  if solution.period == 0 { fail Obstacle.takes_no_time }
  Timetable {
    cycle: solution.period,
    rows: List.filled_by(legs.size, row => row_of(legs, solution, row)),
    bottleneck: solution.critical.map(link => link.origin),
  }
}

fn row_before(row: Size, rows: Size) -> Size {
  if row == 0 { rows - 1 } else { row - 1 }
}

// How many cycle boundaries lie between a row and the next time that `to` comes round.
fn laps(from: Size, to: Size) -> solver.Laps {
  if from < to { 0 } else { 1 }
}

fn trip(plan: Plan, from: Station, to: Station) -> Int {
  plan.travel_time(from, to) else fail Obstacle.no_travel(from, to)
}

fn leg_of(plan: Plan, row: Size) -> Leg {
  move = plan.moves[row]
  approach = trip(plan, plan.moves[row_before(row, plan.moves.size)].to, move.from)
  carry = plan.pick + trip(plan, move.from, move.to) + plan.place
  :chamber(chamber) = move.from else return Leg { approach, carry, stay: none }
  stay = Stay {
    chamber,
    loaded_by: loading_row(plan.moves, row),
    process: plan.chambers[chamber].process,
  }

  Leg { approach, carry, stay }
}

// The row that last loaded the chamber that this row picks from, in this cycle or the one before.
fn loading_row(moves: [Move], row: Size) -> Size {
  station = moves[row].from
  moves[..row].find_last_where(move => move.to == station)
    else moves.find_last_where(move => move.to == station)
    else panic("a valid cycle loads each chamber that it empties")
}

// The solver's events are the beginnings of the picks.
fn constraints(legs: [Leg]) -> List<Constraint> {
  var all = List<Constraint>()
  for row, leg in legs {
    previous = row_before(row, legs.size)
    gap = legs[previous].carry + leg.approach
    all.push(Constraint { from: previous, to: row, gap, laps: laps(previous, row), origin: :arm })
    if leg.stay is some(stay) {
      all.push(Constraint {
        from: stay.loaded_by,
        to: row,
        gap: legs[stay.loaded_by].carry + stay.process,
        laps: laps(stay.loaded_by, row),
        origin: :process(stay.chamber),
      })
    }
  }

  all
}

fn row_of(legs: [Leg], solution: Solution, row: Size) -> Row {
  leg = legs[row]
  last = legs.size - 1
  zero = solution.times[last] + legs[last].carry - solution.period
  pick = solution.times[row] - zero
  start = done_before(legs, solution, row_before(row, legs.size), row) - zero
  Row {
    start,
    arm_wait: pick - start - leg.approach,
    pick,
    done: pick + leg.carry,
    wafer_wait: leg.stay.map(stay => {
      solution.times[row] - done_before(legs, solution, stay.loaded_by, row) - stay.process
    }),
  }
}

// When the move in row `earlier` last ended before `row` began, on the solver's clock.
fn done_before(legs: [Leg], solution: Solution, earlier: Size, row: Size) -> Int {
  solution.times[earlier] + legs[earlier].carry - laps(earlier, row) * solution.period
}
