// Follows the wafers through one cycle, without regard to time.
import ./plan { Move, Plan, Station }

// The first thing that makes a cycle impossible. A row is a position in the plan's moves.
pub type Fault =
  | no_moves
  | wrong_step(row: Size)
  | source_empty(row: Size)
  | destination_full(row: Size)
  | not_restored(chamber: Size)

// The number of the wafer in each chamber. Wafers are numbered from 1, oldest first.
pub type Holdings = List<Int?>

pub data Route {
  // What the chambers hold at the start, and then after each move up to the first that can't be
  // made.
  holdings: List<Holdings>,
  fault: Fault?,
}

// In is step 0, and Out comes after the highest step that any chamber has.
pub fn step_of(plan: Plan, station: Station) -> Int {
  match station {
    :input => 0
    :chamber(index) => plan.chambers[index].step
    :output => (plan.chambers.map(chamber => Int(chamber.step)).max() else 0) + 1
  }
}

// A chamber has to start full if the first move that uses it picks from it, and else empty.
fn starts_full(moves: [Move], station: Station) -> Bool {
  first = moves.first_where(move => move.from == station or move.to == station) else return false
  first.from == station
}

fn starting_holdings(plan: Plan) -> Holdings {
  full = List.filled_by(plan.chambers.size, index => starts_full(plan.moves, :chamber(index)))
  List.filled_by(full.size, index => if full[index] { seniority(plan, full, index) } else { none })
}

// The wafer that's furthest through the recipe came in first.
fn seniority(plan: Plan, full: [Bool], index: Size) -> Int {
  var number = 1
  step = plan.chambers[index].step
  for other, chamber in plan.chambers {
    if full[other] and (chamber.step > step or (chamber.step == step and other < index)) {
      number += 1
    }
  }

  number
}

fn refusal(plan: Plan, held: Holdings, row: Size) -> Fault? {
  move = plan.moves[row]
  if step_of(plan, move.to) != step_of(plan, move.from) + 1 { return :wrong_step(row) }
  if move.from is :chamber(source) and held[source] is none { return :source_empty(row) }
  if move.to is :chamber(target) and held[target] is not none { return :destination_full(row) }
  none
}

pub fn follow(plan: Plan) -> Route {
  start = starting_holdings(plan)
  var holdings: List<Holdings> = [start]
  var held = start
  var newest = start.count(wafer => wafer is not none)
  if plan.moves.is_empty() { return Route { holdings, fault: :no_moves } }

  for row, move in plan.moves {
    if refusal(plan, held, row) is some(fault) { return Route { holdings, fault } }
    if move.from == :input { newest += 1 }
    carried = if move.from is :chamber(source) { held[source].take() } else { newest }
    if move.to is :chamber(target) { held[target] = carried }
    holdings.push(held)
  }

  for index, wafer in held {
    if (wafer is none) != (start[index] is none) {
      return Route { holdings, fault: :not_restored(index) }
    }
  }

  Route { holdings, fault: none }
}
