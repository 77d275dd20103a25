// Follows the wafers through one cycle, without regard to time.
import ./plan { Move, Plan, Station }
import ./rules {
  are_distinct, avoids_down_chambers, can_start_with, carries, is_full, is_next_step,
  is_valid_cycle, skips_no_step, wafers_in, wafers_seen,
}

part proofs/route

// The first thing that makes a cycle impossible. A row is a position in the plan's moves.
pub type Fault =
  | no_moves
  | out_of_service(row: Size, station: Station)
  | wrong_step(row: Size)
  | source_empty(row: Size)
  | destination_full(row: Size)
  | not_restored(chamber: Size)

// The number of the wafer in each chamber. The wafers that are there at the start are numbered from
// 1, and each new one gets the next number.
pub type Holdings = List<Int?>

pub data Route {
  // What the chambers hold at the start, and then after each move up to the first that can't be
  // made.
  holdings: List<Holdings>,
  fault: Fault?,
}

// In is step 0, and Out comes after the highest step that any chamber has, even one that's down.
pub fn step_of(plan: Plan, station: Station) -> Int {
  match station {
    :input => 0
    :chamber(index) => plan.chambers[index].step
    :output => (plan.chambers.map(chamber => Int(chamber.step)).max() else 0) + 1
  }
}

spec fn count(wafer: Int?) -> Int {
  if wafer is none { 0 } else { 1 }
}

// A chamber has to start full if the first move that uses it picks from it, and else empty.
fn starts_full(moves: [Move], chamber: Size) -> Bool {
  claim if result and every move in moves { move.from != move.to } {
    not can_start_with(chamber, 0, moves)
  }

  // No other start would do better.
  claim if (every move in moves { move.from != move.to })
      and (can_start_with(chamber, 0, moves) or can_start_with(chamber, 1, moves)) {
    can_start_with(chamber, if result { 1 } else { 0 }, moves)
  }

  station = Station.chamber(chamber)
  first = moves.find_where(move => move.from == station or move.to == station) else return false

  prove if moves[first].from != moves[first].to {
    wafers_in(chamber, 0, moves[..first + 1]) == if moves[first].from == station { -1 } else { 1 }
  }

  moves[first].from == station
}

fn starting_holdings(plan: Plan) -> Holdings {
  claim result.size == plan.chambers.size
  claim are_numbered(result, result.count(wafer => wafer is not none))
  claim if is_valid_cycle(plan) {
    every chamber, wafer in result {
      can_start_with(chamber, count(wafer), plan.moves)
        and (wafer is none) == can_start_with(chamber, 0, plan.moves)
    }
  }

  prove if is_valid_cycle(plan) {
    every move in plan.moves { move.from != move.to }
  }

  full = List.filled_by(plan.chambers.size, index => starts_full(plan.moves, index))
  start: Holdings = List.filled_by(full.size, index => if full[index] {
    seniority(plan, full, index)
  } else {
    none
  })

  proof ranks_are_numbers(plan, full, start)
  start
}

// The wafer that's furthest through the recipe is first. Parallel chambers go in the listed order.
fn seniority(plan: Plan, full: [Bool], index: Size) -> Int {
  claim result == 1 + ahead_of(plan, full, index, plan.chambers.size)

  var number = 1
  step = plan.chambers[index].step
  for other, chamber in plan.chambers {
    if full[other] and (chamber.step > step or (chamber.step == step and other < index)) {
      number += 1
    }
  }

  number
}

fn refusal(plan: Plan, held: Holdings, row: Size) -> Fault? {
  claim (result is none)
    == (is_next_step(plan, plan.moves[row])
      and avoids_down_chambers(plan, plan.moves[row])
      and not (plan.moves[row].from is :chamber(source) and held[source] is none)
      and not (plan.moves[row].to is :chamber(target) and held[target] is not none))

  move = plan.moves[row]
  if plan.is_down(move.from) { return :out_of_service(row, move.from) }
  if plan.is_down(move.to) { return :out_of_service(row, move.to) }
  if step_of(plan, move.to) != step_of(plan, move.from) + 1 { return :wrong_step(row) }
  if move.from is :chamber(source) and held[source] is none { return :source_empty(row) }
  if move.to is :chamber(target) and held[target] is not none { return :destination_full(row) }
  none
}

spec fn shows(plan: Plan, start: [Int?], made: Int, held: [Int?]) -> Bool {
  0 <= made <= plan.moves.size
    and held.size == plan.chambers.size
    and start.size == held.size
    and every chamber in 0..plan.chambers.size {
      count(held[chamber]) == wafers_in(chamber, count(start[chamber]), plan.moves[..made])
    }
}

spec fn is_carried(plan: Plan, holdings: [Holdings], made: Int) -> Bool {
  1 <= made <= plan.moves.size
    and made < holdings.size
    and carries(
      plan.moves[made - 1],
      wafers_seen(holdings[0], plan.moves[..made]),
      holdings[made - 1],
      holdings[made],
    )
}

pub spec fn Route.shows_cycle(self, plan: Plan) -> Bool {
  @holdings.size == plan.moves.size + 1 and every made, held in @holdings {
    held.size == plan.chambers.size
      and every chamber, wafer in held { (wafer is not none) == is_full(plan.moves, chamber, made) }
  }
}

pub fn follow(plan: Plan) -> Route {
  claim (result.fault is none) == is_valid_cycle(plan)
  claim if result.fault is none { result.holdings.size == plan.moves.size + 1 }

  // Each chamber is shown as full just when the moves so far have left a wafer in it.
  claim 1 <= result.holdings.size <= plan.moves.size + 1
  claim every made, held in result.holdings { shows(plan, result.holdings[0], made, held) }
  claim if result.fault is none { result.shows_cycle(plan) }

  // Each move carries its own wafer, and no two chambers show the same one.
  claim every held in result.holdings { are_distinct(held) }
  claim every made in 1..result.holdings.size { is_carried(plan, result.holdings, made) }

  // No numbered wafer skips a step or goes back.
  claim every made in 1..result.holdings.size {
    skips_no_step(plan, result.holdings[made - 1], result.holdings[made])
  }

  start = starting_holdings(plan)
  var holdings: List<Holdings> = [start]
  var held = start
  var newest = start.count(wafer => wafer is not none)
  if plan.moves.is_empty() { return Route { holdings, fault: :no_moves } }

  for row, move in plan.moves {
    invariant holdings.size == row + 1 and holdings[0] == start and holdings[row] == held
    invariant shows(plan, start, row, held)
    invariant every made, earlier in holdings { shows(plan, start, made, earlier) }
    invariant every made in 0..row { is_next_step(plan, plan.moves[made]) }
    invariant newest == wafers_seen(start, plan.moves[..row]) and are_numbered(held, newest)
    invariant every earlier in holdings { are_distinct(earlier) }
    invariant every made in 1..holdings.size { is_carried(plan, holdings, made) }
    invariant every made in 1..holdings.size {
      skips_no_step(plan, holdings[made - 1], holdings[made])
    }

    // A move that used a chamber that's down would have been refused.
    invariant every made in 0..row { avoids_down_chambers(plan, plan.moves[made]) }

    proof one_more(plan.moves, row)
    if refusal(plan, held, row) is some(fault) { return Route { holdings, fault } }
    spec (before, seen) = (held, newest)
    if move.from == :input { newest += 1 }
    carried = if move.from is :chamber(source) { held[source].take() } else { newest }
    if move.to is :chamber(target) { held[target] = carried }
    proof carrying_keeps_steps(plan, move, seen, newest, before, held)
    holdings.push(held)
  }

  for index, wafer in held {
    if (wafer is none) != (start[index] is none) {
      return Route { holdings, fault: :not_restored(index) }
    }
  }

  proof restored_cycle_is_valid(plan, start, holdings)
  Route { holdings, fault: none }
}
