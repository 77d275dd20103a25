// The steps of a tool, and the regular orders in which the arm can serve them.
import ./order_rules {
  are_chambers_of, are_moves_of, can_hold, comes_round, has_no_repeats, is_missing, is_move_of,
  is_recipe_of, is_round, is_start, is_too_large,
}
import ./plan { Move, Plan, Station }

part proofs/recipe

pub const max_steps = 8
pub const max_chambers = 12

// Why a tool's orders can't be listed.
pub type Unsearchable = missing_step(Int) | too_large

pub data Recipe {
  // Each step's stations that are in service, as they're listed. In is step 0, and Out comes last.
  stations: List<List<Station>>,
  // How many rounds make a cycle.
  rounds: Int,
}

pub data Order {
  // The steps that each round picks from, in turn. The first is In.
  round: List<Int>,
  // How many wafers each step holds before move 1. In has 0.
  start: List<Int>,
}

pub fn of(plan: Plan) -> Recipe {
  claim if succeeds { is_recipe_of(plan, result) and not is_too_large(plan) }
  claim if fails Unsearchable.missing_step(step) {
    is_missing(plan, step) and every lower in 1..step { not is_missing(plan, lower) }
  }

  claim if fails Unsearchable.too_large {
    is_too_large(plan) and every step: Int { not is_missing(plan, step) }
  }

  // A chamber that's down counts here, so that wafers can't leave without the last step.
  steps = plan.chambers.map(chamber => Int(chamber.step)).max() else 0
  var stations: List<List<Station>> = [[:input]]
  for step in 1..steps + 1 {
    invariant stations.size == step and stations[0] == [:input]
    invariant every done in 1..step {
      stations[done].size > 0
        and are_chambers_of(plan, done, stations[done])
        and not is_missing(plan, done)
    }

    chambers = chambers_of(plan, step)
    if chambers.is_empty() { fail Unsearchable.missing_step(step) }
    stations.push(chambers)
  }

  in_service = plan.chambers.count(chamber => not chamber.is_down)
  if steps > max_steps or in_service > max_chambers { fail Unsearchable.too_large }
  stations.push([:output])
  var rounds = 1
  while stations.any(alike => rounds % alike.size != 0) { rounds += 1 }

  Recipe { stations, rounds }
}

fn chambers_of(plan: Plan, step: Int) -> List<Station> {
  claim are_chambers_of(plan, step, result)

  var found = List<Station>()
  for index, chamber in plan.chambers {
    if chamber.step == step and not chamber.is_down { found.push(:chamber(index)) }
  }

  found
}

pub fn Recipe.all_rounds(self) -> List<List<Int>> {
  require @stations.size >= 2
  claim has_no_repeats(result) and every round in result { is_round(self, round) }
  claim every order: Order {
    if is_round(self, order.round) { result.has(order.round) }
  }

  steps = @stations.size - 2
  var rounds: List<List<Int>> = [[0]]
  for at in 1..steps + 1 {
    invariant every round in rounds { begins_round(steps, at, round) }
    invariant every order: Order {
      if is_round(self, order.round) { has_beginning(rounds, order.round, at) }
    }

    rounds = extended(rounds, 1, steps).filter(round => not round[..at].has(round[at]))
  }

  rounds
}

// A step that the round picks from before it loads needs a wafer at the start, and any other needs
// an empty chamber.
pub fn Recipe.all_starts(self, round: [Int]) -> List<List<Int>> {
  require round.size > 0
  claim has_no_repeats(result) and every start in result { is_start(self, round, start) }
  claim every order: Order {
    if is_start(self, round, order.start) { result.has(order.start) }
  }

  var starts: List<List<Int>> = [[0]]
  for step in 1..round.size {
    invariant every start in starts { begins_start(self, round, step, start) }
    invariant every order: Order {
      if is_start(self, round, order.start) { has_beginning(starts, order.start, step) }
    }

    least = if round.first_where(from => from == step or from == step - 1) == step { 1 } else { 0 }
    starts = extended(starts, least, least + @stations[step].size - 1)
  }

  starts
}

// Each of the lists, followed by each number from `low` to `high`.
fn extended(lists: [List<Int>], low: Int, high: Int) -> List<List<Int>> {
  claim if has_no_repeats(lists) { has_no_repeats(result) }
  claim every list in result { is_extension(lists, low, high, list) }
  claim every whole: List<Int> {
    every at, number in whole {
      if has_beginning(lists, whole, at) and low <= number <= high {
        has_beginning(result, whole, at + 1)
      }
    }
  }

  var longer = List<List<Int>>()
  for at, list in lists {
    invariant if has_no_repeats(lists) { has_no_repeats(longer) }

    for number in low..high + 1 {
      invariant every one in longer {
        is_extension(lists[..at], low, high, one)
          or is_extension([list], low, min(number - 1, high), one)
      }

      longer.push(list + [number])
    }
  }

  longer
}

pub fn Recipe.moves(self, order: Order) -> List<Move> {
  claim are_moves_of(self, order, result)

  List.filled_by(@rounds * order.round.size, row => @move_at(order, row))
}

// The wafers are numbered as they come in, from 0 for the one that move 1 picks. Each round takes
// one from every step, and the wafers that start in the steps up to there have to go first.
fn Recipe.move_at(self, order: Order, row: Size) -> Move {
  claim is_move_of(self, order, row, result)

  step = order.round[row % order.round.size]
  wafer = row / order.round.size - order.start[..step + 1].sum()
  Move { from: @station_for(wafer, step), to: @station_for(wafer, step + 1) }
}

fn Recipe.station_for(self, wafer: Int, step: Int) -> Station {
  @stations[step][wafer.floor_mod(@stations[step].size)]
}
