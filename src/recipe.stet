// The steps of a tool, and the regular orders in which the arm can serve them.
import ./plan { Move, Plan, Station }

pub const max_steps = 8
pub const max_chambers = 12

// Why a tool's orders can't be listed.
pub type Unsearchable = missing_step(Int) | too_large

pub data Recipe {
  // The stations that do each step, as they're listed. In is step 0, and Out comes last.
  stations: List<List<Station>>,
  // How many rounds make a cycle.
  rounds: Int,
}

pub data Order {
  // The steps that each round picks from, in turn. The first is In.
  round: List<Int>,
  // How many wafers each step holds before move 1. In has 0.
  start: List<Int>,
}

pub fn of(plan: Plan) -> Recipe {
  steps = plan.chambers.map(chamber => Int(chamber.step)).max() else 0
  var stations: List<List<Station>> = [[:input]]
  for step in 1..steps + 1 {
    chambers = chambers_of(plan, step)
    if chambers.is_empty() { fail Unsearchable.missing_step(step) }
    stations.push(chambers)
  }

  if steps > max_steps or plan.chambers.size > max_chambers { fail Unsearchable.too_large }
  stations.push([:output])
  var rounds = 1
  while stations.any(alike => rounds % alike.size != 0) { rounds += 1 }
  Recipe { stations, rounds }
}

fn chambers_of(plan: Plan, step: Int) -> List<Station> {
  var found = List<Station>()
  for index, chamber in plan.chambers {
    if chamber.step == step { found.push(:chamber(index)) }
  }

  found
}

pub fn Recipe.all_rounds(self) -> List<List<Int>> {
  steps = @stations.size - 2
  var rounds: List<List<Int>> = [[0]]
  for at in 1..steps + 1 {
    rounds = extended(rounds, 1, steps).filter(round => not round[..at].has(round[at]))
  }

  rounds
}

// A step that the round picks from before it loads needs a wafer at the start, and any other needs
// an empty chamber.
pub fn Recipe.all_starts(self, round: [Int]) -> List<List<Int>> {
  var starts: List<List<Int>> = [[0]]
  for step in 1..round.size {
    least = if round.first_where(from => from == step or from == step - 1) == step { 1 } else { 0 }
    starts = extended(starts, least, least + @stations[step].size - 1)
  }

  starts
}

// Each of the lists, followed by each number from `low` to `high`.
fn extended(lists: [List<Int>], low: Int, high: Int) -> List<List<Int>> {
  var longer = List<List<Int>>()
  for list in lists {
    for number in low..high + 1 { longer.push(list + [number]) }
  }

  longer
}

// The wafers are numbered as they come in, from 0 for the one that move 1 picks. Each round takes
// one from every step, and the wafers that start in the steps up to there have to go first.
pub fn Recipe.moves(self, order: Order) -> List<Move> {
  var moves = List<Move>()
  for turn in 0..@rounds {
    for step in order.round {
      wafer = turn - order.start[..step + 1].sum()
      moves.push(Move { from: @station_for(wafer, step), to: @station_for(wafer, step + 1) })
    }
  }

  moves
}

fn Recipe.station_for(self, wafer: Int, step: Int) -> Station {
  @stations[step][wafer.floor_mod(@stations[step].size)]
}
