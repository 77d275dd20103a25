// The orders to weigh, found slowly, by playing each step as a queue of wafers.
import ./plan { Move, Plan, Station }

// `held` is how many wafers the chambers hold after move 1.
pub data Played { round: List<Int>, moves: List<Move>, held: Int }

pub fn all_orders(plan: Plan) -> List<Played> {
  var steps: List<List<Station>> = [[:input]]
  while plan.chambers.any(chamber => chamber.step == steps.size) {
    step = steps.size
    steps.push(plan.stations().filter(at => {
      at is :chamber(i) and plan.chambers[i].step == step and not plan.chambers[i].is_down
    }))
  }

  var rounds: List<List<Int>> = [[0]], starts: List<List<Int>> = [[0]]
  for step in 1..steps.size {
    rounds = rounds.flat_map(round => {
      List.filled_by(step, at => round[..at + 1] + [step] + round[at + 1..])
    })

    starts = starts.flat_map(start => List.filled_by(steps[step].size + 1, n => start + [n]))
  }

  steps.push([:output])
  rounds.flat_map(round => starts.filter_map(start => play(steps, round, start)))
}

// Returns none if a step runs out of wafers or of room.
fn play(steps: [List<Station>], round: [Int], start: [Int]) -> Played? {
  // The wafers that are there already came in before wafer 0.
  var queues = List.filled(steps.size, List<Int>()), next = -start.sum()
  for step in reverse 1..start.size {
    for _ in 0..start[step] {
      queues[step].push(next)
      next += 1
    }
  }

  var moves = List<Move>(), held = 0
  while next == 0 or steps.any(stations => next % stations.size != 0) {
    queues[0].push(next)
    next += 1
    for step in round {
      (from, to) = (steps[step], steps[step + 1])
      if queues[step].is_empty() or queues[step + 1].size == to.size { return none }
      wafer = queues[step].remove(0)
      if to != [:output] { queues[step + 1].push(wafer) }
      moves.push(Move { from: from[wafer.floor_mod(from.size)], to: to[wafer.floor_mod(to.size)] })
      if moves.size == 1 { held = queues.sum(queue => queue.size) }
    }
  }

  Played { round, moves, held }
}
