// Random plans for tests: two kinds that have a valid cycle, and tools that have no moves yet.
import random
import ./plan { Chamber, Millis, Move, Plan, Station }
import ./samples { tool_of }

type Small = Int where 0 <= it <= 6
type Process = Int where 0 <= it <= 60
type Copies = Int where 1 <= it <= 2

// What a test draws to get a plan whose route is valid.
pub data Draw {
  steps: List<(Copies, Process, Small?)>,
  order: [u8; 12],
  travel: [Small; 7],
  pick: Small,
  place: Small,
} where steps.size <= 3

// With two copies of any step the cycle makes two wafers, and a step with one chamber runs twice.
pub fn Draw.plan(self) -> Plan {
  var plan = Plan { pick: @pick, place: @place }, paths: List<List<Station>> = [[:input], [:input]]
  for step, (copies, process, max_wait) in @steps {
    for twin in 0..copies {
      name = "{step}.{twin}"
      plan.chambers.push(Chamber { name, step: step + 1, process: process + twin, max_wait })
    }

    paths[0].push(:chamber(plan.chambers.size - copies))
    paths[1].push(:chamber(plan.chambers.size - 1))
  }

  if paths[0] == paths[1] { _ = paths.pop() }
  for path in paths {
    for at, from in path {
      plan.moves.push(Move { from, to: path.get(at + 1) else :output })
    }
  }

  shuffle(edit plan.moves, @order)
  stations = plan.stations()
  for i, from in stations {
    for j, to in stations {
      if i != j { plan.travel[(from, to)] = @travel[(3 * i + j) % 7] }
    }
  }

  plan
}

// Rotating a valid cycle keeps it valid, and so does swapping neighbors that share no chamber. So
// does swapping the only two moves that use a chamber.
fn shuffle(edit moves: List<Move>, order: [u8]) {
  for turn in order {
    for _ in 0..turn % 8 { moves.push(moves.remove(0)) }
    if moves.size < 2 { continue }
    is_free = [moves[0].from, moves[0].to].all(station => {
      is_shared = station is :chamber(_) and (station == moves[1].from or station == moves[1].to)
      not is_shared or moves.count(move => move.from == station) == 1
    })

    if is_free { moves.swap(0, 1) }
  }
}

// A plan whose route is valid, of a wider kind than a Draw's. A step may have three chambers, which
// are listed in any order. One may go unused, and one wafer may overtake another.
pub fn random_plan(seed: u64, max_moves: Size = 16, max_process: Size = 90) -> Plan {
  var rng = random.new(seed)
  var plan = Plan { pick: rng.below(3), place: rng.below(3) }
  last_step = 1 + rng.below(3)
  slowest = if rng.below(4) == 0 { max_process / 10 } else { max_process }
  spread = 1 + rng.below(8)
  for step in 1..=last_step {
    for twin in 0..1 + rng.below(3) {
      plan.chambers.push(Chamber {
        name: "S{step}{Char(u8('a' + twin))}",
        step,
        process: slowest - rng.below(slowest / spread + 1),
        max_wait: if rng.below(3) == 0 { none } else { Millis(rng.below(max_process / 2 + 1)) },
      })
    }
  }

  rng.shuffle(edit plan.chambers)
  stations = plan.stations()
  for from in stations {
    for to in stations {
      if from != to { plan.travel[(from, to)] = 1 + rng.below(3) }
    }
  }

  plan.moves = random_cycle(edit rng, plan, last_step, max(max_moves, last_step + 1))
  plan
}

// Makes legal moves at random, until the chambers are as they were at most `max_moves` ago.
fn random_cycle(edit rng: random.Rng, plan: Plan, last_step: Int, max_moves: Size) -> List<Move> {
  steps = [0] + plan.chambers.map(chamber => Int(chamber.step)) + [last_step + 1]
  var full = Set<Station>(), history = List<Set<Station>>(), moves = List<Move>()

  // Serving the wafers in turn keeps many chambers busy, so that waits chain over several cycles.
  takes_turns = rng.below(3) > 0
  loop {
    history.push(full)
    var legal = List<Move>()
    for i, from in plan.stations() {
      for j, to in plan.stations() {
        if steps[j] == steps[i] + 1 and (from == :input or full.has(from)) and not full.has(to) {
          legal.push(Move { from, to })
        }
      }
    }

    rng.shuffle(edit legal)
    move = legal.min_by(one => if takes_turns { loaded_at(moves, one) } else { 0 })
      else panic("the furthest wafer can always move on")
    _ = full.swap_remove(move.from)
    if move.to != :output { _ = full.add(move.to) }
    moves.push(move)
    if moves.size > 2 * max_moves and history.last_items(max_moves).find(full) is some(at) {
      return moves.last_items(max_moves - at)
    }
  }
}

// When this move's wafer was put down. A new wafer goes before all the others.
fn loaded_at(made: [Move], move: Move) -> Int {
  if move.from == :input { return -1 }
  made.find_last_where(other => other.to == move.from) else 0
}

// A tool with no moves. Its times are often so alike that orders tie, and some may be 0 or blank.
// Chambers may be down, but never all of a step's.
pub fn random_tool(seed: u64) -> Plan {
  var rng = random.new(seed)
  steps = rng.below(5)
  var plan = tool_of(List.filled_by(steps, _ => 1 + rng.below(if steps < 4 { 3 } else { 2 })))
  rng.shuffle(edit plan.chambers)
  (plan.pick, plan.place) = (rng.below(2), rng.below(2))
  (slowest, has_blanks) = ([0, 10, 100][rng.below(3)], rng.below(3) == 0)
  for edit chamber in plan.chambers {
    chamber.process = rng.below(slowest + 1)
    if rng.below(2) == 0 { chamber.max_wait = rng.below(60) }
  }

  (least, spread) = (rng.below(2), [1, 2, 9][rng.below(3)])
  for trip in plan.travel.keys() {
    plan.travel[trip] = least + rng.below(spread)
    if has_blanks and rng.below(20) == 0 { _ = plan.travel.swap_remove(trip) }
  }

  for index in 0..plan.chambers.size {
    step = plan.chambers[index].step
    has_twin = plan.chambers.count(other => other.step == step and not other.is_down) > 1
    plan.chambers[index].is_down = has_twin and rng.below(5) == 0
  }

  plan
}
