// Short ways to write plans in tests.
import ./plan { Chamber, Millis, Move, Plan, Station, Step }

fn station(letter: u8) -> Station {
  match letter {
    'i' => :input
    'o' => :output
    else => :chamber(Int(letter) - 'A')
  }
}

// `moves` is like "Ao iA", where i is In, o is Out and the capitals are chambers. Each of
// `chambers` is a step, a process time and a wait limit. Every trip takes `travel`.
pub fn plan_of(moves: Str, chambers: [(Step, Millis, Millis?)], travel: Millis = 10) -> Plan {
  var plan = Plan {}
  for index, (step, process, max_wait) in chambers {
    plan.chambers.push(Chamber { name: "{Char(u8(index + 'A'))}", step, process, max_wait })
  }

  for word in moves.words() {
    plan.moves.push(Move { from: station(word[0]), to: station(word[1]) })
  }

  stations = plan.stations()
  for from in stations {
    for to in stations {
      if from != to { plan.travel[(from, to)] = travel }
    }
  }

  plan
}

type Small = Int where 0 <= it <= 6
type Process = Int where 0 <= it <= 60
type Copies = Int where 1 <= it <= 2

// What a test draws to get a plan whose route is valid.
pub data Draw {
  steps: List<(Copies, Process, Small?)>,
  order: [u8; 12],
  travel: [Small; 7],
  pick: Small,
  place: Small,
} where steps.size <= 3

// With two copies of any step the cycle makes two wafers, and a step with one chamber runs twice.
pub fn Draw.plan(self) -> Plan {
  var plan = Plan { pick: @pick, place: @place }, paths: List<List<Station>> = [[:input], [:input]]
  for step, (copies, process, max_wait) in @steps {
    for twin in 0..copies {
      name = "{step}.{twin}"
      plan.chambers.push(Chamber { name, step: step + 1, process: process + twin, max_wait })
    }

    paths[0].push(:chamber(plan.chambers.size - copies))
    paths[1].push(:chamber(plan.chambers.size - 1))
  }

  if paths[0] == paths[1] { _ = paths.pop() }
  for path in paths {
    for at, from in path {
      plan.moves.push(Move { from, to: path.get(at + 1) else :output })
    }
  }

  shuffle(edit plan.moves, @order)
  stations = plan.stations()
  for i, from in stations {
    for j, to in stations {
      if i != j { plan.travel[(from, to)] = @travel[(3 * i + j) % 7] }
    }
  }

  plan
}

// Rotating a valid cycle keeps it valid, and so does swapping neighbors that share no chamber. So
// does swapping the only two moves that use a chamber.
fn shuffle(edit moves: List<Move>, order: [u8]) {
  for turn in order {
    for _ in 0..turn % 8 { moves.push(moves.remove(0)) }
    if moves.size < 2 { continue }
    is_free = [moves[0].from, moves[0].to].all(station => {
      is_shared = station is :chamber(_) and (station == moves[1].from or station == moves[1].to)
      not is_shared or moves.count(move => move.from == station) == 1
    })

    if is_free { moves.swap(0, 1) }
  }
}
