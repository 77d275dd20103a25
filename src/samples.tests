// Short ways to write plans in tests.
import ./plan { Chamber, Millis, Move, Plan, Station, Step }
import ./rows

fn station(letter: u8) -> Station {
  match letter {
    'i' => :input
    'o' => :output
    else => :chamber(Int(letter) - 'A')
  }
}

// `words` is like "Ao iA", where i is In, o is Out and the capitals are chambers.
pub fn moves_of(words: Str) -> List<Move> {
  words.words().map(word => Move { from: station(word[0]), to: station(word[1]) })
}

// `moves` is as for `moves_of`. Each of `chambers` is a step, a process time and a wait limit.
// Every trip takes `travel`.
pub fn plan_of(moves: Str, chambers: [(Step, Millis, Millis?)], travel: Millis = 10) -> Plan {
  var plan = Plan { moves: moves_of(moves) }
  for index, (step, process, max_wait) in chambers {
    plan.chambers.push(Chamber { name: "{Char(u8(index + 'A'))}", step, process, max_wait })
  }

  stations = plan.stations()
  for from in stations {
    for to in stations {
      if from != to { plan.travel[(from, to)] = travel }
    }
  }

  plan
}

// The example with a second chamber for step 1, whose trips all take `travel`.
pub fn with_etch2(travel: Millis?) -> Plan {
  var start = plan.example()
  start.chambers.push(Chamber { name: "Etch2", step: 1, process: 60_000, max_wait: 10_000 })
  if travel is some(time) { rows.fill_travel(edit start, time) }
  start
}

// Takes the chambers with these names out of service.
pub fn with_down(start: Plan, names: Str) -> Plan {
  var plan = copy start
  for edit chamber in plan.chambers {
    if names.words().has(chamber.name) { chamber.is_down = true }
  }

  plan
}

// A tool with no moves, and so many chambers at each step.
pub fn tool_of(counts: [Int]) -> Plan {
  var chambers = List<(Step, Millis, Millis?)>()
  for at, count in counts { chambers.grow_by(count, (Step(at + 1), 100, none)) }
  plan_of("", chambers)
}

// Every trip, the pick and the place take a second each, and there are no moves.
pub fn even_tool(chambers: [(Step, Millis, Millis?)]) -> Plan {
  Plan { ..plan_of("", chambers, 1_000), pick: 1_000, place: 1_000 }
}

// A and B do step 1, C to E do step 2, and F does step 3.
pub fn six_chambers() -> Plan {
  even_tool([
    (1, 40_000, 5_000),
    (1, 40_000, 5_000),
    (2, 30_000, 2_000),
    (2, 30_000, 2_000),
    (2, 30_000, 2_000),
    (3, 20_000, none),
  ])
}
