// Short ways to write plans in tests.
import ./plan { Chamber, Millis, Move, Plan, Station, Step }

fn station(letter: u8) -> Station {
  match letter {
    'i' => :input
    'o' => :output
    else => :chamber(Int(letter) - 'A')
  }
}

// `moves` is like "Ao iA", where i is In, o is Out and the capitals are chambers. Each of
// `chambers` is a step, a process time and a wait limit. Every trip takes `travel`.
pub fn plan_of(moves: Str, chambers: [(Step, Millis, Millis?)], travel: Millis = 10) -> Plan {
  var plan = Plan {}
  for index, (step, process, max_wait) in chambers {
    plan.chambers.push(Chamber { name: "{Char(u8(index + 'A'))}", step, process, max_wait })
  }

  for word in moves.words() {
    plan.moves.push(Move { from: station(word[0]), to: station(word[1]) })
  }

  stations = plan.stations()
  for from in stations {
    for to in stations {
      if from != to { plan.travel[(from, to)] = travel }
    }
  }

  plan
}
