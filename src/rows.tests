import sim
import ./random_plans { random_plan }
import ./samples { plan_of }

test "adding moves one after another takes a wafer through the recipe" {
  var built = plan_of("", [(2, 0, none), (1, 0, none)])
  for row in 0..4 { insert_move(edit built, row) }
  expect built == plan_of("iB BA Ao iB", [(2, 0, none), (1, 0, none)])
}

test "a new chamber gets a free name and a new last step" {
  var built = Plan { chambers: [Chamber { name: "pm2", step: 4 }] }
  add_chamber(edit built)
  expect built.chambers[1] == Chamber { name: "PM3", step: 5 }
}

test "removing a chamber leaves the other moves and times with their own chambers" {
  var changed = plan.example()
  remove_chamber(edit changed, 1)
  expect changed.moves
      .map(move => "{changed.name_of(move.from)}>{changed.name_of(move.to)}")
      .join(" ")
    == "Dry>Out In>Etch"
  expect changed.travel.size == 12 and changed.travel_time(:chamber(0), :chamber(1)) == 2_000
}

// A plan's moves and then its travel times, by the names of their stations.
fn by_name(named: Plan) -> List<(Text, Text, Millis?)> {
  var entries = List<(Text, Text, Millis?)>()
  for move in named.moves {
    entries.push((named.name_of(move.from), named.name_of(move.to), none))
  }

  for (from, to), time in named.travel {
    entries.push((named.name_of(from), named.name_of(to), time))
  }

  entries
}

test "removing the chambers in any order only ever loses the lines that name them" (seed: u64) {
  var changed = random_plan(seed)
  while not changed.chambers.is_empty() {
    before = copy changed
    removed = Sim.below(before.chambers.size)
    name = before.chambers[removed].name
    remove_chamber(edit changed, removed)
    expect changed.chambers == before.chambers.filter(chamber => chamber.name != name)
    expect by_name(changed)
      == by_name(before).filter(((from, to, _)) => from != name and to != name)
  }
}

test "filling the travel times keeps the ones that were entered" {
  var changed = plan.example()
  add_chamber(edit changed)
  fill_travel(edit changed, 7)
  expect changed.travel.size == 30 and changed.travel_time(:chamber(3), :output) == 7
  expect changed.travel_time(:input, :output) == 3_000
}
