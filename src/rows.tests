import ./samples { plan_of }

test "adding moves one after another takes a wafer through the recipe" {
  var built = plan_of("", [(2, 0, none), (1, 0, none)])
  for row in 0..4 { insert_move(edit built, row) }
  expect built == plan_of("iB BA Ao iB", [(2, 0, none), (1, 0, none)])
}

test "a new chamber gets a free name and a new last step" {
  var built = Plan { chambers: [Chamber { name: "pm2", step: 4 }] }
  add_chamber(edit built)
  expect built.chambers[1] == Chamber { name: "PM3", step: 5 }
}

test "removing a chamber leaves the other moves and times with their own chambers" {
  var changed = plan.example()
  remove_chamber(edit changed, 1)
  expect changed.moves
      .map(move => "{changed.name_of(move.from)}>{changed.name_of(move.to)}")
      .join(" ")
    == "Dry>Out In>Etch"
  expect changed.travel.size == 12 and changed.travel_time(:chamber(0), :chamber(1)) == 2_000
}

test "filling the travel times keeps the ones that were entered" {
  var changed = plan.example()
  add_chamber(edit changed)
  fill_travel(edit changed, 7)
  expect changed.travel.size == 30 and changed.travel_time(:chamber(3), :output) == 7
  expect changed.travel_time(:input, :output) == 3_000
}
