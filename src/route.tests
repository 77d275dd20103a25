import ./samples { plan_of }

fn route_of(moves: Str, steps: [plan.Step]) -> Route {
  follow(plan_of(moves, steps.map(step => (step, 0, none))))
}

// Writes each state as a wafer's number or a dash for each chamber.
fn states(route: Route) -> Text {
  cells = route.holdings.map(held => held.map(wafer => if wafer is some(n) { "{n}" } else { "-" }))
  cells.map(row => row.join("")).join(" ")
}

test "a backward cycle starts with full chambers, and moves each wafer on" {
  route = route_of("Bo AB iA", [1, 2])
  expect route.fault is none and states(route) == "21 2- -2 32"
}

test "a forward cycle starts with empty chambers" {
  route = route_of("iA AB Bo", [1, 2])
  expect route.fault is none and states(route) == "-- 1- -1 --"
}

test "chambers with the same step work in parallel, and one may be unused" {
  route = route_of("Ao iA Bo iB", [1, 1, 1])
  expect route.fault is none and states(route) == "12- -2- 32- 3-- 34-"
}

test "a second wafer can't go into a chamber" {
  route = route_of("iA iA Ao Ao", [1])
  expect route.fault == :destination_full(1) and states(route) == "- 1"
}

test "the arm can't pick from an empty chamber" {
  expect route_of("Ao Ao iA iA", [1]).fault == :source_empty(1)
}

test "a wafer can't skip a step, repeat one or go back" {
  move = each("iB", "Ao", "io", "BA", "AA", "AC", "Ai", "oi", "oB", "ii", "oo")
  expect route_of(move, [1, 2, 1]).fault == :wrong_step(0)
}

test "a step that no chamber does can't be passed" {
  expect route_of("iA AB Bo", [1, 3]).fault == :wrong_step(1)
}

test "a cycle has to restore its starting occupancy" {
  expect route_of("iA AB", [1, 2]).fault == :not_restored(1)
  expect route_of("Ao iA Ao", [1]).fault == :not_restored(0)
}

test "a cycle needs a move" { expect route_of("", [1]).fault == :no_moves }
