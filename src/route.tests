import ./random_plans { random_plan }
import ./samples { plan_of }

fn route_of(moves: Str, steps: [plan.Step]) -> Route {
  follow(plan_of(moves, steps.map(step => (step, 0, none))))
}

// Writes each state as a wafer's number or a dash for each chamber.
fn states(route: Route) -> Text {
  cells = route.holdings.map(held => held.map(wafer => if wafer is some(n) { "{n}" } else { "-" }))
  cells.map(row => row.join("")).join(" ")
}

test "a backward cycle starts with full chambers, and moves each wafer on" {
  route = route_of("Bo AB iA", [1, 2])
  expect route.fault is none and states(route) == "21 2- -2 32"
}

test "a forward cycle starts with empty chambers" {
  route = route_of("iA AB Bo", [1, 2])
  expect route.fault is none and states(route) == "-- 1- -1 --"
}

test "chambers with the same step work in parallel, and one may be unused" {
  route = route_of("Ao iA Bo iB", [1, 1, 1])
  expect route.fault is none and states(route) == "12- -2- 32- 3-- 34-"
}

test "a second wafer can't go into a chamber" {
  route = route_of("iA iA Ao Ao", [1])
  expect route.fault == :destination_full(1) and states(route) == "- 1"
}

test "the arm can't pick from an empty chamber" {
  expect route_of("Ao Ao iA iA", [1]).fault == :source_empty(1)
}

test "a wafer can't skip a step, repeat one or go back" {
  move = each("iB", "Ao", "io", "BA", "AA", "AC", "Ai", "oi", "oB", "ii", "oo")
  expect route_of(move, [1, 2, 1]).fault == :wrong_step(0)
}

test "a step that no chamber does can't be passed" {
  expect route_of("iA AB Bo", [1, 3]).fault == :wrong_step(1)
}

test "a cycle has to restore its starting occupancy" {
  expect route_of("iA AB", [1, 2]).fault == :not_restored(1)
  expect route_of("Ao iA Ao", [1]).fault == :not_restored(0)
}

test "a cycle needs a move" { expect route_of("", [1]).fault == :no_moves }

test "parallel chambers' first wafers are numbered in the order that the chambers are listed" {
  expect states(route_of("Co BC iB Co AC iA", [1, 1, 2])) == "231 23- 2-3 243 24- -42 542"
}

// The steps at which a wafer is shown, from the start of the cycle to its end. That's 0 before it
// has come in, and `out` once it has left.
fn journey(plan: Plan, route: Route, wafer: Int, out: Int) -> List<Int> {
  var steps = List<Int>()
  for held in route.holdings {
    expect held.count(other => other == wafer) <= 1
    steps.push(
      if held.find(wafer) is some(chamber) {
        plan.chambers[chamber].step
      } else if steps.any(step => step > 0) {
        out
      } else {
        0
      }
    )
  }

  steps
}

test "each numbered wafer goes through the steps in turn, and only when the arm takes it" (
  seed: u64,
) {
  plan = random_plan(seed)
  route = follow(plan)
  expect route.fault is none
  out = (plan.chambers.map(chamber => Int(chamber.step)).max() else 0) + 1
  at_start = route.holdings[0].count(wafer => wafer is not none)
  var carried: List<Int?> = List.filled(plan.moves.size, none)
  for wafer in 1..=at_start + plan.moves.count(move => move.from == :input) {
    steps = journey(plan, route, wafer, out)
    expect (steps[0] > 0) == (wafer <= at_start)
    for row, move in plan.moves {
      (before, after) = (route.holdings[row].find(wafer), route.holdings[row + 1].find(wafer))
      if before == after { continue }
      expect steps[row + 1] == steps[row] + 1 and carried[row] is none
      expect move.from == if before is some(chamber) { :chamber(chamber) } else { :input }
      expect move.to == if after is some(chamber) { :chamber(chamber) } else { :output }
      carried[row] = wafer
    }
  }

  // Every move carried one of them, and the new ones came in the order of their numbers.
  expect carried.all(wafer => wafer is not none)
  var newest = at_start
  for row, move in plan.moves {
    if move.from != :input { continue }
    newest += 1
    expect carried[row] == newest
  }
}
