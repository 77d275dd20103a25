import ./queues
import ./route
import ./samples { moves_of, plan_of, tool_of, with_down }

fn all_cycles(plan: Plan) -> List<List<Move>> {
  recipe = of(plan)
  recipe.all_rounds().flat_map(round => {
    recipe.all_starts(round).map(start => recipe.moves(Order { round, start }))
  })
}

test "with no chambers, the only order is In to Out" {
  expect all_cycles(Plan {}) == [moves_of("io")]
}

test "wafers take parallel chambers in turn, and needn't fill them" {
  expect all_cycles(tool_of([2])) == [moves_of("iA Ao iB Bo"), moves_of("iA Bo iB Ao")]
}

test "a cycle has as many rounds as the least common multiple of the chamber counts" {
  expect of(tool_of([2, 4, 1])).rounds == 4 and of(tool_of([3, 4, 5])).rounds == 60
}

test "the orders are just those that queues of wafers can play, and each is a valid cycle" {
  var plan = tool_of([each(1..5), each(1..4), each(1..3), 1].first_items(each(1..5)))
  plan.chambers.swap(0, plan.chambers.size - 1)
  cycles = all_cycles(plan)
  expect Set.of(cycles).size == cycles.size
  expect Set.of(cycles) == Set.of(queues.all_orders(plan).map(played => played.moves))
  expect cycles.all(moves => route.follow(Plan { ..plan, moves }).fault is none)
}

test "the lowest missing step is named, even if the tool is too large as well" {
  expect of(plan_of("", [(4, 5, none), (1, 5, none)])) fails :missing_step(2)
  expect of(plan_of("", [(999_999_999, 5, none)])) fails :missing_step(1)
  expect of(tool_of([13, 0, 1])) fails :missing_step(2)
}

test "a tool may have 8 steps and 12 chambers, and no more" {
  expect of(tool_of([5, 1, 1, 1, 1, 1, 1, 1])).rounds == 5
  expect of(tool_of([1; 9])) fails :too_large
  expect of(tool_of([13])) fails :too_large
}

test "only the chambers in service take turns, set the rounds and count toward the 12" {
  expect all_cycles(with_down(tool_of([3]), "B"))
    == [moves_of("iA Ao iC Co"), moves_of("iA Co iC Ao")]
  expect of(with_down(tool_of([14]), "A G")).rounds == 12
  expect of(with_down(tool_of([14]), "A")) fails :too_large
}

test "a step whose chambers are all out of service is missing, even the last" {
  (down, step) = each(("A B", 1), ("C", 2), ("D", 3), ("C D", 2), ("A B C D", 1))
  expect of(with_down(tool_of([2, 1, 1]), down)) fails :missing_step(named) and named == step
}
