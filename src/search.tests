import ./queues
import ./random_plans { random_tool }
import ./review { Review }
import ./rows
import ./samples { plan_of, tool_of }

// The rank is the cycle, the travel, and then each move's rows on the Travel sheet.
data Weighed { rank: List<Int>, round: List<Int>, moves: List<Move> }

fn rank_of(plan: Plan, cycle: Int) -> List<Int> {
  stops = plan.moves.flat_map(move => [move.from, move.to])
  var travel = 0
  for at, stop in stops {
    travel += plan.travel_time(stop, stops[(at + 1) % stops.size]) else panic("it has a ✓")
  }

  stations = plan.stations()
  [cycle, travel] + stops.map(stop => Int(stations.find(stop) else panic("it's a station")))
}

test "the offers are the best five of the orders that would get a ✓ if they were typed in" (
  seed: u64,
) {
  set_time_limit(120s)
  plan = random_tool(seed)
  var safe = List<Weighed>(), has_blanks = false
  for played in queues.all_orders(plan) {
    typed = Review.new(Plan { ..plan, moves: played.moves })
    if typed.outcome is :blocked(:no_travel(_, _)) { has_blanks = true }
    if typed.problem() is none and typed.outcome is :timed(times) {
      rank = rank_of(typed.plan, times.cycle)
      safe.push(Weighed { rank, round: played.round, moves: played.moves })
    }
  }

  safe.sort_by(one => one.rank[..])
  best = best_orders(plan)
  expect best.has_blanks == has_blanks
  expect best.offers.map(offer => (offer.cycle, offer.travel, offer.order.round, offer.moves))
    == safe.first_items(5).map(one => (one.rank[0], one.rank[1], one.round, one.moves))
}

test "a full tie goes by the Travel sheet, and not by the steps" {
  best = best_orders(plan_of("", [(2, 100, none), (1, 0, none)], travel: 0))
  expect best.offers.map(offer => (offer.cycle, offer.travel)) == [(100, 0), (100, 0)]
  expect best.offers[0].order.round == [0, 2, 1]
}

test "an order in which every time is 0 is left out, and a slower one isn't" {
  var plan = plan_of("", [(1, 0, none), (2, 0, none)], travel: 0)
  expect best_orders(plan) == Shortlist {}
  plan.travel[(:output, :input)] = 7
  expect best_orders(plan).offers.map(offer => offer.cycle) == [7]
}

test "a blank is noted even if its order is unsafe, but not if no order needs it" {
  var plan = plan_of("", [(1, 0, 0), (2, 0, 0)])
  _ = plan.travel.swap_remove((:input, :output))
  before = best_orders(plan)
  expect before.offers.size == 1 and not before.has_blanks
  _ = plan.travel.swap_remove((:output, :chamber(0)))
  expect best_orders(plan) == Shortlist { ..before, has_blanks: true }
}

test "the table's own moves make no difference" {
  plan = tool_of([2, 1])
  expect best_orders(Plan { ..plan, moves: plan_of("oA AA", []).moves }) == best_orders(plan)
}

// What's found, with the stations by name, since deleting a chamber renumbers the rest.
fn found_by_name(plan: Plan) -> (List<Text>, Bool) {
  best = best_orders(plan)
  offers = best.offers.map(offer => {
    moves = offer.moves.map(move => "{plan.name_of(move.from)}>{plan.name_of(move.to)}")
    "{offer.cycle} {offer.travel} {offer.order} {moves}"
  })

  (offers, best.has_blanks)
}

test "a parallel chamber that's out of service gives the offers that deleting it would" (
  seed: u64,
) {
  set_time_limit(120s)
  plan = random_tool(seed)
  var remaining = copy plan
  for index, chamber in reverse plan.chambers {
    if chamber.is_down { rows.remove_chamber(edit remaining, index) }
  }

  expect found_by_name(plan) == found_by_name(remaining)
}
