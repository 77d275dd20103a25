// Which orders are weighed and how they rank, for claims. These are written apart from the code
// that they judge, and call none of it.
import ./plan { Move, Plan, Station }
import ./recipe { Order, Recipe }
import ./rules { has_trips, trip_time }
import ./search { Offer }

// The recipe reaches this step, but no chamber in service does it.
pub spec fn is_missing(plan: Plan, step: Int) -> Bool {
  step >= 1
    and (every chamber in plan.chambers { chamber.step != step or chamber.is_down })
    and any chamber in plan.chambers { chamber.step >= step }
}

pub spec fn is_too_large(plan: Plan) -> Bool {
  plan.chambers.count(chamber => not chamber.is_down) > 12
    or any chamber in plan.chambers { chamber.step > 8 }
}

// One station's row on the Travel sheet is above the other's.
pub spec fn is_higher(one: Station, other: Station) -> Bool {
  if one is :chamber(first) and other is :chamber(second) { return first < second }
  one != other and (one == :input or other == :output)
}

// These are all the chambers in service that do a step, as they're listed.
pub spec fn are_chambers_of(plan: Plan, step: Int, stations: [Station]) -> Bool {
  (every station in stations {
    station is :chamber(index)
      and index < plan.chambers.size
      and plan.chambers[index].step == step
      and not plan.chambers[index].is_down
  })
    and (every index, chamber in plan.chambers {
      chamber.step != step or chamber.is_down or stations.has(:chamber(index))
    })
    and every at in 1..stations.size { is_higher(stations[at - 1], stations[at]) }
}

// After so many rounds, each of a step's stations has had as many wafers as the others.
pub spec fn comes_round(stations: [List<Station>], rounds: Int) -> Bool {
  every alike in stations { alike.size > 0 and rounds % alike.size == 0 }
}

pub spec fn is_recipe_of(plan: Plan, steps: Recipe) -> Bool {
  out = steps.stations.size - 1
  out >= 1
    and steps.stations[0] == [:input]
    and steps.stations[out] == [:output]
    and (every chamber in plan.chambers { chamber.step < out })
    and (every step in 1..out { are_chambers_of(plan, step, steps.stations[step]) })
    and steps.rounds >= 1
    and comes_round(steps.stations, steps.rounds)
    and every fewer in 1..steps.rounds { not comes_round(steps.stations, fewer) }
}

// It picks from In, and then once from each step.
pub spec fn is_round(steps: Recipe, round: [Int]) -> Bool {
  round.size == steps.stations.size - 1 and round.first() == 0 and every at in 1..round.size {
    1 <= round[at] < round.size and not round[..at].has(round[at])
  }
}

// In this round, a step that starts with so many wafers never runs out of them or of chambers.
pub spec fn can_hold(steps: Recipe, round: [Int], step: Int, wafers: Int) -> Bool {
  is_picked_first = round.first_where(from => from == step or from == step - 1) == step
  between = if is_picked_first { wafers - 1 } else { wafers + 1 }
  0 <= step < steps.stations.size
    and 0 <= wafers <= steps.stations[step].size
    and 0 <= between <= steps.stations[step].size
}

pub spec fn is_start(steps: Recipe, round: [Int], start: [Int]) -> Bool {
  start.size == round.size
    and start.first() == 0
    and every step in 1..start.size { can_hold(steps, round, step, start[step]) }
}

// Wafers take a step's stations in turn, and wafer 0 takes the first.
spec fn takes(steps: Recipe, wafer: Int, step: Int, station: Station) -> Bool {
  steps.stations.get(step) is some(alike)
    and alike.size > 0
    and station == alike[wafer.floor_mod(alike.size)]
}

// Wafers leave a step as they came, so those that start in it or before it leave ahead of wafer 0.
pub spec fn is_move_of(steps: Recipe, order: Order, row: Int, move: Move) -> Bool {
  if row < 0 or order.round.is_empty() { return false }
  step = order.round[row % order.round.size]
  if not 0 <= step < order.start.size { return false }
  wafer = row / order.round.size - order.start[..step + 1].sum()
  takes(steps, wafer, step, move.from) and takes(steps, wafer, step + 1, move.to)
}

pub spec fn are_moves_of(steps: Recipe, order: Order, moves: [Move]) -> Bool {
  moves.size == steps.rounds * order.round.size
    and every row, move in moves { is_move_of(steps, order, row, move) }
}

pub spec fn has_no_repeats(lists: [List<Int>]) -> Bool {
  every one in 0..lists.size {
    every other in 0..one { lists[one] != lists[other] }
  }
}

pub spec fn has_all_trips(plan: Plan) -> Bool {
  every row in 0..plan.moves.size { has_trips(plan, row) }
}

pub spec fn total_travel(plan: Plan) -> Int {
  range_list(0, plan.moves.size).sum(row => travel_in(plan, row))
}

// A move's empty trip and its loaded one.
pub spec fn travel_in(plan: Plan, row: Int) -> Int {
  if not 0 <= row < plan.moves.size { return 0 }
  move = plan.moves[row]
  previous = plan.moves[if row == 0 { plan.moves.size - 1 } else { row - 1 }]
  trip_time(plan, previous.to, move.from) + trip_time(plan, move.from, move.to)
}

pub spec fn is_better(one: Offer, other: Offer) -> Bool {
  if one.cycle != other.cycle { return one.cycle < other.cycle }
  if one.travel != other.travel { return one.travel < other.travel }
  any row in 0..min(one.moves.size, other.moves.size) {
    (ours, theirs) = (one.moves[row], other.moves[row])
    (every earlier in 0..row { one.moves[earlier] == other.moves[earlier] })
      and (is_higher(ours.from, theirs.from)
        or (ours.from == theirs.from and is_higher(ours.to, theirs.to)))
  }
}
