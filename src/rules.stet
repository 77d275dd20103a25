// The rules of SPEC.md, for claims. They're written apart from the code that they judge, and call
// none of it.
import ./plan { Chamber, Move, Plan, Station }

pub spec fn exists_in(plan: Plan, station: Station) -> Bool {
  if station is :chamber(index) { index < plan.chambers.size }
}

// No move or travel time names a chamber that isn't there.
pub spec fn stations_exist(plan: Plan) -> Bool {
  (every move in plan.moves { exists_in(plan, move.from) and exists_in(plan, move.to) })
    and every trip, _ in plan.travel { exists_in(plan, trip.0) and exists_in(plan, trip.1) }
}

pub spec fn is_next_step(plan: Plan, move: Move) -> Bool {
  match (move.from, move.to) {
    (:input, :chamber(to)) => step(plan, to) == 1
    (:chamber(from), :chamber(to)) => step(plan, to) == step(plan, from) + 1
    (:chamber(from), :output) => every other in plan.chambers { other.step <= step(plan, from) }
    (:input, :output) => plan.chambers.is_empty()
    else => false
  }
}

spec fn step(plan: Plan, chamber: Size) -> Int {
  if chamber < plan.chambers.size { plan.chambers[chamber].step } else { 0 }
}

// The move neither picks from nor places in a chamber that's out of service.
pub spec fn avoids_down_chambers(plan: Plan, move: Move) -> Bool {
  every index, chamber in plan.chambers {
    if chamber.is_down { move.from != :chamber(index) and move.to != :chamber(index) }
  }
}

// The wafers in a chamber after these moves, if it began with `start`.
pub spec fn wafers_in(chamber: Size, start: Int, made: [Move]) -> Int {
  start
    + made.count(move => move.to == :chamber(chamber))
    - made.count(move => move.from == :chamber(chamber))
}

// The chamber never holds two wafers, is never picked from while empty, and ends as it began.
pub spec fn can_start_with(chamber: Size, start: Int, moves: [Move]) -> Bool {
  wafers_in(chamber, start, moves) == start
    and every made in 0..=moves.size { 0 <= wafers_in(chamber, start, moves[..made]) <= 1 }
}

// The chamber holds a wafer after so many moves of a cycle that repeats. An unused one stays empty.
pub spec fn is_full(moves: [Move], chamber: Size, made: Int) -> Bool {
  start = if can_start_with(chamber, 0, moves) { 0 } else { 1 }
  0 <= made <= moves.size and wafers_in(chamber, start, moves[..made]) == 1
}

pub spec fn is_valid_cycle(plan: Plan) -> Bool {
  plan.moves.size > 0
    and (every move in plan.moves {
      is_next_step(plan, move) and avoids_down_chambers(plan, move)
    })
    and every chamber in 0..plan.chambers.size {
      can_start_with(chamber, 0, plan.moves) or can_start_with(chamber, 1, plan.moves)
    }
}

// Holdings give the number of the wafer in each chamber.

pub spec fn are_distinct(held: [Int?]) -> Bool {
  every one in 0..held.size {
    every other in 0..one { held[one] is none or held[one] != held[other] }
  }
}

// The move takes its own wafer to its destination, and leaves every other where it was. A wafer
// from In has the number `fresh`.
pub spec fn carries(move: Move, fresh: Int, before: [Int?], after: [Int?]) -> Bool {
  before.size == after.size and every chamber in 0..after.size {
    if move.to == :chamber(chamber) {
      if move.from is :chamber(from) {
        from < before.size and after[chamber] == before[from]
      } else {
        after[chamber] is some(wafer) and wafer == fresh
      }
    } else if move.from == :chamber(chamber) {
      after[chamber] is none
    } else {
      after[chamber] == before[chamber]
    }
  }
}

// How many wafers there have been, if the chambers began with `start`.
pub spec fn wafers_seen(start: [Int?], made: [Move]) -> Int {
  start.count(wafer => wafer is not none) + made.count(move => move.from == :input)
}

// From one moment to the next, a wafer appears only at the first step, moves only to the next, and
// disappears only from the last.
pub spec fn skips_no_step(plan: Plan, before: [Int?], after: [Int?]) -> Bool {
  (every to, wafer in after { wafer is none or before.has(wafer) or step(plan, to) == 1 })
    and every from, wafer in before {
      if wafer is not none {
        (every to in 0..after.size {
          after[to] != wafer or to == from or step(plan, to) == step(plan, from) + 1
        }) and (after.has(wafer) or every other in plan.chambers { other.step <= step(plan, from) })
      }
    }
}

// A timing is a cycle time, and the moment at which each move's pick begins.

// A time has been entered for each trip that this move needs.
pub spec fn has_trips(plan: Plan, row: Int) -> Bool {
  if not 0 <= row < plan.moves.size { return false }
  move = plan.moves[row]
  previous = plan.moves[if row == 0 { plan.moves.size - 1 } else { row - 1 }]
  (previous.to == move.from or plan.travel.has((previous.to, move.from)))
    and (move.from == move.to or plan.travel.has((move.from, move.to)))
}

pub spec fn trip_time(plan: Plan, from: Station, to: Station) -> Int {
  if from != to and plan.travel.get((from, to)) is some(time) { time } else { 0 }
}

// When a move's wafer has been put down.
pub spec fn placed_at(plan: Plan, picks: [Int], row: Int) -> Int {
  if not (0 <= row < plan.moves.size and row < picks.size) { return 0 }
  picks[row] + plan.pick + trip_time(plan, plan.moves[row].from, plan.moves[row].to) + plan.place
}

// The moment when so many moves have been made.
pub spec fn time_after(plan: Plan, picks: [Int], made: Int) -> Int {
  if made == 0 { 0 } else { placed_at(plan, picks, made - 1) }
}

// When the arm reaches a move's pickup. For the first move, it comes from the cycle before.
pub spec fn arrives_at(plan: Plan, picks: [Int], cycle: Int, row: Int) -> Int {
  if not 0 <= row < plan.moves.size { return 0 }
  last = plan.moves.size - 1
  if row == 0 {
    placed_at(plan, picks, last) - cycle + trip_time(plan, plan.moves[last].to, plan.moves[0].from)
  } else {
    placed_at(plan, picks, row - 1) + trip_time(plan, plan.moves[row - 1].to, plan.moves[row].from)
  }
}

// Move `unload` takes out the wafer that move `load` put into a chamber. If `load` isn't the
// earlier of the two, that was in the cycle before.
pub spec fn is_stay(moves: [Move], load: Int, unload: Int) -> Bool {
  0 <= load < moves.size
    and 0 <= unload < moves.size
    and moves[unload].from is :chamber(_)
    and moves[load].to == moves[unload].from
    and every row in 0..moves.size {
      is_between = if load < unload { load < row < unload } else { load < row or row < unload }
      not is_between or moves[row].to != moves[load].to
    }
}

pub spec fn source(plan: Plan, row: Int) -> Chamber? {
  if 0 <= row < plan.moves.size and plan.moves[row].from is :chamber(index) {
    plan.chambers.get(index)
  } else {
    none
  }
}

// Some time that this move needs isn't 0.
pub spec fn takes_time(plan: Plan, row: Int) -> Bool {
  if not 0 <= row < plan.moves.size { return false }
  move = plan.moves[row]
  previous = plan.moves[if row == 0 { plan.moves.size - 1 } else { row - 1 }]
  plan.pick + plan.place > 0
    or trip_time(plan, previous.to, move.from) + trip_time(plan, move.from, move.to) > 0
    or (source(plan, row) is some(chamber) and chamber.process > 0)
}

pub spec fn can_be_timed(plan: Plan) -> Bool {
  is_valid_cycle(plan)
    and (every row in 0..plan.moves.size { has_trips(plan, row) })
    and any row in 0..plan.moves.size { takes_time(plan, row) }
}

// How long a stay's wafer has been finished when it's picked. Below 0, it isn't finished.
pub spec fn waited(plan: Plan, picks: [Int], cycle: Int, load: Int, unload: Int) -> Int {
  if not 0 <= unload < picks.size { return 0 }
  loaded = placed_at(plan, picks, load) - if load < unload { 0 } else { cycle }
  picks[unload] - loaded - if source(plan, unload) is some(chamber) { chamber.process } else { 0 }
}

// When the wafer that's in a chamber after so many moves is finished. If none of those moves loaded
// the chamber, that was in the cycle before.
pub spec fn ready_at(plan: Plan, picks: [Int], cycle: Int, chamber: Size, made: Int) -> Int {
  if not (chamber < plan.chambers.size and 0 <= made <= plan.moves.size) { return 0 }
  load = last_load(plan.moves, chamber, made)
  placed_at(plan, picks, load)
    + plan.chambers[chamber].process
    - if load < made { 0 } else { cycle }
}

pub spec fn last_load(moves: [Move], chamber: Size, made: Int) -> Int {
  if not 0 <= made <= moves.size { return -1 }
  moves[..made].find_last_where(move => move.to == :chamber(chamber))
    else moves.find_last_where(move => move.to == :chamber(chamber))
    else -1
}

// The arm has time for each move, and no wafer leaves before its processing ends.
pub spec fn can_run(plan: Plan, picks: [Int], cycle: Int) -> Bool {
  picks.size == plan.moves.size
    and (every row in 0..picks.size { picks[row] >= arrives_at(plan, picks, cycle, row) })
    and every unload in 0..picks.size {
      every load in 0..picks.size {
        if is_stay(plan.moves, load, unload) { waited(plan, picks, cycle, load, unload) >= 0 }
      }
    }
}

pub spec fn keeps_limits(plan: Plan, picks: [Int], cycle: Int) -> Bool {
  every unload in 0..picks.size {
    every load in 0..picks.size {
      if is_stay(plan.moves, load, unload) and source(plan, unload)?.max_wait is some(limit) {
        waited(plan, picks, cycle, load, unload) <= limit
      }
    }
  }
}

// For each chamber, the most by which one of its wafers waits beyond the limit, or 0.
pub spec fn overstays(plan: Plan, picks: [Int], cycle: Int) -> [Int] {
  claim result.size == plan.chambers.size
  claim every chamber, most in result {
    most == worst_overstay(plan, picks, cycle, chamber, plan.moves.size)
  }

  range_list(0, plan.chambers.size)
    .map(chamber => worst_overstay(plan, picks, cycle, chamber, plan.moves.size))
}

// This looks at the picks in the first `rows` moves.
pub spec fn worst_overstay(plan: Plan, picks: [Int], cycle: Int, chamber: Int, rows: Int) -> Int {
  claim result >= 0

  if not 0 < rows <= plan.moves.size { return 0 }
  (unload, earlier) = (rows - 1, worst_overstay(plan, picks, cycle, chamber, rows - 1))
  if plan.moves[unload].from is :chamber(index)
      and index == chamber
      and source(plan, unload)?.max_wait is some(limit) {
    max(earlier, waited(plan, picks, cycle, last_load(plan.moves, index, unload), unload) - limit)
  } else {
    earlier
  }
}

// For each move, how long the wafer that it picks has waited beyond its limit, or 0.
pub spec fn move_overstays(plan: Plan, picks: [Int], cycle: Int) -> [Int] {
  claim result.size == plan.moves.size
  claim every row, overstay in result { overstay == move_overstay(plan, picks, cycle, row) }

  range_list(0, plan.moves.size).map(row => move_overstay(plan, picks, cycle, row))
}

pub spec fn move_overstay(plan: Plan, picks: [Int], cycle: Int, row: Int) -> Int {
  if 0 <= row < plan.moves.size
      and plan.moves[row].from is :chamber(index)
      and source(plan, row)?.max_wait is some(limit) {
    max(waited(plan, picks, cycle, last_load(plan.moves, index, row), row) - limit, 0)
  } else {
    0
  }
}

// Compares two timings by their cycles, and by the overstays of their chambers or of their moves.
pub spec fn is_no_worse(ours: [Int], our_cycle: Int, theirs: [Int], their_cycle: Int) -> Bool {
  count = ours.size
  theirs.size == count
    // They can only keep a limit that we break by breaking an earlier one that we keep.
    and (every at in 0..count {
      if ours[at] > 0 and every other in 0..at { ours[other] > 0 or theirs[other] == 0 } {
        theirs[at] > 0
      }
    })
    // If they keep the limits that we keep, they can only overstay less at an earlier one's cost.
    and (every at in 0..count {
      if every other in 0..count {
        (other >= at and ours[other] > 0) or theirs[other] <= ours[other]
      } {
        ours[at] <= theirs[at]
      }
    })
    and if every at in 0..count { theirs[at] <= ours[at] } { our_cycle <= their_cycle }
}
