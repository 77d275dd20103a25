// Edits that add, remove or fill more than one cell.
import ./fields
import ./plan { Chamber, Millis, Move, Plan, Station, Step }
import ./route
import ./rules { exists_in, stations_exist }

// The new move takes the wafer that was just placed on to its next step, or else fetches a new one.
pub fn insert_move(edit plan: Plan, row: Size) {
  claim if stations_exist(old plan) { stations_exist(plan) }

  from: Station = if row > 0 and plan.moves[row - 1].to is :chamber(index) {
    :chamber(index)
  } else {
    :input
  }

  next = route.step_of(plan, from) + 1
  to = plan.stations().first_where(station => route.step_of(plan, station) == next) else :output
  plan.moves.insert(row, Move { from, to })
}

// The new chamber does a new last step. If there's no step number left, it shares the last.
pub fn add_chamber(edit plan: Plan) {
  claim if stations_exist(old plan) { stations_exist(plan) }

  end = route.step_of(plan, :output)
  step = Step.of(end) else Step(end - 1)
  var number = plan.chambers.size + 1
  while not is_free(plan, "PM{number}") { number += 1 }
  plan.chambers.push(Chamber { name: "PM{number}", step })
}

fn is_free(plan: Plan, name: Str) -> Bool {
  fields.check_name(plan, name, plan.chambers.size) catch _ { return false }
  true
}

// `now` is the station that was `before`, until a chamber was removed.
spec fn is_same_station(now: Station, before: Station, removed: Int) -> Bool {
  if now is :chamber(index) {
    before is :chamber(was) and was == if index < removed { index } else { index + 1 }
  } else {
    now == before
  }
}

spec fn moves_without(moves: [Move], chamber: Size) -> [Move] {
  moves.filter(move => move.from != :chamber(chamber) and move.to != :chamber(chamber))
}

spec fn are_same_moves(now: [Move], before: [Move], removed: Int) -> Bool {
  now.size == before.size and every row, move in now {
    is_same_station(move.from, before[row].from, removed)
      and is_same_station(move.to, before[row].to, removed)
  }
}

// The chamber's moves and travel times go with it.
pub fn remove_chamber(edit plan: Plan, removed: Size) {
  claim if stations_exist(old plan) { stations_exist(plan) }
  claim plan.chambers == (old plan).chambers.without(removed)
  claim plan.pick == (old plan).pick and plan.place == (old plan).place

  // Every other move and travel time is kept, with the chambers that it had.
  claim are_same_moves(plan.moves, moves_without((old plan).moves, removed), removed)
  claim every now: (Station, Station) {
    every before: (Station, Station) {
      if is_same_station(now.0, before.0, removed) and is_same_station(now.1, before.1, removed) {
        plan.travel.get(now) == (old plan).travel.get(before)
      }
    }
  }

  _ = plan.chambers.remove(removed)
  plan.moves = plan.moves.filter_map(move => {
    Move { from: try renumbered(move.from, removed), to: try renumbered(move.to, removed) }
  })

  plan.travel = Map.of_pairs(plan.travel.filter_map(((from, to), time) => {
    ((try renumbered(from, removed), try renumbered(to, removed)), time)
  }))
}

fn renumbered(station: Station, removed: Size) -> Station? {
  match station {
    :chamber(index) if index == removed => none
    :chamber(index) if index > removed => :chamber(index - 1)
    else => station
  }
}

// Gives this time to every trip that has none.
pub fn fill_travel(edit plan: Plan, time: Millis) {
  claim if stations_exist(old plan) { stations_exist(plan) }
  claim every trip, entered in (old plan).travel { plan.travel.get(trip) == entered }

  stations = plan.stations()
  for from in stations {
    for to in stations {
      if plan.travel_time(from, to) is none { plan.travel[(from, to)] = time }
    }
  }
}

// A time that's been typed for a trip, and isn't in the plan yet.
pub data Correction { from: Station, to: Station, time: Millis }

// Only the user knows whether such a trip and its way back are meant to stay equal.
pub fn Correction.splits_equal_times(self, plan: Plan) -> Bool {
  plan.travel_time(@from, @to) is some(before)
    and before != @time
    and plan.travel_time(@to, @from) == before
}

pub fn Correction.apply(self, edit plan: Plan, both_ways: Bool) {
  require plan.has(@from) and plan.has(@to)
  claim if stations_exist(old plan) { stations_exist(plan) }
  claim every trip, entered in (old plan).travel {
    is_chosen = trip == (@from, @to) or (both_ways and trip == (@to, @from))
    plan.travel.get(trip) == if is_chosen { @time } else { entered }
  }

  plan.travel[(@from, @to)] = @time
  if both_ways { plan.travel[(@to, @from)] = @time }
}
