// Why the next pick from a full chamber takes the wafer that was last loaded there.
part of report

spec fn is_next_pick(moves: [Move], station: Station, first: Int, row: Int) -> Bool {
  0 <= row < moves.size and moves[row].from == station and every other in 0..moves.size {
    is_sooner = if first <= row { first <= other < row } else { first <= other or other < row }
    not is_sooner or moves[other].from != station
  }
}

// A full chamber stays full, and isn't loaded again, until it's picked from.
proof fn stays_full(moves: [Move], chamber: Size, start: Int, first: Int, end: Int) {
  require rules.can_start_with(chamber, start, moves), 0 <= first <= end <= moves.size
  require wafers_in(chamber, start, moves[..first]) == 1
  require every row in first..end { moves[row].from != :chamber(chamber) }
  claim wafers_in(chamber, start, moves[..end]) == 1
  claim every row in first..end { moves[row].to != :chamber(chamber) }

  if first < end { stays_full(moves, chamber, start, first, end - 1) }
}

proof fn next_pick_ends_stay(plan: Plan, chamber: Size, made: Int, row: Int) {
  require is_next_pick(plan.moves, :chamber(chamber), made, row)
  claim if rules.is_valid_cycle(plan)
      and chamber < plan.chambers.size
      and is_full(plan.moves, chamber, made) {
    load = last_load(plan.moves, chamber, made)
    is_stay(plan.moves, load, row) and Int(load >= row) == Int(load >= made) + Int(row < made)
  }

  moves = plan.moves
  if rules.is_valid_cycle(plan) and chamber < plan.chambers.size and is_full(moves, chamber, made) {
    start = if rules.can_start_with(chamber, 0, moves) { 0 } else { 1 }
    if made <= row {
      stays_full(moves, chamber, start, made, row)
    } else {
      stays_full(moves, chamber, start, made, moves.size)
      stays_full(moves, chamber, start, 0, row)
    }

    prove moves.count(move => move.to == :chamber(chamber)) > 0
  }
}

proof fn load_begins_stay(plan: Plan, chamber: Size, load: Int, unload: Int) {
  require 0 <= load < plan.moves.size,
    chamber < plan.chambers.size,
    plan.moves[load].to == :chamber(chamber)
  require is_next_pick(plan.moves, :chamber(chamber), load + 1, unload)
  claim if rules.is_valid_cycle(plan) { is_stay(plan.moves, load, unload) }

  if rules.is_valid_cycle(plan) {
    prove every start in 0..=1 {
      wafers_in(chamber, start, plan.moves[..load + 1])
        == wafers_in(chamber, start, plan.moves[..load]) + 1
    }

    next_pick_ends_stay(plan, chamber, load + 1, unload)
  }
}

proof fn moves_are_in_order(plan: Plan, picks: [Int], cycle: Int, first: Int, last: Int) {
  require rules.can_run(plan, picks, cycle), 0 <= first <= last <= picks.size
  claim rules.time_after(plan, picks, first) <= rules.time_after(plan, picks, last) or first == 0

  if 0 < first < last { moves_are_in_order(plan, picks, cycle, first, last - 1) }
}

proof fn pick_is_to_come(plan: Plan, timetable: Timetable, made: Int, row: Int) {
  require 0 <= row < plan.moves.size
  claim if timetable.is_for(plan) and 0 <= made <= plan.moves.size {
    rules.time_after(plan, timetable.picks(), made)
      <= timetable.rows[row].pick + if row < made { timetable.cycle } else { 0 }
  }

  if timetable.is_for(plan) and 0 <= made <= plan.moves.size {
    (picks, cycle) = (timetable.picks(), timetable.cycle)
    if row > 0 { moves_are_in_order(plan, picks, cycle, 1, row) }
    moves_are_in_order(plan, picks, cycle, made, if row < made { plan.moves.size } else { row })
  }
}
