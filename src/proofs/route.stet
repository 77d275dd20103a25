// Why the chambers' counts follow the moves, and why no two wafers share a number.
part of route

proof fn one_more(moves: [Move], row: Size) {
  require row < moves.size
  claim every chamber: Size {
    every start in 0..=1 {
      wafers_in(chamber, start, moves[..row + 1])
        == wafers_in(chamber, start, moves[..row])
          + (if moves[row].to == :chamber(chamber) { 1 } else { 0 })
          - (if moves[row].from == :chamber(chamber) { 1 } else { 0 })
    }
  }
}

proof fn restored_cycle_is_valid(plan: Plan, start: [Int?], holdings: [Holdings]) {
  require holdings.size == plan.moves.size + 1
  require every made, held in holdings { shows(plan, start, made, held) }
  require every chamber, wafer in holdings[plan.moves.size] {
    (wafer is none) == (start[chamber] is none)
  }

  claim every chamber in 0..plan.chambers.size {
    can_start_with(chamber, count(start[chamber]), plan.moves)
  }

  prove every made in 0..=plan.moves.size { shows(plan, start, made, holdings[made]) }
}

spec fn are_numbered(held: [Int?], newest: Int) -> Bool {
  are_distinct(held) and every wafer in held {
    if wafer is some(number) { number <= newest }
  }
}

spec fn is_ahead(plan: Plan, one: Int, other: Int) -> Bool {
  0 <= one < plan.chambers.size
    and 0 <= other < plan.chambers.size
    and (plan.chambers[one].step > plan.chambers[other].step
      or (plan.chambers[one].step == plan.chambers[other].step and one < other))
}

// How many of the first `among` chambers hold a wafer that's numbered before this chamber's.
spec fn ahead_of(plan: Plan, full: [Bool], chamber: Int, among: Int) -> Int {
  if among <= 0 { return 0 }
  ahead_of(plan, full, chamber, among - 1)
    + Int(among <= full.size and full[among - 1] and is_ahead(plan, among - 1, chamber))
}

proof fn fewer_ahead(plan: Plan, full: [Bool], one: Int, other: Int, among: Int) {
  require is_ahead(plan, one, other), 0 <= one < full.size, full[one]
  claim ahead_of(plan, full, one, among) + Int(one < among) <= ahead_of(plan, full, other, among)

  if among > 0 { fewer_ahead(plan, full, one, other, among - 1) }
}

proof fn not_all_ahead(plan: Plan, full: [Bool], start: [Int?], chamber: Int, among: Int) {
  require start.size == full.size, 0 <= among <= full.size, 0 <= chamber < full.size, full[chamber]
  require every at, wafer in start { (wafer is not none) == full[at] }
  claim ahead_of(plan, full, chamber, among) + Int(chamber < among)
    <= start[..among].count(wafer => wafer is not none)

  if among > 0 { not_all_ahead(plan, full, start, chamber, among - 1) }
}

proof fn ranks_are_numbers(plan: Plan, full: [Bool], start: [Int?]) {
  require start.size == full.size, full.size == plan.chambers.size
  require every at, wafer in start {
    if wafer is some(number) {
      full[at] and number == 1 + ahead_of(plan, full, at, full.size)
    } else {
      not full[at]
    }
  }

  claim are_numbered(start, start.count(wafer => wafer is not none))

  prove every one in 0..full.size {
    every other in 0..full.size {
      if full[one] and is_ahead(plan, one, other) {
        ahead_of(plan, full, one, full.size) < ahead_of(plan, full, other, full.size)
      }
    }
  } by {
    fewer_ahead(plan, full, one, other, full.size)
  }

  prove every at in 0..full.size {
    if full[at] {
      ahead_of(plan, full, at, full.size) < start.count(wafer => wafer is not none)
    }
  } by {
    not_all_ahead(plan, full, start, at, full.size)
  }
}

proof fn carrying_keeps_steps(
  plan: Plan,
  move: Move,
  seen: Int,
  newest: Int,
  before: [Int?],
  after: [Int?],
) {
  require is_next_step(plan, move), are_numbered(before, seen), carries(move, newest, before, after)
  require newest == seen + Int(move.from == :input)
  require if move.to is :chamber(to) { to < before.size and before[to] is none }
  claim are_numbered(after, newest)
  claim skips_no_step(plan, before, after)
}
