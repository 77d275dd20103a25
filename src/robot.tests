// An arm that just does as it's told, for tests to compare the timetable with.
import ./plan { Plan, Station }
import ./timetable { Row }

// Plays three cycles on a running clock, standing still just as long as `waits` says. Returns the
// last cycle's rows, or none if a wafer is taken too early.
pub fn play(plan: Plan, waits: [Int]) -> List<Row>? {
  var now = 0, at = plan.moves[plan.moves.size - 1].to, ready = Map<Station, Int>()
  var rows = List<Row>()
  for _ in 0..3 {
    rows.clear()
    zero = now
    for row, move in plan.moves {
      start = now - zero
      now += (plan.travel.get((at, move.from)) else 0) + waits[row]
      pick = now - zero
      wafer_wait = ready.swap_remove(move.from).map(time => now - time)
      if wafer_wait is some(wait) and wait < 0 { return none }
      now += plan.pick + plan.travel[(move.from, move.to)] + plan.place
      if move.to is :chamber(index) { ready[move.to] = now + plan.chambers[index].process }
      at = move.to
      limit = if move.from is :chamber(index) { plan.chambers[index].max_wait } else { none }
      overstay = if (wafer_wait, limit) is (some(wait), some(ms)) { max(wait - ms, 0) } else { 0 }
      rows.push(Row { start, arm_wait: waits[row], pick, done: now - zero, wafer_wait, overstay })
    }
  }

  rows
}
