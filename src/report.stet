// Reads a timetable for what the engineer wants to know: the output, and why the arm waits.
import ./plan { Move, Plan, Station }
import ./rules { is_full, is_stay, last_load, ready_at, wafers_in }
import ./timetable { Timetable }

part proofs/report

pub type Reason =
  | processing(chamber: Size)  // The wafer to be picked isn't finished.
  | holding(chamber: Size)     // Loaded any sooner, the wafer would wait too long in this chamber.

// `rounding` is the part of the wait that's only there to make the cycle a whole number of ms.
pub data Cause { reason: Reason?, rounding: Int }

// The pick could be `rounding` sooner, and no more than that because of the reason.
spec fn Cause.is_true(self, plan: Plan, timetable: Timetable, row: Int) -> Bool {
  if not 0 <= row < min(plan.moves.size, timetable.rows.size) { return false }
  (move, timing) = (plan.moves[row], timetable.rows[row])
  0 <= @rounding <= timing.arm_wait
    and (if timing.wafer_wait is some(wait) { @rounding <= wait })
    and (if move.to is :chamber(target) and plan.chambers.get(target)?.max_wait is not none {
      any unload in 0..plan.moves.size {
        is_stay(plan.moves, row, unload) and @rounding <= spare_time(plan, timetable, row, unload)
      }
    })
    and match @reason {
      none => @rounding == timing.arm_wait
      some(:processing(chamber)) => move.from == :chamber(chamber)
        and @rounding < timing.arm_wait
        and timing.wafer_wait == @rounding
      some(:holding(chamber)) => move.to == :chamber(chamber)
        and @rounding < timing.arm_wait
        and plan.chambers.get(chamber)?.max_wait is not none
        and any unload in 0..plan.moves.size {
          is_stay(plan.moves, row, unload) and @rounding == spare_time(plan, timetable, row, unload)
        }
    }
}

// How much longer a stay's wafer could wait within its limit.
spec fn spare_time(plan: Plan, timetable: Timetable, load: Int, unload: Int) -> Int {
  limit = rules.source(plan, unload)?.max_wait else 0
  max(limit - rules.waited(plan, timetable.picks(), timetable.cycle, load, unload), 0)
}

// Returns none if the arm doesn't wait in this row.
pub fn cause_of_wait(plan: Plan, timetable: Timetable, row: Size) -> Cause? {
  claim (result is none) == (timetable.rows[row].arm_wait == 0)
  claim if timetable.is_for(plan) and result is some(cause) { cause.is_true(plan, timetable, row) }

  timing = timetable.rows[row]
  if timing.arm_wait == 0 { return none }

  // The cause is whatever would be the first to stop this pick from beginning sooner.
  var cause = Cause { reason: none, rounding: timing.arm_wait }
  move = plan.moves[row]
  if move.from is :chamber(source) and timing.wafer_wait is some(wait) and wait < cause.rounding {
    cause = Cause { reason: :processing(source), rounding: wait }
  }

  if move.to is :chamber(target) and plan.chambers[target].max_wait is some(limit) {
    unload = next_pick(plan, move.to, row + 1)
    proof load_begins_stay(plan, target, row, unload)
    spare = max(limit - wait_in(timetable, unload), 0)
    if spare < cause.rounding { cause = Cause { reason: :holding(target), rounding: spare } }
  }

  cause
}

pub fn Cause.words(self, plan: Plan) -> Text {
  reason = match @reason {
    some(:processing(chamber)) => "{plan.chambers[chamber].name} process"
    some(:holding(chamber)) => "{plan.chambers[chamber].name} limit"
    none => return "rounding"
  }

  if @rounding == 0 { reason } else { "{reason} + {@rounding} rounding" }
}

// When the wafer that's in a chamber after so many moves is finished. That's below 0 if it finished
// before this cycle began, and may be after this cycle ends.
pub fn ready_time(plan: Plan, timetable: Timetable, chamber: Size, moves_made: Size) -> Int {
  claim if timetable.is_for(plan)
      and chamber < plan.chambers.size
      and is_full(plan.moves, chamber, moves_made) {
    result == ready_at(plan, timetable.picks(), timetable.cycle, chamber, moves_made)
  }

  // If the timetable keeps the limits, this wafer hasn't yet waited beyond its own.
  claim if timetable.is_for(plan)
      and timetable.is_on_time()
      and chamber < plan.chambers.size
      and is_full(plan.moves, chamber, moves_made)
      and plan.chambers[chamber].max_wait is some(limit) {
    rules.time_after(plan, timetable.picks(), moves_made) - result <= limit
  }

  row = next_pick(plan, :chamber(chamber), moves_made)
  proof next_pick_ends_stay(plan, chamber, moves_made, row)
  proof pick_is_to_come(plan, timetable, moves_made, row)
  ready = timetable.rows[row].pick - wait_in(timetable, row)
  if row < moves_made { ready + timetable.cycle } else { ready }
}

// The first row from `first` on that picks from a station, going round into the next cycle.
fn next_pick(plan: Plan, station: Station, first: Size) -> Size {
  claim is_next_pick(plan.moves, station, first, result)

  if plan.moves[first..].find_where(move => move.from == station) is some(at) { return first + at }
  plan.moves.find_where(move => move.from == station)
    else panic("a valid cycle empties what it loads")
}

fn wait_in(timetable: Timetable, row: Size) -> Int {
  timetable.rows[row].wafer_wait else panic("that row picks from a chamber")
}

// Returns none if the cycle doesn't use this chamber.
pub fn longest_wait(plan: Plan, timetable: Timetable, chamber: Size) -> Int? {
  claim every row, move in plan.moves {
    if move.from == :chamber(chamber)
        and row < timetable.rows.size
        and timetable.rows[row].wafer_wait is some(wait) {
      result is some(longest) and wait <= longest
    }
  }

  claim if result is some(longest) {
    any row, move in plan.moves {
      move.from == :chamber(chamber)
        and row < timetable.rows.size
        and timetable.rows[row].wafer_wait == longest
    }
  }

  var longest: Int? = none
  for row, move in plan.moves {
    if move.from != :chamber(chamber) { continue }
    wait = wait_in(timetable, row)
    longest = max(wait, longest else wait)
  }

  longest
}

pub fn wafers_per_cycle(moves: [Move]) -> Size { moves.count(move => move.to == :output) }

fn hundredths_per_hour(moves: [Move], cycle: Int) -> Int {
  // It never promises more than the tool makes, and is less than a hundredth short.
  claim if cycle > 0 {
    made = moves.count(move => move.to == :output) * 100 * 60 * 60 * 1000
    result * cycle <= made < (result + 1) * cycle
  }

  wafers_per_cycle(moves) * 3_600_000 * 100 / cycle
}

pub fn wafers_per_hour(moves: [Move], cycle: Int) -> Text {
  hundredths = hundredths_per_hour(moves, cycle)
  "{(hundredths / 100).with_commas()}.{(hundredths % 100).zero_pad(2)}"
}

// Names what the cycle is waiting on.
pub fn bottleneck(plan: Plan, timetable: Timetable) -> Text {
  var names = List<Text>()
  for origin in timetable.bottleneck {
    match origin {
      :arm => {}
      :process(chamber) => _ = names.push_unique(plan.chambers[chamber].name)
      :limit(chamber) => _ = names.push_unique("{plan.chambers[chamber].name} limit")
    }
  }

  if names.is_empty() { "the arm" } else { names.sorted().join(", ") }
}
