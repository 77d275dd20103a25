// A plan with all that's derived from it, and the sentences that explain it.
import ./plan { Move, Plan }
import ./report
import ./route { Fault, Route }
import ./rules
import ./timetable { Obstacle, Timetable }
import ./timing_rules { is_safe }

pub type Outcome = timed(Timetable) | blocked(Obstacle)

pub type Review {
  pub readonly plan: Plan,
  pub readonly route: Route,
  pub readonly outcome: Outcome,
}
  claim rules.stations_exist(@plan)

  // What's derived always belongs to this plan.
  claim @route == route.follow(@plan)
  claim match @outcome {
    :timed(times) => times.is_for(@plan)
      and @route.shows_cycle(@plan)
      and times.is_on_time() == is_safe(@plan)
      and times.is_on_time() == rules.keeps_limits(@plan, times.picks(), times.cycle)
    :blocked(_) => not rules.can_be_timed(@plan)
  }

pub fn Review.new(take plan: Plan) -> Review {
  proved require rules.stations_exist(plan)
  claim identical(result.plan, old plan)

  outcome = Outcome.timed(timetable.of(plan)) catch obstacle { Outcome.blocked(obstacle) }
  Review { route: route.follow(plan), plan, outcome }
}

pub fn ms(time: Int) -> Text { "{time.with_commas()} ms" }

pub fn Review.summary(self) -> Text {
  :timed(times) = @outcome else return "No cycle time yet"
  wafers = report.wafers_per_cycle(@plan.moves).with_noun("wafer", "wafers")
  hourly = report.wafers_per_hour(@plan.moves, times.cycle)
  "Cycle {ms(times.cycle)} for {wafers} · {hourly} wafers/hour · paced by {report.bottleneck(@plan, times)}"
}

// Returns none if the cycle is valid and no wafer overstays.
pub fn Review.problem(self) -> Text? {
  claim (result is none) == is_safe(@plan)

  match @outcome {
    :blocked(:route(fault)) => @fault_words(fault)
    :blocked(:no_travel(from, to)) =>
      "Enter the travel time from {@plan.name_of(from)} to {@plan.name_of(to)}."
    :blocked(:takes_no_time) => "Every time in this cycle is 0."
    :timed(times) => {
      late = times.late_rows()
      row = try late.first()
      others = if late.size > 1 { " {late.size} waits are too long in all." } else { "" }
      chamber = @plan.name_of(@plan.moves[row].from)
      "Move {row + 1}: the wafer in {chamber} waits {ms(times.rows[row].overstay)} too long, "
        + "and no timing of these moves keeps every limit.{others}"
    }
  }
}

pub fn Review.is_at_fault(self, row: Size) -> Bool {
  match @outcome {
    :timed(times) => times.rows[row].overstay > 0
    :blocked(:route(:out_of_service(at, _))) => at == row
    :blocked(:route(:wrong_step(at) | :source_empty(at) | :destination_full(at))) => at == row
    :blocked(_) => false
  }
}

fn Review.fault_words(self, fault: Fault) -> Text {
  match fault {
    :no_moves => "There are no moves yet."
    :out_of_service(row, station) => "Move {row + 1}: {@plan.name_of(station)} is out of service."
    :wrong_step(row) => "Move {row + 1}: {@wrong_step_words(@plan.moves[row])}."
    :source_empty(row) => "Move {row + 1}: {@plan.name_of(@plan.moves[row].from)} is empty."
    :destination_full(row) =>
      "Move {row + 1}: {@plan.name_of(@plan.moves[row].to)} already holds a wafer."
    :not_restored(chamber) => {
      starts_empty = @route.holdings[0][chamber] is none
      change = if starts_empty {
        "starts empty and ends full"
      } else {
        "starts full and ends empty"
      }

      "The cycle can't repeat: {@plan.chambers[chamber].name} {change}."
    }
  }
}

fn Review.wrong_step_words(self, move: Move) -> Text {
  if move.from == :output { return "nothing can be picked from Out" }
  if move.to == :input { return "nothing can be placed at In" }
  (from, to) = (route.step_of(@plan, move.from), route.step_of(@plan, move.to))
  verb = if to > from {
    "skips step {from + 1}"
  } else if to == from {
    "repeats step {to}"
  } else {
    "goes back to step {to}"
  }

  "{@plan.name_of(move.from)} to {@plan.name_of(move.to)} {verb}"
}

pub fn Review.explain_start(self) -> Text {
  :timed(times) = @outcome else return ""
  var parts = List<Text>()
  for chamber, wafer in @route.holdings[0] {
    if wafer is none { continue }
    ready = report.ready_time(@plan, times, chamber, 0)
    state = if ready > 0 { "has {ms(ready)} to go" } else { "has waited {ms(-ready)}" }
    parts.push("{@plan.chambers[chamber].name} {state}")
  }

  if parts.is_empty() {
    "Every chamber starts empty."
  } else {
    "From the last cycle: {parts.join("; ")}."
  }
}

// Tells the story of one move, with the cause of each of its waits.
pub fn Review.explain(self, row: Size) -> Text {
  :timed(times) = @outcome else return ""
  timing = times.rows[row]
  var words = "Runs from {timing.start.with_commas()} to {timing.done.with_commas()}."
  if report.cause_of_wait(@plan, times, row) is some(cause) {
    words += " Waits {ms(timing.arm_wait)} " + match cause.reason {
      some(:processing(chamber)) => "for {@plan.chambers[chamber].name} to finish."
      some(:holding(chamber)) => "for {@plan.chambers[chamber].name}'s wait limit."
      none => "to make the cycle a whole number of ms."
    }
  }

  if timing.wafer_wait is some(wait) and wait > 0 {
    ready = timing.pick - wait
    when = if ready < 0 {
      "{(ready + times.cycle).with_commas()} in the last cycle"
    } else {
      ready.with_commas()
    }

    words += " The wafer is ready at {when}, {@delay_words(times, row, ready)}."
  }

  words
}

// Says what the arm is doing when a wafer that has to wait is finished.
fn Review.delay_words(self, times: Timetable, row: Size, ready: Int) -> Text {
  busy = times.rows.find_where(timing => ready.floor_mod(times.cycle) < timing.done)
    else panic("the last move ends the cycle")
  if busy != row { return "while the arm is on move {busy + 1}" }
  if times.rows[row].arm_wait > 0 { "and is held there" } else { "while the arm is on its way" }
}
