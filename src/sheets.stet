// The columns of each table on the screen, and what its cells show.
import extra/tui { Style }
import ./fields { Field }
import ./grid { Cell, Column, Cursor, Grid }
import ./plan { Millis, Plan, Station }
import ./report
import ./review { Review }
import ./rules { is_full, ready_at, time_after }
import ./timetable { Timetable }
import ./timing_rules { is_safe }

// The columns before `first_column` are labels, which the cursor skips.
pub table Sheet | title: Str | first_column: Size {
  moves         | "Moves"    | 1
  chambers      | "Chambers" | 0
  travel        | "Travel"   | 1
  handling      | "Handling" | 0
}

// What the engineer types is in color, and what's derived isn't.
const entered = Style { color: :cyan }
const muted = Style { dim: true }
pub const alarm = Style { color: :red, bold: true }

// The columns of Moves, from the left. After them comes one for each chamber.
pub table MoveColumn | title: Str   | is_number: Bool {
  number             | "#"          | true
  from               | "From"       | false
  to                 | "To"         | false
  pick_at            | "Pick at"    | true
  arm_wait           | "Arm wait"   | true
  cause              | "Cause"      | false
  wafer_wait         | "Wafer wait" | true
}

fn MoveColumn.field(self, row: Size) -> Field? {
  match self {
    :from => :pickup(row)
    :to => :destination(row)
    :number | :pick_at | :arm_wait | :cause | :wafer_wait => none
  }
}

fn MoveColumn.cell(self, review: Review, row: Size) -> Cell {
  // Each wafer that overstays is marked beside its move, and no other is.
  claim if self == :wafer_wait
      and review.outcome is :timed(times)
      and times.rows[row].wafer_wait is some(wait) {
    shows_wait(result, wait, times.rows[row].overstay > 0)
  }

  plan = review.plan
  match (self, review.outcome) {
    (:number, _) if review.is_at_fault(row) => Cell { text: "!{row + 1}", style: alarm }
    (:number, _) => Cell { text: "{row + 1}" }
    (:from, _) => Cell { text: plan.name_of(plan.moves[row].from), style: entered }
    (:to, _) => Cell { text: plan.name_of(plan.moves[row].to), style: entered }
    (_, :blocked(_)) => Cell {}
    (:pick_at, :timed(times)) => Cell { text: times.rows[row].pick.with_commas() }
    (:arm_wait, :timed(times)) => wait_cell(times.rows[row].arm_wait, false)
    (:cause, :timed(times)) => Cell {
      text: report.cause_of_wait(plan, times, row)?.words(plan) else "",
    }
    (:wafer_wait, :timed(times)) => {
      wait = times.rows[row].wafer_wait else return Cell {}
      wait_cell(wait, times.rows[row].overstay > 0)
    }
  }
}

pub table ChamberColumn | title: Str  | is_number: Bool {
  name                  | "Name"      | false
  step                  | "Step"      | true
  process               | "Process"   | true
  max_wait              | "Max wait"  | true
  waited                | "Waited"    | true
  one_cycle             | "One cycle" | false
}

fn ChamberColumn.field(self, row: Size) -> Field? {
  match self {
    :name => :name(row)
    :step => :step(row)
    :process => :process(row)
    :max_wait => :max_wait(row)
    :waited | :one_cycle => none
  }
}

fn ChamberColumn.cell(self, review: Review, row: Size) -> Cell {
  chamber = review.plan.chambers[row]
  match self {
    :name => Cell { text: chamber.name, style: entered }
    :step => Cell { text: "{chamber.step}", style: entered }
    :process => time_cell(chamber.process)
    :max_wait => if chamber.max_wait is some(limit) {
      time_cell(limit)
    } else {
      Cell { text: "none", style: entered }
    }
    :waited => waited_cell(review, row)
    :one_cycle => Cell { text: timeline(review, row) }
  }
}

table HandlingColumn | title: Str | field: Field {
  pick               | "Pick"     | :pick
  place              | "Place"    | :place
}

fn HandlingColumn.cell(self, plan: Plan) -> Cell {
  match self {
    :pick => time_cell(plan.pick)
    :place => time_cell(plan.place)
  }
}

// Travel's first column names the station that each row's trips are from.
type TravelColumn = from | to(Station)

fn TravelColumn.at(plan: Plan, position: Size) -> TravelColumn {
  if position == 0 { :from } else { :to(plan.station_at(position - 1)) }
}

fn TravelColumn.heading(self, plan: Plan) -> Column {
  match self {
    :from => Column { title: "From / To" }
    :to(to) => Column { title: plan.name_of(to), is_number: true }
  }
}

fn TravelColumn.field(self, from: Station) -> Field? {
  if self is :to(to) and to != from { :travel(from, to) } else { none }
}

fn TravelColumn.cell(self, review: Review, from: Station) -> Cell {
  :to(to) = self else return Cell { text: review.plan.name_of(from) }
  if from == to { return Cell { text: "·", style: muted } }
  if review.plan.travel_time(from, to) is some(time) { return time_cell(time) }
  Cell {
    text: "?",
    style: if review.outcome == :blocked(:no_travel(from, to)) { alarm } else { entered },
  }
}

// In the moves, row 0 is the start of the cycle, so a move's row is its number.
pub fn Sheet.grid(self, plan: Plan) -> Grid {
  match self {
    :moves => Grid {
      columns: MoveColumn.all.map(one => Column { title: one.title, is_number: one.is_number })
        + plan.chambers.map(chamber => Column { title: chamber.name }),
      rows: plan.moves.size + 1,
    }
    :chambers => Grid {
      columns: ChamberColumn.all.map(one => Column { title: one.title, is_number: one.is_number }),
      rows: plan.chambers.size,
    }
    :travel => {
      rows = plan.stations().size
      Grid {
        columns: List.filled_by(1 + rows, at => TravelColumn.at(plan, at).heading(plan)),
        rows,
      }
    }
    :handling => Grid {
      columns: HandlingColumn.all.map(one => Column { title: one.title, is_number: true }),
      rows: 1,
    }
  }
}

// Returns none for a cell that can't be typed into.
pub fn Sheet.field(self, plan: Plan, cursor: Cursor) -> Field? {
  Cursor { row, column } = cursor
  match self {
    :moves if row == 0 or column >= MoveColumn.all.size => none
    :moves => MoveColumn.all[column].field(row - 1)
    :chambers if plan.chambers.is_empty() => none
    :chambers => ChamberColumn.all[column].field(row)
    :travel => TravelColumn.at(plan, column).field(plan.station_at(row))
    :handling => HandlingColumn.all[column].field
  }
}

pub fn Sheet.cell(self, review: Review, row: Size, column: Size) -> Cell {
  plan = review.plan
  match self {
    :moves if column >= MoveColumn.all.size =>
      holding_cell(review, row, column - MoveColumn.all.size)
    :moves if row == 0 => Cell {
      text: if MoveColumn.all[column] == :from { "start" } else { "" },
      style: muted,
    }
    :moves => MoveColumn.all[column].cell(review, row - 1)
    :chambers => ChamberColumn.all[column].cell(review, row)
    :travel => TravelColumn.at(plan, column).cell(review, plan.station_at(row))
    :handling => HandlingColumn.all[column].cell(plan)
  }
}

fn time_cell(time: Millis) -> Cell { Cell { text: time.with_commas(), style: entered } }

spec fn shows_wait(cell: Cell, wait: Int, is_marked: Bool) -> Bool {
  cell.text == (if is_marked { "! " } else { "" }) + decimal_with_commas(wait)
}

// The mark is for screens without color.
fn wait_cell(wait: Int, is_too_long: Bool) -> Cell {
  if is_too_long { return Cell { text: "! {wait.with_commas()}", style: alarm } }
  Cell { text: wait.with_commas(), style: if wait == 0 { muted } else { Style {} } }
}

table Progress | mark: Str | bar: Str | style: Style {
  processing   | ""        | "█"      | Style {}
  finished     | "*"       | "░"      | Style { color: :yellow }
  overdue      | "!"       | "!"      | alarm
}

// How far along the wafer is that a chamber holds after so many moves.
fn progress(plan: Plan, times: Timetable, chamber: Size, moves_made: Size, now: Int) -> Progress {
  waited = now - report.ready_time(plan, times, chamber, moves_made)
  if waited < 0 { return :processing }
  if plan.chambers[chamber].max_wait is some(limit) and waited > limit {
    :overdue
  } else {
    :finished
  }
}

// What follows a wafer's number, after so many moves.
spec fn mark_after(plan: Plan, times: Timetable, chamber: Size, made: Int) -> [u8] {
  picks = times.picks()
  waited = time_after(plan, picks, made) - ready_at(plan, picks, times.cycle, chamber, made)
  if plan.chambers.get(chamber)?.max_wait is some(limit) and waited > limit { return "!" }
  if waited >= 0 { "*" } else { "" }
}

fn holding_cell(review: Review, moves_made: Size, chamber: Size) -> Cell {
  claim if review.outcome is :timed(times) and moves_made <= review.plan.moves.size {
    if is_full(review.plan.moves, chamber, moves_made) {
      review.route.holdings[moves_made][chamber] is some(wafer)
        and result.text
          == "W" + signed_decimal(wafer) + mark_after(review.plan, times, chamber, moves_made)
    } else {
      result.text == "·"
    }
  }

  // No wafer is marked as overdue below a tick.
  claim if is_safe(review.plan) { not result.text.ends_with("!") }

  held = review.route.holdings.get(moves_made) else return Cell {}
  wafer = held[chamber] else return Cell { text: "·", style: muted }
  :timed(times) = review.outcome else return Cell { text: "W{wafer}" }
  now = if moves_made == 0 { 0 } else { times.rows[moves_made - 1].done }
  state = progress(review.plan, times, chamber, moves_made, now)
  Cell { text: "W{wafer}{state.mark}", style: state.style }
}

const timeline_slots = 28

// Draws what a chamber is doing at evenly spaced moments of one cycle.
fn timeline(review: Review, chamber: Size) -> Text {
  :timed(times) = review.outcome else return ""
  var bar = ""
  for slot in 0..timeline_slots {
    now = times.cycle * (2 * slot + 1) / (2 * timeline_slots)
    row = times.rows.partition_point(timing => timing.done <= now)
    is_picked = review.plan.moves[row].from == :chamber(chamber) and now >= times.rows[row].pick
    is_empty = is_picked or review.route.holdings[row][chamber] is none
    bar += if is_empty { "·" } else { progress(review.plan, times, chamber, row, now).bar }
  }

  bar
}

fn waited_cell(review: Review, chamber: Size) -> Cell {
  claim (result.text == "down") == review.plan.chambers[chamber].is_down

  // A chamber is marked just when one of its wafers overstays.
  claim if review.outcome is :timed(times) {
    result.text.starts_with("!") == any row, move in review.plan.moves {
      move.from == :chamber(chamber) and times.rows[row].overstay > 0
    }
  }

  if review.plan.chambers[chamber].is_down { return Cell { text: "down", style: entered } }
  :timed(times) = review.outcome else return Cell {}
  wait = report.longest_wait(review.plan, times, chamber)
    else return Cell { text: "unused", style: muted }
  wait_cell(wait, review.plan.chambers[chamber].max_wait is some(limit) and wait > limit)
}
