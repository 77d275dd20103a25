// The columns of each table on the screen, and what its cells show.
import extra/tui { Style }
import ./fields { Field }
import ./grid { Cell, Column, Cursor, Grid }
import ./plan { Millis, Plan }
import ./report
import ./review { Review }
import ./rules { is_full, ready_at, time_after }
import ./timetable { Timetable, is_safe }

// The columns before `first_column` are labels, which the cursor skips.
pub table Sheet | title: Str | first_column: Size {
  moves         | "Moves"    | 1
  chambers      | "Chambers" | 0
  travel        | "Travel"   | 1
  handling      | "Handling" | 0
}

// What the engineer types is in color, and what's derived isn't.
const entered = Style { color: :cyan }
const muted = Style { dim: true }
pub const alarm = Style { color: :red, bold: true }

const move_columns: List<Column> = [
  Column { title: "#", is_number: true },
  Column { title: "From" },
  Column { title: "To" },
  Column { title: "Pick at", is_number: true },
  Column { title: "Arm wait", is_number: true },
  Column { title: "Cause" },
  Column { title: "Wafer wait", is_number: true },
]

const chamber_columns: List<Column> = [
  Column { title: "Name" },
  Column { title: "Step", is_number: true },
  Column { title: "Process", is_number: true },
  Column { title: "Max wait", is_number: true },
  Column { title: "Waited", is_number: true },
  Column { title: "One cycle" },
]

// In the moves, row 0 is the start of the cycle, so a move's row is its number.
pub fn Sheet.grid(self, plan: Plan) -> Grid {
  match self {
    :moves => Grid {
      columns: move_columns + plan.chambers.map(chamber => Column { title: chamber.name }),
      rows: plan.moves.size + 1,
    }
    :chambers => Grid { columns: chamber_columns, rows: plan.chambers.size }
    :travel => {
      targets = plan.stations().map(to => Column { title: plan.name_of(to), is_number: true })
      Grid { columns: [Column { title: "From / To" }] + targets, rows: targets.size }
    }
    :handling => Grid {
      columns: [
        Column { title: "Pick", is_number: true },
        Column { title: "Place", is_number: true },
      ],
      rows: 1,
    }
  }
}

// Returns none for a cell that can't be typed into.
pub fn Sheet.field(self, plan: Plan, cursor: Cursor) -> Field? {
  row = cursor.row
  match (self, cursor.column) {
    (:moves, 1) if row > 0 => :pickup(row - 1)
    (:moves, 2) if row > 0 => :destination(row - 1)
    (:moves, _) => none
    (:chambers, _) if plan.chambers.is_empty() => none
    (:chambers, 0) => :name(row)
    (:chambers, 1) => :step(row)
    (:chambers, 2) => :process(row)
    (:chambers, 3) => :max_wait(row)
    (:chambers, _) => none
    (:travel, column) if column == row + 1 => none
    (:travel, column) => :travel(plan.station_at(row), plan.station_at(column - 1))
    (:handling, 0) => :pick
    (:handling, _) => :place
  }
}

pub fn Sheet.cell(self, review: Review, row: Size, column: Size) -> Cell {
  match self {
    :moves if column >= move_columns.size => holding_cell(review, row, column - move_columns.size)
    :moves if row == 0 => Cell { text: if column == 1 { "start" } else { "" }, style: muted }
    :moves => move_cell(review, row - 1, column)
    :chambers => chamber_cell(review, row, column)
    :travel => travel_cell(review, row, column)
    :handling => time_cell(if column == 0 { review.plan.pick } else { review.plan.place })
  }
}

fn time_cell(time: Millis) -> Cell { Cell { text: time.with_commas(), style: entered } }

spec fn shows_wait(cell: Cell, wait: Int, is_marked: Bool) -> Bool {
  cell.text == (if is_marked { "! " } else { "" }) + decimal_with_commas(wait)
}

// The mark is for screens without color.
fn wait_cell(wait: Int, is_too_long: Bool) -> Cell {
  if is_too_long { return Cell { text: "! {wait.with_commas()}", style: alarm } }
  Cell { text: wait.with_commas(), style: if wait == 0 { muted } else { Style {} } }
}

fn move_cell(review: Review, row: Size, column: Size) -> Cell {
  plan = review.plan
  match column {
    0 if review.is_at_fault(row) => Cell { text: "!{row + 1}", style: alarm }
    0 => Cell { text: "{row + 1}" }
    1 => Cell { text: plan.name_of(plan.moves[row].from), style: entered }
    2 => Cell { text: plan.name_of(plan.moves[row].to), style: entered }
    else => if review.outcome is :timed(times) {
      timing_cell(plan, times, row, column)
    } else {
      Cell {}
    }
  }
}

fn timing_cell(plan: Plan, times: Timetable, row: Size, column: Size) -> Cell {
  // Each wafer that overstays is marked beside its move, and no other is.
  claim if column == 6 and times.rows[row].wafer_wait is some(wait) {
    shows_wait(result, wait, times.rows[row].overstay > 0)
  }

  timing = times.rows[row]
  match column {
    3 => Cell { text: timing.pick.with_commas() }
    4 => wait_cell(timing.arm_wait, false)
    5 => Cell { text: report.cause_of_wait(plan, times, row)?.words(plan) else "" }
    else => if timing.wafer_wait is some(wait) {
      wait_cell(wait, timing.overstay > 0)
    } else {
      Cell {}
    }
  }
}

table Progress | mark: Str | bar: Str | style: Style {
  processing   | ""        | "█"      | Style {}
  finished     | "*"       | "░"      | Style { color: :yellow }
  overdue      | "!"       | "!"      | alarm
}

// How far along the wafer is that a chamber holds after so many moves.
fn progress(plan: Plan, times: Timetable, chamber: Size, moves_made: Size, now: Int) -> Progress {
  waited = now - report.ready_time(plan, times, chamber, moves_made)
  if waited < 0 { return :processing }
  if plan.chambers[chamber].max_wait is some(limit) and waited > limit {
    :overdue
  } else {
    :finished
  }
}

// What follows a wafer's number, after so many moves.
spec fn mark_after(plan: Plan, times: Timetable, chamber: Size, made: Int) -> [u8] {
  picks = times.picks()
  waited = time_after(plan, picks, made) - ready_at(plan, picks, times.cycle, chamber, made)
  if plan.chambers.get(chamber)?.max_wait is some(limit) and waited > limit { return "!" }
  if waited >= 0 { "*" } else { "" }
}

fn holding_cell(review: Review, moves_made: Size, chamber: Size) -> Cell {
  claim if review.outcome is :timed(times) and moves_made <= review.plan.moves.size {
    if is_full(review.plan.moves, chamber, moves_made) {
      review.route.holdings[moves_made][chamber] is some(wafer)
        and result.text
          == "W" + signed_decimal(wafer) + mark_after(review.plan, times, chamber, moves_made)
    } else {
      result.text == "·"
    }
  }

  // No wafer is marked as overdue below a tick.
  claim if is_safe(review.plan) { not result.text.ends_with("!") }

  held = review.route.holdings.get(moves_made) else return Cell {}
  wafer = held[chamber] else return Cell { text: "·", style: muted }
  :timed(times) = review.outcome else return Cell { text: "W{wafer}" }
  now = if moves_made == 0 { 0 } else { times.rows[moves_made - 1].done }
  state = progress(review.plan, times, chamber, moves_made, now)
  Cell { text: "W{wafer}{state.mark}", style: state.style }
}

const timeline_slots = 28

// Draws what a chamber is doing at evenly spaced moments of one cycle.
fn timeline(review: Review, chamber: Size) -> Text {
  :timed(times) = review.outcome else return ""
  var bar = ""
  for slot in 0..timeline_slots {
    now = times.cycle * (2 * slot + 1) / (2 * timeline_slots)
    row = times.rows.partition_point(timing => timing.done <= now)
    is_picked = review.plan.moves[row].from == :chamber(chamber) and now >= times.rows[row].pick
    is_empty = is_picked or review.route.holdings[row][chamber] is none
    bar += if is_empty { "·" } else { progress(review.plan, times, chamber, row, now).bar }
  }

  bar
}

fn chamber_cell(review: Review, row: Size, column: Size) -> Cell {
  chamber = review.plan.chambers[row]
  match column {
    0 => Cell { text: chamber.name, style: entered }
    1 => Cell { text: "{chamber.step}", style: entered }
    2 => time_cell(chamber.process)
    3 => if chamber.max_wait is some(limit) {
      time_cell(limit)
    } else {
      Cell { text: "none", style: entered }
    }
    4 => waited_cell(review, row)
    else => Cell { text: timeline(review, row) }
  }
}

fn waited_cell(review: Review, chamber: Size) -> Cell {
  claim (result.text == "down") == review.plan.chambers[chamber].is_down

  // A chamber is marked just when one of its wafers overstays.
  claim if review.outcome is :timed(times) {
    result.text.starts_with("!") == any row, move in review.plan.moves {
      move.from == :chamber(chamber) and times.rows[row].overstay > 0
    }
  }

  if review.plan.chambers[chamber].is_down { return Cell { text: "down", style: entered } }
  :timed(times) = review.outcome else return Cell {}
  wait = report.longest_wait(review.plan, times, chamber)
    else return Cell { text: "unused", style: muted }
  wait_cell(wait, review.plan.chambers[chamber].max_wait is some(limit) and wait > limit)
}

fn travel_cell(review: Review, row: Size, column: Size) -> Cell {
  from = review.plan.station_at(row)
  if column == 0 { return Cell { text: review.plan.name_of(from) } }
  to = review.plan.station_at(column - 1)
  if from == to { return Cell { text: "·", style: muted } }
  if review.plan.travel_time(from, to) is some(time) { return time_cell(time) }
  Cell {
    text: "?",
    style: if review.outcome == :blocked(:no_travel(from, to)) { alarm } else { entered },
  }
}
