// What the exported text has to say, for claims. It's judged by the cells that a CSV reader finds.
import csv
import system
import ./plan { Plan, Station }
import ./route { Holdings }
import ./rules { is_full, ready_at }
import ./timetable { Row, Timetable }

// The two columns that a controller needs.
pub spec fn picks_in(text: [u8]) -> [Int] {
  table = csv.table_of(text, ',')
  if table.size < 2 { [] } else { table[2..].map(cells => number_at(cells, 6)) }
}

pub spec fn cycle_in(text: [u8]) -> Int {
  table = csv.table_of(text, ',')
  if table.size < 2 { 0 } else { number_at(table[1], 9) }
}

pub spec fn number_at(cells: [[u8]], column: Int) -> Int {
  if 0 <= column < cells.size and parsed_int(cells[column]) is some(number) { number } else { 0 }
}

pub spec fn is_sequence(text: [u8], plan: Plan, times: Timetable, holdings: [Holdings]) -> Bool {
  table = csv.table_of(text, ',')
  csv.is_table(text, ',', system.no_limit)
    and table.size == plan.moves.size + 2
    and holdings.size == plan.moves.size + 1
    and is_header(table[0], plan)
    and every made, held in holdings { is_row(table[made + 1], plan, times, held, made) }
}

pub spec fn is_header(cells: [[u8]], plan: Plan) -> Bool {
  cells.size == 10 + 2 * plan.chambers.size
    and cells[0] == "move"
    and cells[1] == "from"
    and cells[2] == "to"
    and cells[3] == "start_ms"
    and cells[4] == "arm_wait_ms"
    and cells[5] == "cause"
    and cells[6] == "pick_ms"
    and cells[7] == "done_ms"
    and cells[8] == "wafer_wait_ms"
    and cells[9] == "cycle_ms"
    and every at, chamber in plan.chambers {
      cells[10 + 2 * at] == chamber.name + " holds"
        and cells[11 + 2 * at] == chamber.name + " ready_ms"
    }
}

// The row for the moment when so many moves have been made.
pub spec fn is_row(cells: [[u8]], plan: Plan, times: Timetable, held: [Int?], made: Int) -> Bool {
  cells.size == 10 + 2 * plan.chambers.size
    and are_move_cells(cells[..9], plan, times, made)
    and parsed_int(cells[9]) == times.cycle
    and held.size == plan.chambers.size
    and every chamber in 0..held.size {
      are_chamber_cells(
        cells[10 + 2 * chamber],
        cells[11 + 2 * chamber],
        plan,
        times,
        held[chamber],
        chamber,
        made,
      )
    }
}

// This leaves out the wording of the cause.
pub spec fn are_move_cells(cells: [[u8]], plan: Plan, times: Timetable, made: Int) -> Bool {
  if cells.size != 9 or not 0 <= made <= min(plan.moves.size, times.rows.size) { return false }
  if made == 0 {
    return cells[0] == "start" and every at in 1..9 { cells[at] == "" }
  }

  (move, timing) = (plan.moves[made - 1], times.rows[made - 1])
  parsed_int(cells[0]) == made
    and is_name(cells[1], plan, move.from)
    and is_name(cells[2], plan, move.to)
    and parsed_int(cells[3]) == timing.start
    and parsed_int(cells[4]) == timing.arm_wait
    and parsed_int(cells[6]) == timing.pick
    and parsed_int(cells[7]) == timing.done
    and if timing.wafer_wait is some(wait) { parsed_int(cells[8]) == wait } else { cells[8] == "" }
}

pub spec fn are_chamber_cells(
  holds: [u8],
  ready: [u8],
  plan: Plan,
  times: Timetable,
  wafer: Int?,
  chamber: Size,
  made: Int,
) -> Bool {
  if not is_full(plan.moves, chamber, made) { return holds == "" and ready == "" }
  wafer is some(number)
    and holds == "W" + signed_decimal(number)
    and parsed_int(ready) == ready_at(plan, times.picks(), times.cycle, chamber, made)
}

spec fn is_name(cell: [u8], plan: Plan, station: Station) -> Bool {
  match station {
    :input => cell == "In"
    :chamber(index) => index < plan.chambers.size and cell == plan.chambers[index].name
    :output => cell == "Out"
  }
}
