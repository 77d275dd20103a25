// The repeating sequence as CSV: a row for the start of the cycle, and then one for each move.
import csv
import ./export_rules {
  are_chamber_cells, are_move_cells, cycle_in, is_header, is_row, is_sequence, picks_in,
}
import ./plan { Plan }
import ./report
import ./route { Holdings }
import ./rules { can_run, is_full, keeps_limits }
import ./timetable { Timetable }
import ./timing_rules { is_safe }

part proofs/export

// The cycle is invalid, or a wafer overstays.
pub data NotSafe {}

const move_titles: List<Text> = [
  "move", "from", "to", "start_ms", "arm_wait_ms", "cause", "pick_ms", "done_ms", "wafer_wait_ms",
]

// Every export begins with this, whatever its chambers.
pub const opening: Text = move_titles.join(",")

pub fn sequence(plan: Plan) -> Text {
  claim succeeds == is_safe(plan)

  // A controller that keeps to the times in the text harms no wafer.
  claim if succeeds {
    rules.is_valid_cycle(plan)
      and can_run(plan, picks_in(result), cycle_in(result))
      and keeps_limits(plan, picks_in(result), cycle_in(result))
  }

  // No wafer goes into or out of a chamber that's out of service.
  claim if succeeds {
    every move in plan.moves { rules.avoids_down_chambers(plan, move) }
  }

  claim if succeeds {
    is_sequence(result, plan, timetable.of(plan), route.follow(plan).holdings)
  }

  times = timetable.of(plan) catch _ { fail NotSafe {} }
  if not times.late_rows().is_empty() { fail NotSafe {} }
  text = write(plan, times)
  proof times_read_back(text, plan, times, route.follow(plan).holdings)
  text
}

fn write(plan: Plan, times: Timetable) -> Text {
  // Only a sequence that's safe to run is ever written.
  proved require times.is_for(plan) and keeps_limits(plan, times.picks(), times.cycle)
  claim is_sequence(result, plan, times, route.follow(plan).holdings)

  var writer = csv.Writer.for_programs(',', line_ending: :lf)
  titles = header(plan)
  write_row(edit writer, titles, proof_only([]))
  spec var table: List<List<Text>> = [titles]
  holdings = route.follow(plan).holdings
  for moves_made, held in holdings {
    // `table` is the rows that the writer has been given.
    invariant has_written(writer, table) and table.size == moves_made + 1
    invariant is_header(table[0], plan)
    invariant every made in 0..moves_made {
      is_row(table[made + 1], plan, times, holdings[made], made)
    }

    cells = row(plan, times, held, moves_made)
    write_row(edit writer, cells, proof_only(table))
    spec table = table + [cells]
  }

  text = writer.take_text()
  proof table_reads_back(text, table, plan, times, holdings)
  text
}

fn write_row(edit writer: csv.Writer, cells: List<Text>, table: ProofOnly<List<List<Text>>>) {
  proved require has_written(writer, table) and cells.size > 0
  claim has_written(writer, table + [cells])

  spec before = writer.pending_text()
  writer.write_row(cells)
  proof csv.written_table_grows(writer.pending_text(), before, table + [cells], table.size, writer)
}

fn header(plan: Plan) -> List<Text> {
  claim is_header(result, plan)

  var titles = move_titles + ["cycle_ms"]
  for chamber in plan.chambers {
    titles.append(["{chamber.name} holds", "{chamber.name} ready_ms"])
  }

  titles
}

fn row(plan: Plan, times: Timetable, held: Holdings, moves_made: Size) -> List<Text> {
  proved require times.is_for(plan) and held.size == plan.chambers.size
  proved require every chamber, wafer in held {
    (wafer is not none) == is_full(plan.moves, chamber, moves_made)
  }

  claim is_row(result, plan, times, held, moves_made)

  move_cells(plan, times, moves_made)
    + ["{times.cycle}"]
    + chamber_cells(plan, times, held, moves_made)
}

fn move_cells(plan: Plan, times: Timetable, number: Size) -> List<Text> {
  claim are_move_cells(result, plan, times, number)

  if number == 0 {
    return List.filled_by(move_titles.size, at => if at == 0 { "start" } else { "" })
  }

  (move, timing) = (plan.moves[number - 1], times.rows[number - 1])
  [
    "{number}",
    plan.name_of(move.from),
    plan.name_of(move.to),
    "{timing.start}",
    "{timing.arm_wait}",
    report.cause_of_wait(plan, times, number - 1)?.words(plan) else "",
    "{timing.pick}",
    "{timing.done}",
    if timing.wafer_wait is some(wait) { "{wait}" } else { "" },
  ]
}

fn chamber_cells(plan: Plan, times: Timetable, held: Holdings, moves_made: Size) -> List<Text> {
  proved require times.is_for(plan) and held.size == plan.chambers.size
  proved require every chamber, wafer in held {
    (wafer is not none) == is_full(plan.moves, chamber, moves_made)
  }

  claim result.size == 2 * held.size
  claim every chamber, wafer in held {
    are_chamber_cells(
      result[2 * chamber],
      result[2 * chamber + 1],
      plan,
      times,
      wafer,
      chamber,
      moves_made,
    )
  }

  var cells = List<Text>()
  for chamber, wafer in held {
    if wafer is some(number) {
      cells.append(["W{number}", "{report.ready_time(plan, times, chamber, moves_made)}"])
    } else {
      cells.append(["", ""])
    }
  }

  cells
}
