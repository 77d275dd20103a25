// The repeating sequence as CSV: a row for the start of the cycle, and then one for each move.
import csv
import ./plan { Plan }
import ./report
import ./route { Holdings }
import ./rules
import ./timetable { Timetable }

// The cycle is invalid, or a wafer overstays.
pub data NotSafe {}

const move_titles: List<Text> = [
  "move", "from", "to", "start_ms", "arm_wait_ms", "cause", "pick_ms", "done_ms", "wafer_wait_ms",
]

pub fn sequence(plan: Plan) -> Text {
  times = timetable.of(plan) catch _ { fail NotSafe {} }
  if not times.late_rows().is_empty() { fail NotSafe {} }
  write(plan, times)
}

fn write(plan: Plan, times: Timetable) -> Text {
  // Only a sequence that's safe to run is ever written.
  proved require rules.is_valid_cycle(plan)
  proved require rules.can_run(plan, times.picks(), times.cycle)
  proved require rules.keeps_limits(plan, times.picks(), times.cycle)

  var writer = csv.Writer.for_programs(',', line_ending: :lf)
  chamber_titles =
    plan.chambers.flat_map(chamber => ["{chamber.name} holds", "{chamber.name} ready_ms"])
  writer.write_row(move_titles + ["cycle_ms"] + chamber_titles)
  for moves_made, held in route.follow(plan).holdings {
    writer.write_row(
      move_cells(plan, times, moves_made)
        + ["{times.cycle}"]
        + chamber_cells(plan, times, held, moves_made)
    )
  }

  writer.take_text()
}

fn move_cells(plan: Plan, times: Timetable, number: Size) -> List<Text> {
  if number == 0 {
    return List.filled_by(move_titles.size, at => if at == 0 { "start" } else { "" })
  }

  (move, timing) = (plan.moves[number - 1], times.rows[number - 1])
  [
    "{number}",
    plan.name_of(move.from),
    plan.name_of(move.to),
    "{timing.start}",
    "{timing.arm_wait}",
    report.cause_of_wait(plan, times, number - 1)?.words(plan) else "",
    "{timing.pick}",
    "{timing.done}",
    if timing.wafer_wait is some(wait) { "{wait}" } else { "" },
  ]
}

fn chamber_cells(plan: Plan, times: Timetable, held: Holdings, moves_made: Size) -> List<Text> {
  var cells = List<Text>()
  for chamber, wafer in held {
    if wafer is some(number) {
      cells.append(["W{number}", "{report.ready_time(plan, times, chamber, moves_made)}"])
    } else {
      cells.append(["", ""])
    }
  }

  cells
}
