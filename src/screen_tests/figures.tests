// The sheets and the verdict show what the timetable says.
import ../app { App }
import ../export
import ../plan { Plan }
import ../random_plans { random_plan }
import ../report
import ../route
import ../samples { plan_of }
import ../timetable { Timetable }
import ./driver { lines_of, press, screen_after }
import ./go

test "the moves show their times, their waits and what each chamber then holds" {
  expect screen_after("").contains("""
    # From To Pick at Arm wait Cause Wafer wait Etch Rinse Dry
    start W3 W2 W1*
    1 Dry Out 2,000 0 18,000 W3 W2 ·
    2 Rinse Dry 29,500 22,000 Rinse process 0 W3 · W2
    3 Etch Rinse 60,000 25,000 Etch process 0 · W3 W2*
    4 In Etch 65,500 0 W4 W3 W2*
    """)
}

test "a wafer that's finished has a star, and one that's overdue has a mark" {
  screen = screen_after("", plan_of("Bo AB iA", [(1, 5, 10), (2, 7, none)]))
  expect screen.contains("1 B Out 10 0 23 W2! ·\n!2 A B 30 0 ! 25 · W2\n3 In A 50 0 W3 W2*")
  expect screen.contains("A 1 5 10 ! 25")
}

test "the start row says what's carried over from the last cycle" {
  expect screen_after(go.start_row, plan_of("Bo AB iA", [(1, 5, none), (2, 7, none)]))
    .contains("From the last cycle: A has 5 ms to go; B has waited 13 ms.")
}

test "a chamber's timeline shows processing, waiting, overstaying and standing empty" {
  // The cycle is 84 ms, so each mark is 3 ms. A is loaded at 84 and picked at 42.
  screen = screen_after("", plan_of("Bo AB iA", [(1, 12, 9), (2, 0, none)], travel: 14))
  expect screen.contains("A 1 12 9 ! 30 ████░░░!!!!!!!··············")
}

test "an impossible move is marked, and the chambers are shown up to it" {
  screen = screen_after("", plan_of("iA iA Ao", [(1, 5, none)]))
  expect screen.contains("✗ Move 2: A already holds a wafer.")
  expect screen.contains("1 In A W1\n!2 In A\n3 A Out\n")
}

// The number and the wafer wait of each move that's marked, in a table that can't be exported.
fn marked_moves(start: Plan) -> List<Text> {
  expect export.sequence(start) fails export.NotSafe {}
  var app = App.new(start)
  press(edit app, "", (120, 30)).text().lines().filter_map(line => {
    number = try (try line.words().first()).strip_prefix("!")
    wait = line.cut_text(" ! ").1?.words().first() else panic("its wait is marked too")
    "{number}: {wait}"
  })
}

fn two_wafers_through_a(limit: plan.Millis) -> Plan {
  plan_of("iA BC AB Co iA BC Co AB", [(1, 0, limit), (2, 30_000, none), (3, 1_000, none)], 1_000)
}

test "a wafer that can be saved isn't blamed because another in its chamber is late" {
  start = two_wafers_through_a(3_000)
  expect screen_after("", start).contains("Cycle 68,000 ms")
  expect marked_moves(start) == ["8: 5,000"]
  expect App.new(start).review.problem()
    == "Move 8: the wafer in A waits 2,000 ms too long, and no timing of these moves keeps every limit."
}

test "a late wafer waits no longer than it must, though another in its chamber does" {
  start = plan_of(
    "iA BC AB Co BC iA Co AB",
    [(1, 1_000, 1_000), (2, 5_000, 1_000), (3, 30_000, none)],
    1_000,
  )
  expect screen_after("", start).contains("Cycle 72,000 ms")
  expect marked_moves(start) == ["3: 26,000", "8: 2,000"]
}

test "the verdict gives the first late move's own overstay, and not its chamber's longest" {
  start = two_wafers_through_a(1_000)
  screen = screen_after("", start)
  expect screen.contains("Cycle 68,000 ms") and marked_moves(start) == ["3: 3,000", "8: 5,000"]
  expect screen.contains("✗ Move 3: the wafer in A waits 2,000 ms too long")
  expect screen.contains("2 waits are too long in all.\n")
}

test "of two late wafers that can't both wait less, the earlier move's does" {
  start = plan_of(
    "BC AB Do CD iA BC AB iA Do CD",
    [(1, 1_000, 1_000), (2, 0, 2_000), (3, 10_000, none), (4, 20_000, none)],
    1_000,
  )
  expect screen_after("", start).contains("Cycle 46,000 ms")
  expect marked_moves(start) == ["1: 14,000", "2: 6,000", "6: 22,000", "7: 6,000"]
}

// What a chamber is doing at a moment, going by its latest load and its latest pick.
data Doing { mark: Str, bar: Str }

fn doing(plan: Plan, times: Timetable, chamber: Size, now: Int) -> Doing {
  var since_load: Int? = none, since_pick = times.cycle
  for row, move in plan.moves {
    if move.to == :chamber(chamber) {
      ago = (now - times.rows[row].done).floor_mod(times.cycle)
      since_load = min(ago, since_load else ago)
    } else if move.from == :chamber(chamber) {
      since_pick = min(since_pick, (now - times.rows[row].pick).floor_mod(times.cycle))
    }
  }

  stayed = since_load else return Doing { mark: "", bar: "·" }
  waited = stayed - plan.chambers[chamber].process
  state = if waited < 0 {
    Doing { mark: "", bar: "█" }
  } else if waited <= (plan.chambers[chamber].max_wait else waited) {
    Doing { mark: "*", bar: "░" }
  } else {
    Doing { mark: "!", bar: "!" }
  }

  if since_pick <= stayed { Doing { ..state, bar: "·" } } else { state }
}

fn holding_words(plan: Plan, times: Timetable, held: route.Holdings, now: Int) -> Text {
  cells = List.filled_by(held.size, chamber => match held[chamber] {
    some(wafer) => "W{wafer}{doing(plan, times, chamber, now).mark}"
    none => "·"
  })

  cells.join(" ")
}

fn chamber_words(plan: Plan, times: Timetable, index: Size) -> Text {
  chamber = plan.chambers[index]
  var waits = List<Int>(), bar = ""
  for row, move in plan.moves {
    if move.from == :chamber(index) and times.rows[row].wafer_wait is some(wait) {
      waits.push(wait)
    }
  }

  for slot in 0..28 {
    bar += doing(plan, times, index, times.cycle * (2 * slot + 1) / 56).bar
  }

  waited = match waits.max() {
    some(wait) =>
      "{if wait > (chamber.max_wait else wait) { "! " } else { "" }}{wait.with_commas()}"
    none => "unused"
  }

  limit = chamber.max_wait?.with_commas() else "none"
  "{chamber.name} {chamber.step} {chamber.process} {limit} {waited} {bar}"
}

test "the verdict, each figure and each mark on the screen agree with the timetable" (seed: u64) {
  plan = random_plan(seed)
  (times, holdings) = (timetable.of(plan), route.follow(plan).holdings)
  var app = App.new(plan)
  frame = press(edit app, "", (180, 44))
  (text, lines) = (frame.text(), lines_of(frame))
  is_late = times.rows.any(row => row.overstay > 0)
  expect lines[2].starts_with(if is_late { "✗" } else { "✓" }) and text.contains("!") == is_late
  wafers = plan.moves.count(move => move.from == :input).with_noun("wafer", "wafers")
  (hourly, pace) = (report.wafers_per_hour(plan.moves, times.cycle), report.bottleneck(plan, times))
  expect lines[1]
    == "Cycle {times.cycle.with_commas()} ms for {wafers} · {hourly} wafers/hour · paced by {pace}"
  expect lines[6] == "start {holding_words(plan, times, holdings[0], 0)}"
  for row, move in plan.moves {
    timing = times.rows[row]
    alarm_mark = if timing.overstay > 0 { "!" } else { "" }
    cells = [
      "{alarm_mark}{row + 1} {plan.name_of(move.from)} {plan.name_of(move.to)}",
      "{timing.pick.with_commas()} {timing.arm_wait.with_commas()}",
      report.cause_of_wait(plan, times, row)?.words(plan) else "",
      "{alarm_mark}",
      timing.wafer_wait?.with_commas() else "",
      holding_words(plan, times, holdings[row + 1], timing.done),
    ]

    expect lines[7 + row] == cells.filter(cell => cell != "").join(" ")
  }

  for index in 0..plan.chambers.size { expect lines.has(chamber_words(plan, times, index)) }
}
