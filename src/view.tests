// A Session runs the view with no terminal.
import ./export
import ./plan { Plan }
import ./report
import ./route
import ./samples { plan_of, random_plan, with_down }
import ./screen_tests/driver {
  Columns, Rows, foot_of, frame_after, go_to, lines_of, press, render, screen_after, screen_of,
  selected_after, selected_in,
}
import ./screen_tests/go
import ./screen_tests/keys { back_tab, down, end, right }
import ./timetable { Timetable }

test "the moves show their times, their waits and what each chamber then holds" {
  expect screen_after("").contains("""
    # From To Pick at Arm wait Cause Wafer wait Etch Rinse Dry
    start W3 W2 W1*
    1 Dry Out 2,000 0 18,000 W3 W2 ·
    2 Rinse Dry 29,500 22,000 Rinse process 0 W3 · W2
    3 Etch Rinse 60,000 25,000 Etch process 0 · W3 W2*
    4 In Etch 65,500 0 W4 W3 W2*
    """)
}

test "a wafer that's finished has a star, and one that's overdue has a mark" {
  screen = screen_after("", plan_of("Bo AB iA", [(1, 5, 10), (2, 7, none)]))
  expect screen.contains("1 B Out 10 0 23 W2! ·\n!2 A B 30 0 ! 25 · W2\n3 In A 50 0 W3 W2*")
  expect screen.contains("A 1 5 10 ! 25")
}

// The number and the wafer wait of each move that's marked, in a table that can't be exported.
fn marked_moves(start: Plan) -> List<Text> {
  expect export.sequence(start) fails export.NotSafe {}
  var app = App.new(start)
  press(edit app, "", (120, 30)).text().lines().filter_map(line => {
    number = try (try line.words().first()).strip_prefix("!")
    wait = line.cut_text(" ! ").1?.words().first() else panic("its wait is marked too")
    "{number}: {wait}"
  })
}

fn two_wafers_through_a(limit: plan.Millis) -> Plan {
  plan_of("iA BC AB Co iA BC Co AB", [(1, 0, limit), (2, 30_000, none), (3, 1_000, none)], 1_000)
}

test "a wafer that can be saved isn't blamed because another in its chamber is late" {
  start = two_wafers_through_a(3_000)
  expect screen_after("", start).contains("Cycle 68,000 ms")
  expect marked_moves(start) == ["8: 5,000"]
  expect App.new(start).review.problem()
    == "Move 8: the wafer in A waits 2,000 ms too long, and no timing of these moves keeps every limit."
}

test "a late wafer waits no longer than it must, though another in its chamber does" {
  start = plan_of(
    "iA BC AB Co BC iA Co AB",
    [(1, 1_000, 1_000), (2, 5_000, 1_000), (3, 30_000, none)],
    1_000,
  )
  expect screen_after("", start).contains("Cycle 72,000 ms")
  expect marked_moves(start) == ["3: 26,000", "8: 2,000"]
}

test "the verdict gives the first late move's own overstay, and not its chamber's longest" {
  start = two_wafers_through_a(1_000)
  screen = screen_after("", start)
  expect screen.contains("Cycle 68,000 ms") and marked_moves(start) == ["3: 3,000", "8: 5,000"]
  expect screen.contains("✗ Move 3: the wafer in A waits 2,000 ms too long")
  expect screen.contains("2 waits are too long in all.\n")
}

test "of two late wafers that can't both wait less, the earlier move's does" {
  start = plan_of(
    "BC AB Do CD iA BC AB iA Do CD",
    [(1, 1_000, 1_000), (2, 0, 2_000), (3, 10_000, none), (4, 20_000, none)],
    1_000,
  )
  expect screen_after("", start).contains("Cycle 46,000 ms")
  expect marked_moves(start) == ["1: 14,000", "2: 6,000", "6: 22,000", "7: 6,000"]
}

test "an impossible move is marked, and the chambers are shown up to it" {
  screen = screen_after("", plan_of("iA iA Ao", [(1, 5, none)]))
  expect screen.contains("✗ Move 2: A already holds a wafer.")
  expect screen.contains("1 In A W1\n!2 In A\n3 A Out\n")
}

test "the cursor moves by arrows or letters, and stops at the edges" {
  expect selected_after("") == "Dry" and selected_after(down + right) == "Dry"
  expect selected_after("jjjjjjhh") == "In" and selected_after(end + "k") == "Etch"
}

test "Tab goes through the sheets" {
  expect selected_after(go.etch_process) == "60,000" and selected_after(go.in_to_etch) == "1,500"
  expect screen_after(back_tab).contains("Pick Place\n1,000 1,000")
}

test "the start row says what's carried over from the last cycle" {
  expect screen_after(go.start_row, plan_of("Bo AB iA", [(1, 5, none), (2, 7, none)]))
    .contains("From the last cycle: A has 5 ms to go; B has waited 13 ms.")
}

test "undo and redo go back to the cell that changed" {
  expect selected_after(go.etch_process + "7\r\tu") == "60,000"
    and selected_after(go.etch_process + "7\r\tur") == "7"
  expect screen_after("u").contains("nothing to undo")
  expect screen_after(go.etch_process + "7\ru8\rr").contains("nothing to redo")
}

test "a table can be built from nothing" {
  var app = App.new(Plan {})
  _ = press(edit app, go.chambers + "aCVD\r")
  go_to(edit app, :chambers, "CVD", "Process")
  _ = press(edit app, "30s\r")
  go_to(edit app, :travel, "In", "CVD")
  _ = press(edit app, "2s\rf")
  go_to(edit app, :moves, "", "From")  // The start row has no number.
  screen = screen_of(press(edit app, "aa"))
  expect screen.contains("Cycle 36,000 ms for 1 wafer · 100.00 wafers/hour · paced by CVD")
}

test "Space steps through the stations" {
  expect selected_after(" ") == "Out" and selected_after("  ") == "In"
  expect selected_after(go.move_1_to + "  ") == "Etch"
}

test "Space in any column of Chambers takes one out of service, even with no cycle time" {
  screen = screen_after(go.rinse_name + "l".repeat(each(0..6)) + " ")
  expect screen.contains("No cycle time yet\n✗ Move 2: Rinse is out of service.")
  expect screen.contains("Etch 1 60,000 10,000\nRinse 2 35,000 5,000 down\nDry 3 20,000 none\n")
}

test "Space does nothing with no chambers, or in Travel, Handling or a derived cell of Moves" {
  (start, keys) = each(
    (Plan {}, go.chambers),
    (plan.example(), go.travel),
    (plan.example(), go.handling),
    (plan.example(), go.move_1_etch),
  )
  expect screen_after(keys + " ", start) == screen_after(keys, start)
  expect screen_after(keys + " u", start).contains("nothing to undo")
}

test "Space changes just one chamber, and a second Space or an undo leaves no trace" (seed: u64) {
  start = random_plan(seed)
  var app = App.new(start)
  _ = press(edit app, go.chambers)
  for chamber in start.chambers {
    before = press(edit app, "").text()
    for way_back in [" ", "u"] {
      _ = press(edit app, " ")
      expect app.review.plan == with_down(start, chamber.name) and app.has_changes()
      expect press(edit app, way_back).text() == before and app.review.plan == start
    }

    app.move_cursor(1, 0)
  }
}

test "a chamber that's down can be edited or deleted, and a new one is in service" {
  var dry_down = App.new(plan.example())
  _ = press(edit dry_down, go.dry_name + " ")
  go_to(edit dry_down, :chambers, "Dry", "Process")
  expect screen_of(press(edit dry_down, "7\r")).contains("Dry 3 7 none down")

  var etch_down = App.new(plan.example())
  _ = press(edit etch_down, go.etch_name + " ")
  go_to(edit etch_down, :travel, "In", "Etch")
  expect screen_of(press(edit etch_down, "9\ry"))
    .contains("From / To In Etch Rinse Dry Out\nIn · 9 2,000")

  expect screen_after(go.dry_name + " a\r").contains("Dry 3 20,000 none down\nPM4 4 0 none\n")
  expect not screen_after(go.rinse_name + " d").contains("down")
}

test "the help says how to take a chamber out of service" {
  expect screen_after("?").contains("a chamber out of service (down) or put it back")
}

test "the help has the keys for typing and overwriting, and all of it fits at 80 by 24" {
  expect screen_after("?").contains(
    each("begin a time or a step too", "begin typing none", "w overwrite", "that chamber's limit.")
  )
}

test "J and K reorder the moves, and stop at the ends" {
  expect screen_after("J").contains("1 Rinse Dry") and selected_after("J") == "Dry"
  expect screen_after("JJJJJKKKKK") == screen_after("")
}

test "deleting a move or a chamber can be undone" {
  expect screen_after("d").contains("Dry starts empty and ends full")
  expect screen_after(go.etch_name + "d").contains("Deleted Etch and 2 moves.")
  expect screen_after(go.start_row + go.chambers + "ddduuu")
    == screen_after(go.start_row + go.chambers)
}

test "no keys break the screen, and undo always leads back" (
  choices: List<u8>,
  columns: u8,
  rows: u8,
) {
  var app = App.new(plan.example()), session = ui.Session.new((Int(columns), Int(rows)))
  _ = render(edit session, edit app)
  for choice in choices.first_items(60) {
    events = session.active_events()
    session.send_event(events[choice % events.size])
    _ = render(edit session, edit app)
  }

  for _ in choices.first_items(60) { app.undo() }
  expect app.review.plan == plan.example()
}

test "Escape goes back from the question about saving" {
  expect screen_after("dq\x1b") == screen_after("d")
}

test "a chamber's timeline shows processing, waiting, overstaying and standing empty" {
  // The cycle is 84 ms, so each mark is 3 ms. A is loaded at 84 and picked at 42.
  screen = screen_after("", plan_of("Bo AB iA", [(1, 12, 9), (2, 0, none)], travel: 14))
  expect screen.contains("A 1 12 9 ! 30 ████░░░!!!!!!!··············")
}

test "? opens the help, and closes it" {
  expect screen_after("?").contains("shift a move up or down")
  expect screen_after(each("??", "?\x1b")) == screen_after("")
}

test "a short terminal shows the selected row under its headings" {
  to_dry = go.chambers + down + down
  (keys, headings, row) = each(
    ("", "# From To", "1 Dry Out"),
    (end, "# From To", "4 In Etch"),
    (to_dry, "Name Step", "Dry 3 20,000"),
    (to_dry + "\r", "Name Step", "Dry 3 20,000"),
  )
  var app = App.new(plan.example())
  screen = screen_of(press(edit app, keys, (80, each(10, 11, 12))))
  expect screen.contains("Cycle 69,000 ms") and screen.contains("✓")
  expect screen.cut_text(headings).1 is some(below) and below.contains(row)
}

fn check_in_view(app: App, frame: tui.Frame) {
  lines = lines_of(frame)
  expect lines[1].starts_with(app.review.summary().first_bytes(40))
  expect lines[2].starts_with(if app.review.problem() is none { "✓" } else { "✗" })
  if app.mode is :typing(field) {
    expect lines[frame.rows - 1].starts_with(field.label(app.review.plan, frame.columns).cut(' ').0)
  }

  (grid, cursor) = (app.sheet.grid(app.review.plan), app.cursor())
  title = lines.find_where(line => line.contains("[{app.sheet.title}]"))
  expect title is some(at) and lines[at + 1].starts_with(grid.columns[0].title)
  if grid.rows == 0 { return }
  expect selected_in(frame) == app.sheet.cell(app.review, cursor.row, cursor.column).text
}

test "from 80 by 10 up, only a question or the help hides the selection, the cycle or the verdict" (
  seed: u64,
  choices: List<u8>,
  columns: Columns,
  rows: Rows,
  notice_words: u8,
) {
  var app = App.new(random_plan(seed)), session = ui.Session.new((columns, rows))
  for choice in choices.first_items(30) {
    // A notice can name a long path, and so take many rows.
    if choice % 3 == 0 { app.tell("notice ".repeat(notice_words)) }
    frame = render(edit session, edit app)
    if app.mode is :browsing | :typing(_) {
      check_in_view(app, frame)
      if app.notice is some(notice) { expect frame.text().contains(notice.text.first_bytes(6)) }
    }

    events = session.active_events()
    session.send_event(events[choice % events.size])
  }
}

// What a chamber is doing at a moment, going by its latest load and its latest pick.
data Doing { mark: Str, bar: Str }

fn doing(plan: Plan, times: Timetable, chamber: Size, now: Int) -> Doing {
  var since_load: Int? = none, since_pick = times.cycle
  for row, move in plan.moves {
    if move.to == :chamber(chamber) {
      ago = (now - times.rows[row].done).floor_mod(times.cycle)
      since_load = min(ago, since_load else ago)
    } else if move.from == :chamber(chamber) {
      since_pick = min(since_pick, (now - times.rows[row].pick).floor_mod(times.cycle))
    }
  }

  stayed = since_load else return Doing { mark: "", bar: "·" }
  waited = stayed - plan.chambers[chamber].process
  state = if waited < 0 {
    Doing { mark: "", bar: "█" }
  } else if waited <= (plan.chambers[chamber].max_wait else waited) {
    Doing { mark: "*", bar: "░" }
  } else {
    Doing { mark: "!", bar: "!" }
  }

  if since_pick <= stayed { Doing { ..state, bar: "·" } } else { state }
}

fn holding_words(plan: Plan, times: Timetable, held: route.Holdings, now: Int) -> Text {
  cells = List.filled_by(held.size, chamber => match held[chamber] {
    some(wafer) => "W{wafer}{doing(plan, times, chamber, now).mark}"
    none => "·"
  })

  cells.join(" ")
}

fn chamber_words(plan: Plan, times: Timetable, index: Size) -> Text {
  chamber = plan.chambers[index]
  var waits = List<Int>(), bar = ""
  for row, move in plan.moves {
    if move.from == :chamber(index) and times.rows[row].wafer_wait is some(wait) {
      waits.push(wait)
    }
  }

  for slot in 0..28 {
    bar += doing(plan, times, index, times.cycle * (2 * slot + 1) / 56).bar
  }

  waited = match waits.max() {
    some(wait) =>
      "{if wait > (chamber.max_wait else wait) { "! " } else { "" }}{wait.with_commas()}"
    none => "unused"
  }

  limit = chamber.max_wait?.with_commas() else "none"
  "{chamber.name} {chamber.step} {chamber.process} {limit} {waited} {bar}"
}

test "the verdict, each figure and each mark on the screen agree with the timetable" (seed: u64) {
  plan = random_plan(seed)
  (times, holdings) = (timetable.of(plan), route.follow(plan).holdings)
  var app = App.new(plan)
  frame = press(edit app, "", (180, 44))
  (text, lines) = (frame.text(), lines_of(frame))
  is_late = times.rows.any(row => row.overstay > 0)
  expect lines[2].starts_with(if is_late { "✗" } else { "✓" }) and text.contains("!") == is_late
  wafers = plan.moves.count(move => move.from == :input).with_noun("wafer", "wafers")
  (hourly, pace) = (report.wafers_per_hour(plan, times), report.bottleneck(plan, times))
  expect lines[1]
    == "Cycle {times.cycle.with_commas()} ms for {wafers} · {hourly} wafers/hour · paced by {pace}"
  expect lines[6] == "start {holding_words(plan, times, holdings[0], 0)}"
  for row, move in plan.moves {
    timing = times.rows[row]
    alarm_mark = if timing.overstay > 0 { "!" } else { "" }
    cells = [
      "{alarm_mark}{row + 1} {plan.name_of(move.from)} {plan.name_of(move.to)}",
      "{timing.pick.with_commas()} {timing.arm_wait.with_commas()}",
      report.cause_of_wait(plan, times, row)?.words(plan) else "",
      "{alarm_mark}",
      timing.wafer_wait?.with_commas() else "",
      holding_words(plan, times, holdings[row + 1], timing.done),
    ]

    expect lines[7 + row] == cells.filter(cell => cell != "").join(" ")
  }

  for index in 0..plan.chambers.size { expect lines.has(chamber_words(plan, times, index)) }
}

// Whether the keys change the screen, move the cursor, quit or ask for any work.
fn has_effect(start: App, keys: Str) -> Bool {
  var app = copy start, session = ui.Session.new((80, 24))
  before = press(edit app, "")
  session.send_keys(keys, uses_alt: false)
  after = render(edit session, edit app)
  after.text() != before.text()
    or app.cursor() != start.cursor()
    or session.has_quit()
    or app.request is not none
}

// The example with the cursor on each of its cells, and with each dialog that a key opens.
fn places_for_commands() -> List<App> {
  var places = List<App>(), app = App.new(plan.example())
  for shown in Sheet.all {
    grid = shown.grid(app.review.plan)
    for row in 0..grid.rows {
      for column in 0..grid.columns.size {
        app.move_cursor(row - app.cursor().row, column - app.cursor().column)
        places.push(app)
      }
    }

    app.switch_sheet(1)
  }

  for keys in ["?", "dq", go.in_to_rinse + "9s\r"] {
    var asked = App.new(plan.example())
    _ = press(edit asked, keys)
    places.push(asked)
  }

  app.list_orders(listing.find(app.review.plan))
  places.push(app)
  places
}

// That question comes unexpectedly, and so gets keys that were meant for something else.
test "one key agrees to overwrite, the question names it, and it does nothing anywhere else" {
  var asked = App.new(plan.example())
  asked.mode = :confirming_overwrite
  keys = List.filled_by(95, at => "{Char(u8(' ' + at))}") + ["\r", "\t", "\x7f", down, right, end]
  [answer] = keys.filter(key => has_effect(asked, key)) else panic("just one key answers")
  expect places_for_commands().count(place => has_effect(place, answer)) == 0
  expect press(edit asked, "").text().contains("{answer} overwrite it")
  _ = press(edit asked, answer)
  expect asked.request == :overwrite
}
