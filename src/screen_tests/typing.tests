// Typing into a cell: which keys begin it, and what's accepted or refused.
import unicode
import ../app { App }
import ../export
import ../plan
import ../random_plans { random_plan }
import ./driver { foot_of, press, screen_after, selected_after, selected_in }
import ./go

test "typing a digit starts an edit, and the table is worked out again" {
  expect screen_after(go.etch_process + "7").contains("Etch process time: 7")
  expect screen_after(go.etch_process + "71s\r")
    .contains("Cycle 80,000 ms for 1 wafer · 45.00 wafers/hour")
}

test "Escape, or Enter on nothing, keeps the value" {
  expect selected_after(go.etch_max_wait + each("5\x1b", "\r\r")) == "10,000"
}

test "text that's refused stays, and the complaint goes at the next key" {
  refused = screen_after(go.etch_process + "1.5\r")
  expect refused.contains("Type whole milliseconds") and refused.contains("process time: 1.5")
  expect not screen_after(go.etch_process + "1.5\rs").contains("Type whole")
  expect selected_after(go.etch_process + "1.5\rs\r") == "1,500"
}

test "a comma in seconds is refused, and one in milliseconds isn't" {
  refused = screen_after(go.rinse_max_wait + each("1,250s\r", "1,250.5 s\r"))
  expect refused.contains("Type whole milliseconds, as in 1500, or seconds, as in 1.5s.")
  expect refused.contains("Rinse 2 35,000 5,000")
  expect selected_after(go.rinse_max_wait + each("1,250\r", "1,250 ms\r", "1.25s\r")) == "1,250"
  expect selected_after(go.rinse_max_wait + "1250s\r") == "1,250,000"
}

test "letters go to the cell that's being typed, and aren't commands" {
  expect screen_after(go.etch_name + "\rquench\r").contains("4 In quench")
}

test "each sheet's cells can be typed into, but not what's derived" {
  expect screen_after(go.move_1_from + "\rr\r").contains("Move 1: Rinse to Out skips step 3.")
  expect screen_after(go.move_1_to + "\rin\r").contains("Move 1: nothing can be placed at In.")
  expect screen_after(go.etch_step + "2\r").contains("Etch 2 60,000")
  expect screen_after(go.etch_max_wait + "\rnone\r").contains("Etch 1 60,000 none")
  expect screen_after(go.in_to_etch + "9\rn").contains("In · 9 2,000")
  expect screen_after(go.pick_time + "8\rl9\r").contains("Pick Place\n8 9")

  derived =
    each(go.move_1_pick_at + "5", go.start_row + "\r", go.etch_waited + "5", go.in_to_in + "5")
  expect screen_after(derived).contains("can't be typed into")
}

const not_a_time = "Type whole milliseconds, as in 1500, or seconds, as in 1.5s."

// These keys set Rinse's process to 8s, and go to its Max wait.
const quick_rinse: Text = go.rinse_process + "8s\rl"

test "a point that's typed straight onto a cell is part of the text" {
  var app = App.new(plan.example())
  expect foot_of(press(edit app, quick_rinse + ".5s")) == "Rinse max wait (or none): .5s"
  refused = press(edit app, "\r")
  expect refused.text().contains(not_a_time) and foot_of(refused) == "Rinse max wait (or none): .5s"

  screen = press(edit app, "\x1b0.5s\r").text()
  expect app.review.plan.chambers[1].max_wait == 500
  expect screen.contains("✗ Move 2: the wafer in Rinse waits 4,500 ms too long")
  expect export.sequence(app.review.plan) fails export.NotSafe {}
}

test "a sign or a point that's typed first is refused, on each kind of cell" {
  (cell, typed, refusal) = each(
    (go.etch_max_wait, "-7s", not_a_time),
    (go.etch_process, ",7s", not_a_time),
    (go.in_to_etch, "~2000", not_a_time),
    (go.pick_time, ".8s", not_a_time),
    (go.etch_step, "-2", "A step is a whole number from 1 to 999,999,999."),
  )
  expect screen_after(cell + typed + "\r").contains(refusal)
  expect screen_after(cell + typed + "\r\x1b") == screen_after(cell)
  expect screen_after(cell + "?").contains("Help (Esc closes it)")
}

test "a fraction of a second can be typed with its 0, after it was refused without" {
  screen = screen_after(go.pick_time + ".8s\r\x1b0.8s\r")
  expect screen.contains("Pick Place\n800 1,000") and screen.contains("Cycle 68,600 ms")
}

// The keys that go to one of the example's cells, for each kind that holds a time or a step.
const number_cells: List<Text> = [
  go.etch_step,
  go.rinse_process,
  go.dry_max_wait,
  go.etch_to_dry,
  go.pick_time,
  go.place_time,
]

// Half of all numbers give ASCII, and the rest any other character that can be printed.
fn printable(number: u16) -> Char? {
  key = try Char.of(if number % 2 == 0 { u32(' ' + number / 2 % 95) } else { u32(number / 2) })
  if key.is_unsafe_to_print() { none } else { key }
}

fn check_as_after_enter(cell: Str, typed: Str) {
  var straight = App.new(plan.example()), entered = App.new(plan.example())
  expect press(edit straight, cell + typed).text() == press(edit entered, "{cell}\r{typed}").text()
  expect straight.typed == typed
  expect press(edit straight, "\r").text() == press(edit entered, "\r").text()
  expect straight.review.plan == entered.review.plan
}

test "nothing that's typed for a time or a step is dropped, with or without Enter first" (
  cell: u8,
  first: u16,
  rest: List<u16>,
) {
  key = printable(first) else return
  if unicode.is_letter(key) or key is ' ' | '?' { return }
  typed = "{key}" + rest.first_items(8).filter_map(number => "{try printable(number)}").join("")
  check_as_after_enter(number_cells[cell % number_cells.size], typed)
}

test "every ASCII sign, and those of other keyboards, begins a time or a step" {
  signs = `!"#$%&'()*+,-./:;<=>@[\]^_{|}~0−–±·．，。５٫½€😀` + "`\u{a0}"
  cell = each(number_cells)
  for sign in signs.chars { check_as_after_enter(cell, "{sign}5") }
}

test "none can be typed straight onto a Max wait, and the moves stay" {
  var app = App.new(plan.example())
  _ = press(edit app, quick_rinse + "0.5s\r")
  limited = app.review.plan
  frame = press(edit app, each("none\r", "None\r"))
  expect app.request is none and app.review.plan.moves == plan.example().moves
  expect selected_in(frame) == "none" and app.sheet == :chambers
  expect frame.text().contains("Cycle 69,000 ms") and frame.text().contains("✓")
  expect press(edit app, "u").text().contains("✗") and app.review.plan == limited
}

test "o on a Max wait still asks for the orders, and n and y do nothing on other times" {
  var app = App.new(plan.example())
  _ = press(edit app, go.rinse_max_wait + "o")
  expect app.mode is :choosing_order(_, _) and app.typed == ""

  cell = each(go.etch_step, go.etch_process, go.in_to_etch, go.pick_time)
  expect screen_after(cell + each("n", "N", "y")) == screen_after(cell)
}

test "a time or a step can be typed straight in as it's shown, and runs no command" (seed: u64) {
  start = random_plan(seed)
  var app = App.new(start)
  (to_sheet, title) = each(
    (go.chambers, "Step"),
    (go.chambers, "Process"),
    (go.chambers, "Max wait"),
    (go.handling, "Pick"),
    (go.handling, "Place"),
  )
  _ = press(edit app, to_sheet)
  column =
    app.sheet.grid(start).columns.find_where(one => one.title == title) else panic("no such column")
  app.move_cursor(0, column)
  for row in 0..app.sheet.grid(start).rows {
    value = app.sheet.cell(App.new(start).review, row, column).text
    frame = press(edit app, value + "\r")
    expect app.request is none and app.mode == :browsing and app.review.plan.moves == start.moves
    expect selected_in(frame) == value
  }
}

test "a letter begins typing just if it's the n of none, on a Max wait" {
  cell = each(number_cells + [go.move_1_from, go.etch_name])
  for key in "bceginptvwyzBCEINOSWYZéñΝ日".chars {
    var app = App.new(plan.example())
    _ = press(edit app, "{cell}{key}")
    expect (app.mode is :typing(_)) == (key is 'n' | 'N' and app.field() is some(:max_wait(_)))
  }
}
