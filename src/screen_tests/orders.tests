// The list of best orders that o opens, and taking one of them.
import extra/term_ui as ui
import ../app { App }
import ../export
import ../plan { Millis, Move, Plan, Step }
import ../queues
import ../random_plans { random_tool }
import ../samples { even_tool, moves_of, plan_of, six_chambers, with_etch2 }
import ../search
import ./driver { go_to, list_for, list_in, press, refusal_for, selected_in, squeezed }
import ./go
import ./keys { down, escape, up }

test "o lists the example's five best orders, on any sheet" {
  var app = App.new(plan.example())
  expect list_in(press(edit app, "\t".repeat(each(0..4)) + "o")) == [
    "52.17 69,000 12,000 2 In 2 3 1",
    "52.17 69,000 14,000 3 In 3 2 1",
    "48.00 75,000 14,000 2 In 2 1 3",
    "33.33 108,000 12,000 2 In 1 3 2",
    "33.33 108,000 13,000 2 In 3 1 2",
    "Yours: 52.17 wafers/hour · None of these beats yours.",
  ]
}

test "no other letter or digit does anything in the list, and Escape changes nothing" {
  var app = App.new(plan.example())
  before = press(edit app, go.rinse_name).text()
  listed = press(edit app, "o")
  for key in "abcdefghilmnopqrstuvwxyzABCDEFGHIJKLMNOPQRSTUVWXYZ0123456789 \t".chars {
    frame = press(edit app, "{key}")
    expect frame.text() == listed.text() and app.request is none
    expect ui.highlighted_text(frame) == ui.highlighted_text(listed)
  }

  expect press(edit app, escape).text() == before and not app.has_changes()
  expect press(edit app, "u").text().contains("nothing to undo")
}

test "arrows or letters choose a line, and stop at the ends" {
  (keys, round) = each(
    ("", "In 2 3 1"),
    (up + "kj", "In 3 2 1"),
    (down.repeat(6), "In 3 1 2"),
    ("jjjjjjk" + up, "In 2 1 3"),
  )
  var app = App.new(plan.example())
  expect ui.highlighted_text(press(edit app, "o" + keys, (80, 10))).contains(round)
}

fn with_quick_rinse() -> Plan {
  var start = plan.example()
  start.chambers[1].process = 1_000
  start
}

test "a table with late wafers is offered just the safe orders" {
  expect list_for(with_quick_rinse())
    == ["48.64 74,000 13,000 2 In 3 1 2", "36.73 98,000 9,000 1 In 1 2 3", "Yours: ✗"]
}

test "a new parallel chamber is used once it has its travel times" {
  expect refusal_for(with_etch2(none))
    == "No order was found. Orders that need a blank travel time were left out."
  expect list_for(with_etch2(1_500)) == [
    "82.28 87,500 27,000 4 In 3 2 1",
    "81.81 88,000 27,500 3 In 2 1 3",
    "66.66 108,000 27,000 3 In 1 3 2",
    "52.17 138,000 23,000 2 In 2 3 1",
    "52.17 138,000 27,000 3 In 3 2 1",
    "Yours: 52.17 wafers/hour",
  ]
}

test "orders that need a blank travel time are left out, and the list says so" {
  var start = plan.example()
  _ = start.travel.swap_remove((:input, :chamber(1)))
  _ = start.travel.swap_remove((:chamber(1), :input))
  shown = list_for(start)
  expect shown[..4].map(line => line.words().list()[1])
    == ["75,000", "108,000", "108,000", "132,000"]
  expect shown[4..] == ["Yours: ✗", "Orders that need a blank travel time were left out."]
}

test "steps of two and three chambers get orders, with no moves to begin from" {
  shown = list_for(six_chambers())
  expect shown[0] == "116.12 186,000 48,000 4 In 3 1 2"
  expect shown[1..5].map(line => line.words().list()[1])
    == ["222,000", "246,000", "282,000", "309,000"]
}

test "an order made by hand, with rounds that differ, can beat them all" {
  start =
    plan_of("iA BC AB Co BC iA Co AB", [(1, 8_000, 0), (2, 3_000, 1_000), (3, 8_000, 0)], 1_000)
  expect list_for(start) == [
    "240.00 15,000 7,000 2 In 3 1 2",
    "150.00 24,000 5,000 1 In 1 2 3",
    "Yours: 276.92 wafers/hour · None of these beats yours.",
  ]
}

test "an order that's faster by less than the rounding still beats mine" {
  expect list_for(plan_of("iA AB Bo", [(1, 999_990, none), (2, 0, none)], 1))
    == ["3.60 999,993 6 2 In 2 1", "3.60 999,994 4 1 In 1 2", "Yours: 3.60 wafers/hour"]
}

test "with no chambers, In to Out holds no wafers" {
  expect list_for(plan_of("", [], 500)) == ["3,600.00 1,000 1,000 0 In", "Yours: ✗"]
  expect refusal_for(plan_of("", [], 0)) == "No order was found."
}

fn in_a_row(steps: Size) -> Plan {
  even_tool(List.filled_by(steps, at => (Step(at + 1), Millis(10_000 * (at + 1)), 10_000)))
}

test "of the many orders of eight steps that tie, the first on the Travel sheet are listed" {
  set_time_limit(120s)
  expect list_for(in_a_row(8)) == [
    "41.37 87,000 17,000 5 In 1 4 2 8 7 6 3 5",
    "41.37 87,000 17,000 5 In 1 5 2 4 8 7 3 6",
    "41.37 87,000 17,000 5 In 1 5 4 2 8 7 3 6",
    "41.37 87,000 17,000 5 In 3 5 1 2 4 8 7 6",
    "41.37 87,000 17,000 5 In 5 1 2 4 8 7 3 6",
    "Yours: ✗",
  ]
}

test "a ninth step is too many, but a missing step is named first" {
  var start = in_a_row(9)
  expect refusal_for(start) == "Orders can be found for up to 8 steps and 12 chambers."
  start.chambers[8].step = 11
  expect refusal_for(start) == "No chamber does step 9."
}

test "from 80 by 10 up, the fullest list shows whole, and only its chosen line is selected" {
  var start = plan_of(
    "iA Do CD BC AB",
    List.filled_by(4, at => (Step(at + 1), 999_999_999, none)),
    99_999_999,
  )
  _ = start.travel.swap_remove((:output, :input))
  var app = App.new(start)
  at = each(0..5)
  frame = press(edit app, "o" + down.repeat(at), (each(80, 131), each(10, 11, 12, 40)))
  shown = list_in(frame)
  expect squeezed(ui.highlighted_text(frame)) == shown[at] and not shown[at].contains("…")
  expect shown[5..] == [
    "Yours: 0.00 wafers/hour · None of these beats yours.",
    "Orders that need a blank travel time were left out.",
  ]
}

fn moves_after(keys: Str, start: Plan) -> List<Move> {
  var app = App.new(start)
  _ = press(edit app, keys)
  app.review.plan.moves
}

test "Enter takes an order in one step of undo, or in none if I have it already" {
  var app = App.new(plan.example())
  taken = press(edit app, go.rinse_process + "1s\ro\r").text()
  expect app.review.plan.moves == moves_of("iA Co AB BC")
  expect taken.contains("Cycle 74,000 ms") and taken.contains("✓")
  expect export.sequence(app.review.plan) succeeds

  undone = press(edit app, "o\ru").text()
  expect app.review.plan == with_quick_rinse() and undone.contains("✗") and app.sheet == :moves
  expect press(edit app, "r").text() == taken
}

test "taking an order goes to move 1, even if the moves stay as they are" {
  var app = App.new(plan.example())
  _ = press(edit app, each("", "o\r"))
  go_to(edit app, :moves, "3", "To")
  frame = press(edit app, go.travel + "o\r")
  expect app.sheet == :moves and app.cursor().row == 1 and selected_in(frame) == "In"
}

test "two orders with one round differ in which parallel chamber is emptied" {
  expect moves_after("o\r", with_etch2(1_500)) == moves_of("iA Co BC DB iD Co BC AB")
  expect moves_after("ojjjj\r", with_etch2(1_500)) == moves_of("iA Co BC AB iD Co BC DB")
}

test "steps of two and three chambers make six wafers in a cycle" {
  var app = App.new(six_chambers())
  expect press(edit app, "o\r").text().contains("Cycle 186,000 ms for 6 wafers")
  moves = app.review.plan.moves
  expect moves.size == 24 and moves[..8] == moves_of("iA Fo BE DF iB Fo AC EF")
}

test "every line gets a ✓ with the figures that it showed, and only the moves change" (seed: u64) {
  set_time_limit(120s)
  start = random_tool(seed)
  played = queues.all_orders(start)
  for at in 0..search.best_orders(start).offers.size {
    var app = App.new(start)
    shown = squeezed(ui.highlighted_text(press(edit app, "o" + "j".repeat(at))))
    expect app.review.plan == start

    [output, cycle, _, held, ..] = shown.words().list() else panic("a line has five columns")
    screen = press(edit app, "\r").text()
    expect screen.contains("✓") and screen.contains("Cycle {cycle} ms")
    expect screen.contains("· {output} wafers/hour")
    expect Plan { ..app.review.plan, moves: [] } == start
    expect played.any(one => one.moves == app.review.plan.moves and "{one.held}" == held)
    expect press(edit app, "o").text().contains("None of these beats yours.")
      == list_for(start)[0].starts_with("{output} {cycle} ")
  }
}
