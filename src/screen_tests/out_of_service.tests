// Taking a chamber out of service, and what that does to the verdict, the export and the orders.
import ../app { App }
import ../export
import ../plan { Plan }
import ../random_plans { random_plan }
import ../samples { even_tool, moves_of, six_chambers, with_down, with_etch2 }
import ./driver { go_to, list_for, list_in, press, refusal_for, screen_after, screen_of }
import ./go

test "Space in any column of Chambers takes one out of service, even with no cycle time" {
  screen = screen_after(go.rinse_name + "l".repeat(each(0..6)) + " ")
  expect screen.contains("No cycle time yet\n✗ Move 2: Rinse is out of service.")
  expect screen.contains("Etch 1 60,000 10,000\nRinse 2 35,000 5,000 down\nDry 3 20,000 none\n")
}

test "Space does nothing with no chambers, or in Travel, Handling or a derived cell of Moves" {
  (start, keys) = each(
    (Plan {}, go.chambers),
    (plan.example(), go.travel),
    (plan.example(), go.handling),
    (plan.example(), go.move_1_etch),
  )
  expect screen_after(keys + " ", start) == screen_after(keys, start)
  expect screen_after(keys + " u", start).contains("nothing to undo")
}

test "Space changes just one chamber, and a second Space or an undo leaves no trace" (seed: u64) {
  start = random_plan(seed)
  var app = App.new(start)
  _ = press(edit app, go.chambers)
  for chamber in start.chambers {
    before = press(edit app, "").text()
    for way_back in [" ", "u"] {
      _ = press(edit app, " ")
      expect app.review.plan == with_down(start, chamber.name) and app.has_changes()
      expect press(edit app, way_back).text() == before and app.review.plan == start
    }

    app.move_cursor(1, 0)
  }
}

test "a chamber that's down can be edited or deleted, and a new one is in service" {
  var dry_down = App.new(plan.example())
  _ = press(edit dry_down, go.dry_name + " ")
  go_to(edit dry_down, :chambers, "Dry", "Process")
  expect screen_of(press(edit dry_down, "7\r")).contains("Dry 3 7 none down")

  var etch_down = App.new(plan.example())
  _ = press(edit etch_down, go.etch_name + " ")
  go_to(edit etch_down, :travel, "In", "Etch")
  expect screen_of(press(edit etch_down, "9\ry"))
    .contains("From / To In Etch Rinse Dry Out\nIn · 9 2,000")

  expect screen_after(go.dry_name + " a\r").contains("Dry 3 20,000 none down\nPM4 4 0 none\n")
  expect not screen_after(go.rinse_name + " d").contains("down")
}

test "with an unused chamber down, the cycle and the export stay, and o does without it" {
  start = with_etch2(each(1_500, none))
  var app = App.new(start)
  go_to(edit app, :chambers, "Etch2", "Name")
  expect screen_of(press(edit app, "")).contains("Etch2 1 60,000 10,000 unused")

  screen = screen_of(press(edit app, " "))
  expect screen.contains("Etch2 1 60,000 10,000 down") and screen.contains("(changed)")
  expect screen.contains("Cycle 69,000 ms") and screen.contains("✓")
  expect export.sequence(app.review.plan) == export.sequence(start)
  expect list_in(press(edit app, "o")) == list_for(plan.example())
}

test "with a chamber down that my moves use, they stay, and aren't timed or exported" {
  var app = App.new(with_etch2(1_500))
  screen = screen_of(press(edit app, go.etch_name + " "))
  expect screen.contains("No cycle time yet\n✗ Move 3: Etch is out of service.")
  expect screen.contains("\n!3 Etch Rinse") and screen.contains("Etch 1 60,000 10,000 down")
  expect app.review.plan.moves == plan.example().moves
  expect export.sequence(app.review.plan) fails export.NotSafe {}
  expect screen_of(press(edit app, "u")).contains("✓")
  expect screen_of(press(edit app, "r")) == screen
}

test "o sends the wafers through the parallel chamber that remains" {
  var app = App.new(with_etch2(1_500))
  expect list_in(press(edit app, go.etch_name + " o")) == [
    "52.17 69,000 11,000 2 In 2 3 1",
    "52.17 69,000 13,000 3 In 3 2 1",
    "48.00 75,000 13,500 2 In 2 1 3",
    "33.33 108,000 11,500 2 In 3 1 2",
    "33.33 108,000 12,000 2 In 1 3 2",
    "Yours: ✗",
  ]

  screen = screen_of(press(edit app, "\r"))
  expect app.review.plan.moves == moves_of("iD BC Co DB")
  expect screen.contains("Cycle 69,000 ms") and screen.contains("✓")
  expect screen.contains("Etch 1 60,000 10,000 down")
}

test "o offers no order that skips a step whose only chamber is down" {
  (name, step) = each(("Etch", 1), ("Rinse", 2), ("Dry", 3))
  expect refusal_for(with_down(plan.example(), name)) == "No chamber does step {step}."
}

fn six_named_chambers() -> Plan {
  var start = six_chambers()
  for index, name in ["A1", "A2", "B1", "B2", "B3", "C"] { start.chambers[index].name = name }
  start
}

test "a chamber that's down has no turn, and stays down when it's renamed or another is deleted" {
  var app = App.new(six_named_chambers())
  go_to(edit app, :chambers, "B2", "Name")
  expect list_in(press(edit app, " o"))[0] == "116.12 62,000 16,000 4 In 3 1 2"
  _ = press(edit app, "\r")
  expect app.review.plan.moves == moves_of("iA Fo BE CF iB Fo AC EF")

  go_to(edit app, :chambers, "B2", "Name")
  _ = press(edit app, "\rSpare\r")
  go_to(edit app, :chambers, "A1", "Name")
  screen = screen_of(press(edit app, "d", (80, 30)))
  expect screen.contains("Spare 2 30,000 2,000 down") and screen.count("down") == 1
  expect list_in(press(edit app, "o"))[0] == "76.59 94,000 16,000 3 In 3 2 1"
}

// Presses Space on a chamber, and returns the screen.
fn toggle(edit app: App, name: Str) -> Text {
  go_to(edit app, :chambers, name, "Name")
  screen_of(press(edit app, " "))
}

test "the verdict names each chamber that's down in turn, and only then another fault" {
  var app = App.new(Plan { ..six_named_chambers(), moves: moves_of("Fo BD") })
  _ = toggle(edit app, "A2")
  expect toggle(edit app, "B2").contains("✗ Move 2: A2 is out of service.")
  expect toggle(edit app, "A2").contains("✗ Move 2: B2 is out of service.")
  go_to(edit app, :moves, "2", "From")
  expect screen_of(press(edit app, "\rIn\r")).contains("✗ Move 2: B2 is out of service.")
  expect toggle(edit app, "B2").contains("✗ Move 2: In to B2 skips step 1.")
}

test "13 chambers get orders once one of them is down" {
  start = even_tool(List.filled(13, (1, 120_000, none)))
  expect refusal_for(start) == "Orders can be found for up to 8 steps and 12 chambers."

  var app = App.new(start)
  expect list_in(press(edit app, go.etch_name + " o"))[0] == "340.15 127,000 48,000 12 In 1"
  _ = press(edit app, "\r")
  moves = app.review.plan.moves
  expect moves.size == 24 and moves[..4] == moves_of("iB Co iC Do")
}
