// A Session runs the view with no terminal.
import ./plan { Plan }
import ./screen_tests/driver {
  Columns, Rows, foot_of, frame_after, go_to, lines_of, press, render, screen_after, screen_of,
  selected_after, selected_in,
}
import ./screen_tests/go
import ./screen_tests/keys { back_tab, down, end, right }

test "undo and redo go back to the cell that changed" {
  expect selected_after(go.etch_process + "7\r\tu") == "60,000"
    and selected_after(go.etch_process + "7\r\tur") == "7"
  expect screen_after("u").contains("nothing to undo")
  expect screen_after(go.etch_process + "7\ru8\rr").contains("nothing to redo")
}

test "a table can be built from nothing" {
  var app = App.new(Plan {})
  _ = press(edit app, go.chambers + "aCVD\r")
  go_to(edit app, :chambers, "CVD", "Process")
  _ = press(edit app, "30s\r")
  go_to(edit app, :travel, "In", "CVD")
  _ = press(edit app, "2s\rf")
  go_to(edit app, :moves, "", "From")  // The start row has no number.
  screen = screen_of(press(edit app, "aa"))
  expect screen.contains("Cycle 36,000 ms for 1 wafer · 100.00 wafers/hour · paced by CVD")
}

test "Space steps through the stations" {
  expect selected_after(" ") == "Out" and selected_after("  ") == "In"
  expect selected_after(go.move_1_to + "  ") == "Etch"
}

test "the help says how to take a chamber out of service" {
  expect screen_after("?").contains("a chamber out of service (down) or put it back")
}

test "the help has the keys for typing and overwriting, and all of it fits at 80 by 24" {
  expect screen_after("?").contains(
    each("begin a time or a step too", "begin typing none", "w overwrite", "that chamber's limit.")
  )
}

test "J and K reorder the moves, and stop at the ends" {
  expect screen_after("J").contains("1 Rinse Dry") and selected_after("J") == "Dry"
  expect screen_after("JJJJJKKKKK") == screen_after("")
}

test "deleting a move or a chamber can be undone" {
  expect screen_after("d").contains("Dry starts empty and ends full")
  expect screen_after(go.etch_name + "d").contains("Deleted Etch and 2 moves.")
  expect screen_after(go.start_row + go.chambers + "ddduuu")
    == screen_after(go.start_row + go.chambers)
}

test "no keys break the screen, and undo always leads back" (
  choices: List<u8>,
  columns: u8,
  rows: u8,
) {
  var app = App.new(plan.example()), session = ui.Session.new((Int(columns), Int(rows)))
  _ = render(edit session, edit app)
  for choice in choices.first_items(60) {
    events = session.active_events()
    session.send_event(events[choice % events.size])
    _ = render(edit session, edit app)
  }

  for _ in choices.first_items(60) { app.undo() }
  expect app.review.plan == plan.example()
}

test "Escape goes back from the question about saving" {
  expect screen_after("dq\x1b") == screen_after("d")
}

test "? opens the help, and closes it" {
  expect screen_after("?").contains("shift a move up or down")
  expect screen_after(each("??", "?\x1b")) == screen_after("")
}

// Whether the keys change the screen, move the cursor, quit or ask for any work.
fn has_effect(start: App, keys: Str) -> Bool {
  var app = copy start, session = ui.Session.new((80, 24))
  before = press(edit app, "")
  session.send_keys(keys, uses_alt: false)
  after = render(edit session, edit app)
  after.text() != before.text()
    or app.cursor() != start.cursor()
    or session.has_quit()
    or app.request is not none
}

// The example with the cursor on each of its cells, and with each dialog that a key opens.
fn places_for_commands() -> List<App> {
  var places = List<App>(), app = App.new(plan.example())
  for shown in Sheet.all {
    grid = shown.grid(app.review.plan)
    for row in 0..grid.rows {
      for column in 0..grid.columns.size {
        app.move_cursor(row - app.cursor().row, column - app.cursor().column)
        places.push(app)
      }
    }

    app.switch_sheet(1)
  }

  for keys in ["?", "dq", go.in_to_rinse + "9s\r"] {
    var asked = App.new(plan.example())
    _ = press(edit asked, keys)
    places.push(asked)
  }

  app.list_orders(listing.find(app.review.plan))
  places.push(app)
  places
}

// That question comes unexpectedly, and so gets keys that were meant for something else.
test "one key agrees to overwrite, the question names it, and it does nothing anywhere else" {
  var asked = App.new(plan.example())
  asked.mode = :confirming_overwrite
  keys = List.filled_by(95, at => "{Char(u8(' ' + at))}") + ["\r", "\t", "\x7f", down, right, end]
  [answer] = keys.filter(key => has_effect(asked, key)) else panic("just one key answers")
  expect places_for_commands().count(place => has_effect(place, answer)) == 0
  expect press(edit asked, "").text().contains("{answer} overwrite it")
  _ = press(edit asked, answer)
  expect asked.request == :overwrite
}
