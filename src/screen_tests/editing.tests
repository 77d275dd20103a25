// Adding, deleting and reordering rows, choosing stations, and undoing any edit.
import extra/term_ui as ui
import ../app { App }
import ../plan { Plan }
import ./driver {
  frame_after, go_to, notice_of, press, render, screen_after, screen_of, selected_after,
  send_any_event,
}
import ./go

test "a table can be built from nothing" {
  var app = App.new(Plan {})
  _ = press(edit app, go.chambers + "aCVD\r")
  go_to(edit app, :chambers, "CVD", "Process")
  _ = press(edit app, "30s\r")
  go_to(edit app, :travel, "In", "CVD")
  _ = press(edit app, "2s\rf")
  go_to(edit app, :moves, "", "From")  // The start row has no number.
  screen = screen_of(press(edit app, "aa"))
  expect screen.contains("Cycle 36,000 ms for 1 wafer · 100.00 wafers/hour · paced by CVD")
}

test "Space steps through the stations" {
  expect selected_after(" ") == "Out" and selected_after("  ") == "In"
  expect selected_after(go.move_1_to + "  ") == "Etch"
}

test "J and K reorder the moves, and stop at the ends" {
  expect screen_after("J").contains("1 Rinse Dry") and selected_after("J") == "Dry"
  expect screen_after("JJJJJKKKKK") == screen_after("")
}

test "deleting a move or a chamber can be undone" {
  expect screen_after("d").contains("Dry starts empty and ends full")
  expect screen_after(go.etch_name + "d").contains("Deleted Etch and 2 moves.")
  expect screen_after(go.start_row + go.chambers + "ddduuu")
    == screen_after(go.start_row + go.chambers)
}

test "a, d and f say why they do nothing where they don't apply, and leave the table as it was" {
  (keys, refusal) = each(
    (go.travel + "a", "Rows are added in Moves or in Chambers."),
    (go.handling + "a", "Rows are added in Moves or in Chambers."),
    (go.travel + "d", "Only a move or a chamber can be deleted."),
    (go.handling + "d", "Only a move or a chamber can be deleted."),
    (go.start_row + "d", "Only a move or a chamber can be deleted."),
    (go.in_to_in + "f", "Select a travel time to copy to the empty cells."),
  )
  frame = frame_after(keys)
  expect notice_of(frame) == refusal and not frame.text().contains("(changed)")
}

test "undo and redo go back to the cell that changed" {
  expect selected_after(go.etch_process + "7\r\tu") == "60,000"
    and selected_after(go.etch_process + "7\r\tur") == "7"
  expect screen_after("u").contains("nothing to undo")
  expect screen_after(go.etch_process + "7\ru8\rr").contains("nothing to redo")
}

test "no keys break the screen, and undo always leads back" (
  choices: List<u8>,
  columns: u8,
  rows: u8,
) {
  var app = App.new(plan.example()), session = ui.Session.new((Int(columns), Int(rows)))
  _ = render(edit session, edit app)
  for choice in choices.first_items(60) {
    send_any_event(edit session, app, choice)
    _ = render(edit session, edit app)
  }

  for _ in choices.first_items(60) { app.undo() }
  expect app.review.plan == plan.example()
}
