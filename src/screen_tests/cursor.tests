// Moving the cursor, and keeping it in view on a terminal of any size.
import extra/term_ui as ui
import extra/tui
import ../app { App }
import ../plan
import ../random_plans { random_plan }
import ./driver {
  Columns, Rows, lines_of, press, render, screen_after, screen_of, selected_after, selected_in,
  send_any_event,
}
import ./go
import ./keys { back_tab, down, end, home, page_down, page_up, right }

test "the cursor moves by arrows or letters, and stops at the edges" {
  expect selected_after("") == "Dry" and selected_after(down + right) == "Dry"
  expect selected_after("jjjjjjhh") == "In" and selected_after(end + "k") == "Etch"
}

test "Home goes to the start row, and Page Down and Page Up go ten rows or to the edge" {
  var app = App.new(plan.example())
  _ = press(edit app, end + "a".repeat(20))
  expect app.review.plan.moves.size == 24
  expect selected_in(press(edit app, home)) == "start"
  for (key, move) in [
    (page_down, 10),
    (page_down, 20),
    (page_down, 24),
    (page_up, 14),
    (page_up, 4),
  ] {
    frame = press(edit app, key)
    check_in_view(app, frame)
    expect app.sheet.cell(app.review, app.cursor().row, 0).text.trim_prefix("!") == "{move}"
  }

  expect selected_in(press(edit app, page_up)) == "start"
}

test "Tab goes through the sheets" {
  expect selected_after(go.etch_process) == "60,000" and selected_after(go.in_to_etch) == "1,500"
  expect screen_after(back_tab).contains("Pick Place\n1,000 1,000")
}

test "a short terminal shows the selected row under its headings" {
  to_dry = go.chambers + down + down
  (keys, headings, row) = each(
    ("", "# From To", "1 Dry Out"),
    (end, "# From To", "4 In Etch"),
    (to_dry, "Name Step", "Dry 3 20,000"),
    (to_dry + "\r", "Name Step", "Dry 3 20,000"),
  )
  var app = App.new(plan.example())
  screen = screen_of(press(edit app, keys, (80, each(10, 11, 12))))
  expect screen.contains("Cycle 69,000 ms") and screen.contains("✓")
  expect screen.cut_text(headings).1 is some(below) and below.contains(row)
}

fn check_in_view(app: App, frame: tui.Frame) {
  lines = lines_of(frame)
  expect lines[1].starts_with(app.review.summary().first_bytes(40))
  expect lines[2].starts_with(if app.review.problem() is none { "✓" } else { "✗" })
  if app.mode is :typing(field) {
    expect lines[frame.rows - 1].starts_with(field.label(app.review.plan, frame.columns).cut(' ').0)
  }

  (grid, cursor) = (app.sheet.grid(app.review.plan), app.cursor())
  title = lines.find_where(line => line.contains("[{app.sheet.title}]"))
  expect title is some(at) and lines[at + 1].starts_with(grid.columns[0].title)
  if grid.rows == 0 { return }
  expect selected_in(frame) == app.sheet.cell(app.review, cursor.row, cursor.column).text
}

test "from 80 by 10 up, only a question or the help hides the selection, the cycle or the verdict" (
  seed: u64,
  choices: List<u8>,
  columns: Columns,
  rows: Rows,
  notice_words: u8,
) {
  var app = App.new(random_plan(seed)), session = ui.Session.new((columns, rows))
  for choice in choices.first_items(30) {
    // A notice can name a long path, and so take many rows.
    if choice % 3 == 0 { app.tell("notice ".repeat(notice_words)) }
    frame = render(edit session, edit app)
    if app.mode is :browsing | :typing(_) {
      check_in_view(app, frame)
      if app.notice is some(notice) { expect frame.text().contains(notice.text.first_bytes(6)) }
    }

    send_any_event(edit session, app, choice)
  }
}
