import extra/term_ui as ui

fn drawn(size: (Int, Int), cursor: Cursor) -> Frame {
  columns = List.filled_by(5, at => Column { title: "c{at}", is_number: at == 0 })
  var frame = Frame.new(size)
  Grid { columns, rows: 12 }.draw(edit frame, cursor, true, (row, at) => Cell {
    text: "{row}.{at}",
  })

  frame
}

fn lines(frame: Frame) -> List<Text> { frame.text().lines().map(line => Text(line.trim_end())) }

test "marks show that there's more below and to the right" {
  expect lines(drawn((15, 3), Cursor {})) == ["  c0  c1   c2 ›", " 0.0  0.1  0.2", "↓1.0  1.1  1.2"]
}

test "the first column stays while the others scroll" {
  frame = drawn((17, 3), Cursor { row: 11, column: 4 })
  expect lines(frame) == ["   c0 ‹c3    c4", "↑10.0  10.3  10.4", " 11.0  11.3  11.4"]
}

test "a cell that the edge cuts off doesn't look whole" {
  expect lines(drawn((13, 3), Cursor {}))[1] == " 0.0  0.1  0…"
}

test "the cursor is always in view" {
  cursor = Cursor { row: each(0..12), column: each(0..5) }
  expect ui.highlighted_text(drawn((14, 4), cursor)).trim() == "{cursor.row}.{cursor.column}"
}

test "even a tiny frame can be drawn on" {
  rows = each(0..4)
  expect drawn((each(0..4), rows), Cursor { row: 3, column: 3 }).rows == rows
}
