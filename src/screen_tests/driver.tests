// Runs the real view with no terminal, and reads what it draws.
import extra/term_ui as ui
import extra/tui { Frame }
import ../app { App }
import ../listing
import ../plan { Plan }
import ../sheets { Sheet }
import ../view

// The sizes of terminal that tests draw, from the least that the program supports.
pub type Columns = Int where 80 <= it <= 130
pub type Rows = Int where 10 <= it <= 30

// A search for orders is done as main would do it. Any other request is left in `app`.
pub fn render(edit session: ui.Session, edit app: App) -> Frame {
  session.render((edit provider) => with ui.View = edit provider {
    view.show(edit app, "t.json")
    if app.request == :find_orders {
      app.request = none
      app.list_orders(listing.find(app.review.plan))
    }
  })
}

pub fn press(edit app: App, keys: Str, size: (Int, Int) = (80, 24)) -> Frame {
  var session = ui.Session.new(size)
  session.send_keys(keys, uses_alt: false)
  render(edit session, edit app)
}

// Sends one of the events that the view listens for, so that a test can explore it at random. The
// session doesn't list the digits, since the view takes those by `on_event`.
pub fn send_any_event(edit session: ui.Session, app: App, choice: u8) {
  var events = session.active_events()
  if app.mode == :browsing {
    for digit in "0123456789".chars { events.push(:key(:char(digit), :plain)) }
  }

  session.send_event(events[choice % events.size])
}

// Presses the keys that go from anywhere to a cell. A row is named by its first cell.
pub fn go_to(edit app: App, sheet: Sheet, row_name: Str, column_title: Str) {
  grid = sheet.grid(app.review.plan)
  row_names = List.filled_by(grid.rows, at => sheet.cell(app.review, at, 0).text)
  row = row_names.find_where(name => name.trim_prefix("!") == row_name) else panic("no such row")
  column = grid.columns.find_where(one => one.title == column_title) else panic("no such column")
  tabs = "\t".repeat((Int(sheet) - Int(app.sheet)).floor_mod(Sheet.all.size))
  from = app.cursor_in(sheet)
  _ = press(
    edit app,
    tabs + steps(row - from.row, "k", "j") + steps(column - from.column, "h", "l"),
  )
}

fn steps(count: Int, back: Str, forward: Str) -> Text {
  if count < 0 { back.repeat(-count) } else { forward.repeat(count) }
}

// Makes each run of spaces one, and drops those at the ends.
pub fn squeezed(line: Str) -> Text { line.words().list().join(" ") }

pub fn lines_of(frame: Frame) -> List<Text> { frame.text().lines().map(line => squeezed(line)) }
pub fn screen_of(frame: Frame) -> Text { lines_of(frame).join("\n") }
pub fn notice_of(frame: Frame) -> Text { lines_of(frame)[frame.rows - 2] }
pub fn foot_of(frame: Frame) -> Text { lines_of(frame)[frame.rows - 1] }
pub fn selected_in(frame: Frame) -> Text { ui.highlighted_text(frame).trim() }

// These open a table afresh, and press the keys.

pub fn frame_after(keys: Str, start: Plan = plan.example()) -> Frame {
  var app = App.new(start)
  press(edit app, keys)
}

pub fn screen_after(keys: Str, start: Plan = plan.example()) -> Text {
  screen_of(frame_after(keys, start))
}

pub fn selected_after(keys: Str) -> Text { selected_in(frame_after(keys)) }

// The lines in the list of orders, and then its remarks.
pub fn list_in(frame: Frame) -> List<Text> {
  text = frame.text()
  inside = text.lines().filter_map(line => squeezed((try line.cut_text("│").1).cut_text("│").0))
  expect text.contains("Best orders") and inside[0] == "Wafers/hour Cycle ms Travel ms Wafers Round"
  inside[1..]
}

pub fn list_for(start: Plan) -> List<Text> { list_in(frame_after("o", start)) }

// What the foot says when o has nothing to list.
pub fn refusal_for(start: Plan) -> Text {
  var app = App.new(start)
  frame = press(edit app, "o")
  expect app.mode == :browsing and app.review.plan == start
  notice_of(frame)
}
