// What the screen shows, and what each key does.
import extra/term_ui as ui
import extra/tui { Style }
import ./app { App }
import ./fields { Field }
import ./listing
import ./review
import ./rows { Correction }
import ./search { Shortlist }
import ./sheets { Sheet, alarm }
import ./timing_rules { is_safe }

const page_rows = 10
const explanation_rows = 2

// A sheet needs its rule, its headings and the selected row.
const least_sheet_rows = 3

// From this width up, every prompt has room for so many columns of typing.
const least_columns = 80
const typing_columns = 30

const help = """
  Arrows, h j k l  go to a cell (also Home, End, Page Up and Page Down)
  Tab, Shift-Tab   go to another sheet
  Enter, a digit   type a name or a time, such as 1500 or 1.5s
  . , - and so on  begin a time or a step too, as part of its text
  n                on a Max wait, begin typing none
  Space            choose the next station for From or To, or take
                   a chamber out of service (down) or put it back
  a, d             add or delete a move or a chamber
  K, J             shift a move up or down
  f                copy a travel time to every blank (?)
  o                find the best orders of moves
  u, r             undo, redo
  s, x, q          save, export the sequence, quit
  w                overwrite a file that's been changed, when asked

  After each move, a chamber's column shows what it holds:
  W2 █  a wafer in process     W2! !  one that's waited too long
  W2* ░ one that's finished    ·      nothing

  The arm waits for a chamber's process to end, or it holds back
  so that the wafer it will load keeps that chamber's limit.
  """

pub fn show(edit app: App, file_name: Str) {
  ui.label(
    " Wafer moves · {file_name}{if app.has_changes() { " (changed)" } else { "" }}",
    style: Style { dim: true },
  )
  verdict(app)
  ui.with_size((_, height) => {
    ui.with_size((_, left) => sheets_in(app, left))
    notice_line(app, max(height - least_sheet_rows, 1))
  })

  ui.intercept_keys(_ => {
    app.notice = none
    false
  })

  match app.mode {
    :browsing => browse(edit app)
    :typing(field) => prompt(edit app, field)
    :confirming_way_back(correction) => way_back_dialog(edit app, correction)
    :confirming_quit => quit_dialog(edit app)
    :confirming_overwrite => overwrite_dialog(edit app)
    :reading_help => help_dialog(edit app)
    :choosing_order(best, selected) => orders_dialog(edit app, best, selected)
  }
}

// If there's no room for both sheets and the explanation, only the current sheet is shown.
fn sheets_in(app: App, height: Size) {
  if height < 2 * least_sheet_rows + explanation_rows {
    rule(app, Sheet.all)
    return sheet(app, app.sheet, :fill)
  }

  // The two rules and the two headings take four rows. The lower sheet gets what the moves don't
  // need, or up to half.
  room = height - 4 - explanation_rows
  spare = max(room - Sheet.moves.grid(app.review.plan).rows, room / 2)
  lower = if app.sheet == :moves { Sheet.chambers } else { app.sheet }
  rule(app, [:moves])
  sheet(app, :moves, :fill)
  ui.column(height: :fixed(explanation_rows), padding: (1, 0), () => ui.text(explanation(app)))
  rule(app, [:chambers, :travel, :handling])
  sheet(app, lower, :fixed(min(lower.grid(app.review.plan).rows, spare) + 1))
}

fn notice_line(app: App, max_rows: Size) {
  notice = app.notice else return ui.label("")
  ui.column(
    height: :at_most(max_rows),
    padding: (1, 0),
    () => ui.text(notice.text, style: if notice.is_error { alarm } else { Style {} }),
  )
}

fn browse(edit app: App) {
  navigate(edit app)
  begin_typing(edit app)
  edit_rows(edit app)
  if ui.is_pressed(:char('o')) { app.request = :find_orders }
  if ui.is_pressed(:char('u')) { app.undo() }
  if ui.is_pressed(:char('r')) { app.redo() }
  if ui.is_pressed(:char('s'), help: "save") { app.request = :save }
  if ui.is_pressed(:char('x'), help: "export") { app.request = :export }
  if ui.is_pressed(:char('?'), help: "help") { app.mode = :reading_help }
  if ui.is_pressed(:char('q'), help: "quit") {
    if app.has_changes() { app.mode = :confirming_quit } else { ui.quit() }
  }

  if app.has_changes() and ui.is_pressed(:char('c'), mods: :ctrl) { app.mode = :confirming_quit }
  ui.row(padding: (1, 0), () => ui.key_help())
}

fn begin_typing(edit app: App) {
  if ui.is_pressed(:enter, help: "edit") { app.start_typing("") }
  ui.on_event(event => {
    :key(:char(key), :plain) = event else return false
    begins = fields.begins_typing(key, app.field())
    if begins { app.start_typing("{key}") }
    begins
  })
}

// The keys are only listed on the sheets where they do something.
fn edit_rows(edit app: App) {
  has_rows = app.sheet is :moves | :chambers
  if ui.is_pressed(:char('a'), help: if has_rows { "add" } else { "" }) { app.add_row() }
  if ui.is_pressed(:char('d'), help: if has_rows { "delete" } else { "" }) { app.delete_row() }
  if app.sheet == :travel and ui.is_pressed(:char('f'), help: "fill blanks") { app.fill_travel() }
  if ui.is_pressed(:char('K')) { app.shift_move(-1) }
  if ui.is_pressed(:char('J')) { app.shift_move(1) }
  if ui.is_pressed(:char(' ')) {
    if app.sheet == :chambers { app.toggle_service() } else { app.next_station() }
  }
}

fn prompt(edit app: App, field: Field) {
  cursor = app.cursor()
  current = app.sheet.cell(app.review, cursor.row, cursor.column).text
  ui.with_size(height: :fixed(1), (columns, _) => ui.row(() => {
    // The other four columns are for a margin, the colon, a space and the cursor.
    label = field.label(app.review.plan, max(columns, least_columns) - typing_columns - 4)
    ui.label(" {label}: ", style: Style { bold: true })
    if ui.text_input("value", edit app.typed, placeholder: "{current}  (Esc keeps it)") {
      app.finish_typing(field)
    }
  }))

  if ui.is_pressed(:escape) { app.mode = :browsing }
}

fn help_dialog(edit app: App) {
  ui.label("")
  ui.dialog("help", "Help (Esc closes it)", width: :fixed(74), () => {
    for line in help.lines() { ui.label(" {line}") }
    if ui.is_pressed(:escape) or ui.is_pressed(:char('?')) or ui.is_pressed(:char('q')) {
      app.mode = :browsing
    }
  })
}

// With its border this takes at most 10 rows, so all of it shows on the least terminal.
fn orders_dialog(edit app: App, best: Shortlist, selected: Size) {
  ui.row(padding: (1, 0), () => ui.key_help())
  ui.dialog("orders", "Best orders", width: :fixed(80), () => {
    for at, line in listing.lines(best) {
      ui.label(line, style: Style { bold: at == 0, reverse: at == selected + 1 })
    }

    for remark in listing.remarks(best, app.review) { ui.label(remark) }
    if ui.is_pressed(:up) or ui.is_pressed(:char('k')) { app.move_in_orders(-1) }
    if ui.is_pressed(:down) or ui.is_pressed(:char('j')) { app.move_in_orders(1) }

    // allow(slow-guard): It looks at one order's moves, once, when that order is taken.
    if ui.is_pressed(:enter, help: "take this order") { app.take_order(best.offers[selected]) }
    if ui.is_pressed(:escape, help: "close") { app.mode = :browsing }
  })
}

fn way_back_dialog(edit app: App, correction: Correction) {
  plan = app.review.plan
  trip = "{plan.name_of(correction.to)} to {plan.name_of(correction.from)}"
  time = plan.travel[(correction.to, correction.from)]
  ui.label("")
  ui.dialog("way back", "Change the way back too?", () => {
    ui.text("{trip} takes {review.ms(time)}.")
    if ui.is_pressed(:char('y'), help: "change both") {
      app.correct_travel(correction, both_ways: true)
    }

    if ui.is_pressed(:char('n'), help: "leave it") {
      app.correct_travel(correction, both_ways: false)
    }

    if ui.is_pressed(:escape, help: "cancel") { app.mode = :browsing }
    ui.key_help()
  })
}

fn quit_dialog(edit app: App) {
  ui.label("")
  ui.dialog("quit", "Save the changes?", () => {
    if ui.is_pressed(:char('y'), help: "save and quit") {
      app.mode = :browsing
      app.request = :save_and_quit
    }

    if ui.is_pressed(:char('n'), help: "discard") { ui.quit() }
    if ui.is_pressed(:escape, help: "go back") { app.mode = :browsing }
    ui.key_help()
  })
}

// This comes unexpectedly, and so gets keys that were typed ahead. Its key means nothing elsewhere.
fn overwrite_dialog(edit app: App) {
  ui.label("")
  ui.dialog("overwrite", "Something else has changed the file", () => {
    if ui.is_pressed(:char('w'), help: "overwrite it") {
      app.mode = :browsing
      app.request = :overwrite
    }

    if ui.is_pressed(:escape, help: "don't save") { app.mode = :browsing }
    ui.key_help()
  })
}

fn verdict(app: App) {
  claim before ui.text(line) {
    line.starts_with(if is_safe(app.review.plan) { "✓" } else { "✗" })
  }

  ui.label(" {app.review.summary()}", style: Style { bold: true })
  ui.column(height: :fixed(2), padding: (1, 0), () => match app.review.problem() {
    some(problem) => ui.text("✗ {problem}", style: alarm)
    none =>
      ui.text("✓ The cycle repeats, and no wafer waits too long.", style: Style { color: :green })
  })
}

// A line across the screen, with the titles of the sheets that share the space below it.
fn rule(app: App, titled: [Sheet]) {
  ui.canvas(height: :fixed(1), (edit frame) => {
    frame.put(0, 0, "─".repeat(frame.columns), Style { dim: true })
    var x = 1
    for each_sheet in titled {
      is_current = each_sheet == app.sheet
      title = if is_current { "[{each_sheet.title}]" } else { " {each_sheet.title} " }
      frame.put(x, 0, title, Style { bold: is_current, dim: not is_current })
      x += title.size + 1
    }

    if titled.has(:moves) {
      frame.put(frame.columns - 14, 0, " times in ms ", Style { dim: true })
    }
  })
}

fn sheet(app: App, shown: Sheet, height: ui.Length) {
  grid = shown.grid(app.review.plan)
  has_focus = shown == app.sheet and app.mode is not :choosing_order(_, _)
  ui.canvas(height: height, (edit frame) => {
    grid.draw(edit frame, app.cursor_in(shown), has_focus, (row, column) => {
      shown.cell(app.review, row, column)
    })
  })
}

fn explanation(app: App) -> Text {
  row = app.cursor_in(:moves).row
  if row == 0 { app.review.explain_start() } else { app.review.explain(row - 1) }
}

fn navigate(edit app: App) {
  if ui.is_pressed(:up) or ui.is_pressed(:char('k')) { app.move_cursor(-1, 0) }
  if ui.is_pressed(:down) or ui.is_pressed(:char('j')) { app.move_cursor(1, 0) }
  if ui.is_pressed(:left) or ui.is_pressed(:char('h')) { app.move_cursor(0, -1) }
  if ui.is_pressed(:right) or ui.is_pressed(:char('l')) { app.move_cursor(0, 1) }
  if ui.is_pressed(:page_up) { app.move_cursor(-page_rows, 0) }
  if ui.is_pressed(:page_down) { app.move_cursor(page_rows, 0) }
  if ui.is_pressed(:home) { app.move_cursor(-app.cursor().row, 0) }
  if ui.is_pressed(:end) { app.move_cursor(app.sheet.grid(app.review.plan).rows, 0) }
  if ui.is_pressed(:tab, help: "sheet") { app.switch_sheet(1) }
  if ui.is_pressed(:tab, mods: :shift) { app.switch_sheet(-1) }
}
