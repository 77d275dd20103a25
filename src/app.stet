// The state of the interface, and what the user can do to it. There are no ports here.
import ./grid { Cursor }
import ./plan { Plan }
import ./review { Review }
import ./sheets { Sheet }

pub type App {
  // This is frozen because the whole App is copied at each key.
  pub readonly review: Frozen<Review>,
  pub readonly sheet: Sheet = :moves,
  cursors: [Cursor; 4],
}

pub fn App.new(take plan: Plan) -> App {
  var app = App {
    review: Frozen.of(Review.new(plan)),
    cursors: [Cursor { row: 1 }, Cursor {}, Cursor { column: 2 }, Cursor {}],
  }

  app.confine_cursors()
  app
}

pub fn App.cursor_in(self, sheet: Sheet) -> Cursor { @cursors[Int(sheet)] }
pub fn App.cursor(self) -> Cursor { @cursor_in(@sheet) }

pub fn App.switch_sheet(edit self, by: Int) {
  @sheet = Sheet.all[(Int(@sheet) + by).floor_mod(Sheet.all.size)]
}

// The cursor stops at the sheet's edges.
pub fn App.move_cursor(edit self, down: Int, right: Int) {
  cursor = @cursor()
  @put_cursor(@sheet, cursor.row + down, cursor.column + right)
}

fn App.put_cursor(edit self, sheet: Sheet, row: Int, column: Int) {
  grid = sheet.grid(@review.plan)
  @cursors[Int(sheet)] = Cursor {
    row: row.clamp(0, max(grid.rows - 1, 0)),
    column: column.clamp(sheet.first_column, grid.columns.size - 1),
  }
}

fn App.confine_cursors(edit self) {
  for sheet in Sheet.all {
    cursor = @cursor_in(sheet)
    @put_cursor(sheet, cursor.row, cursor.column)
  }
}
