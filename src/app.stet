// The state of the interface, and what the user can do to it. There are no ports here.
import ./fields { Field }
import ./grid { Cursor }
import ./listing { Finding }
import ./plan { Chamber, Plan }
import ./review { Review }
import ./rows { Correction }
import ./rules { stations_exist }
import ./search { Offer, Shortlist }
import ./sheets { ChamberColumn, MoveColumn, Sheet }

pub type Mode =
  | browsing
  | typing(Field)
  | confirming_way_back(Correction)
  | confirming_quit
  | confirming_overwrite
  | reading_help
  | choosing_order(Shortlist, selected: Size)

// Work that's slow or uses files, which the view asks main to do.
pub type Request = save | overwrite | save_and_quit | export | find_orders

// A line for the user, which stays until the next key.
pub data Notice { text: Text, is_error: Bool = false }

// A plan that undo or redo can go to, with the place where it was changed.
type Version { plan: Frozen<Plan>, sheet: Sheet, cursor: Cursor }
  claim stations_exist(@plan)

pub type App {
  // This is frozen because the whole App is copied at each key.
  pub readonly review: Frozen<Review>,
  pub readonly sheet: Sheet = :moves,
  cursors: [Cursor; 4],
  pub mode: Mode = :browsing,
  pub typed: Text = "",
  pub notice: Notice? = none,
  pub request: Request? = none,
  saved: Frozen<Review>,
  past: List<Version> = [],
  future: List<Version> = [],
}

pub fn App.new(take plan: Plan) -> App {
  proved require stations_exist(plan)

  review = Frozen.of(Review.new(plan))
  var app = App {
    saved: review,
    review,
    // Moves begins at move 1, and Travel at the first trip that can be typed.
    cursors: [Cursor { row: 1 }, Cursor {}, Cursor { column: 2 }, Cursor {}],
  }

  app.confine_cursors()
  app
}

pub fn App.cursor_in(self, sheet: Sheet) -> Cursor { @cursors[Int(sheet)] }
pub fn App.cursor(self) -> Cursor { @cursor_in(@sheet) }

pub fn App.switch_sheet(edit self, by: Int) {
  @sheet = Sheet.all[(Int(@sheet) + by).floor_mod(Sheet.all.size)]
}

// The cursor stops at the sheet's edges.
pub fn App.move_cursor(edit self, down: Int, right: Int) {
  cursor = @cursor()
  @put_cursor(@sheet, cursor.row + down, cursor.column + right)
}

fn App.put_cursor(edit self, sheet: Sheet, row: Int, column: Int) {
  grid = sheet.grid(@review.plan)
  @cursors[Int(sheet)] = Cursor {
    row: row.clamp(0, max(grid.rows - 1, 0)),
    column: column.clamp(sheet.first_column, grid.columns.size - 1),
  }
}

fn App.confine_cursors(edit self) {
  for sheet in Sheet.all {
    cursor = @cursor_in(sheet)
    @put_cursor(sheet, cursor.row, cursor.column)
  }
}

pub fn App.has_changes(self) -> Bool { @review.plan != @saved.plan }
pub fn App.mark_saved(edit self) { @saved = @review }

pub fn App.tell(edit self, text: Str) { @notice = Notice { text } }
pub fn App.refuse(edit self, text: Str) { @notice = Notice { text, is_error: true } }

pub fn App.field(self) -> Field? { @sheet.field(@review.plan, @cursor()) }

pub fn App.start_typing(edit self, first_keys: Str) {
  field = @field() else return @refuse("This cell can't be typed into.")
  @mode = :typing(field)
  @typed = first_keys
}

// Text that's refused stays, to be corrected. If nothing was typed, the cell keeps its value.
pub fn App.finish_typing(edit self, field: Field) {
  if not @typed.is_empty() {
    var changed = copy @review.plan
    field.enter(edit changed, @typed) catch refusal { return @refuse(refusal.message) }
    if field is :travel(from, to) {
      correction = Correction { from, to, time: changed.travel[(from, to)] }
      if correction.splits_equal_times(@review.plan) {
        @mode = :confirming_way_back(correction)
        return
      }
    }

    @change_to(changed)
  }

  @mode = :browsing
}

pub fn App.correct_travel(edit self, correction: Correction, both_ways: Bool) {
  var changed = copy @review.plan
  correction.apply(edit changed, both_ways)
  @change_to(changed)
  @mode = :browsing
}

// Adds a move below the cursor, or a chamber after the last.
pub fn App.add_row(edit self) {
  var changed = copy @review.plan
  row = @cursor().row
  match @sheet {
    :moves => {
      rows.insert_move(edit changed, row)
      @change_to(changed)
      @put_cursor(:moves, row + 1, Int(MoveColumn.from))
    }
    :chambers => {
      rows.add_chamber(edit changed)
      @change_to(changed)
      @put_cursor(:chambers, @review.plan.chambers.size - 1, Int(ChamberColumn.name))
      @start_typing("")
    }
    :travel | :handling => @refuse("Rows are added in Moves or in Chambers.")
  }
}

pub fn App.delete_row(edit self) {
  var changed = copy @review.plan
  row = @cursor().row
  if @sheet == :moves and row > 0 {
    _ = changed.moves.remove(row - 1)
  } else if @sheet == :chambers and row < changed.chambers.size {
    rows.remove_chamber(edit changed, row)
    lost = (@review.plan.moves.size - changed.moves.size).with_noun("move", "moves")
    @tell("Deleted {@review.plan.chambers[row].name} and {lost}. Press u to undo.")
  } else {
    return @refuse("Only a move or a chamber can be deleted.")
  }

  @change_to(changed)
}

// Swaps the selected move with the one that's `by` rows below it.
pub fn App.shift_move(edit self, by: Int) {
  var changed = copy @review.plan
  row = @cursor().row - 1
  if @sheet != :moves or row < 0 or not 0 <= row + by < changed.moves.size { return }
  changed.moves.swap(row, row + by)
  @change_to(changed)
  @move_cursor(by, 0)
}

pub fn App.next_station(edit self) {
  var changed = copy @review.plan
  match @field() {
    some(:pickup(row)) => changed.moves[row].from = changed.station_after(changed.moves[row].from)
    some(:destination(row)) => changed.moves[row].to = changed.station_after(changed.moves[row].to)
    else => return
  }

  @change_to(changed)
}

// The plans differ in whether this chamber is in service, and in nothing else.
spec fn is_toggled(before: Plan, after: Plan, toggled: Int) -> Bool {
  after == Plan { ..before, chambers: after.chambers }
    and after.chambers.size == before.chambers.size
    and every index, was in before.chambers {
      after.chambers[index]
        == if index == toggled { Chamber { ..was, is_down: not was.is_down } } else { was }
    }
}

pub proof fn toggling_twice_restores(first: Plan, second: Plan, third: Plan, chamber: Int) {
  claim if is_toggled(first, second, chamber) and is_toggled(second, third, chamber) {
    third == first
  }
}

// Takes the selected chamber out of service, or puts it back.
pub fn App.toggle_service(edit self) {
  claim is_toggled((old self).review.plan, @review.plan, (old self).cursor_in(:chambers).row)

  var changed = copy @review.plan
  edit chamber = changed.chambers.get(@cursor_in(:chambers).row) else return
  chamber.is_down = not chamber.is_down
  @change_to(changed)
}

pub fn App.fill_travel(edit self) {
  var changed = copy @review.plan
  if @field() is some(:travel(from, to)) and changed.travel_time(from, to) is some(time) {
    rows.fill_travel(edit changed, time)
    @change_to(changed)
  } else {
    @refuse("Select a travel time to copy to the empty cells.")
  }
}

pub fn App.list_orders(edit self, take finding: Finding) {
  match take finding {
    :found(best) => @mode = :choosing_order(best, 0)
    :nothing_to_list(why) => @refuse(why)
  }
}

// The selection stops at the list's ends.
pub fn App.move_in_orders(edit self, down: Int) {
  claim identical(self, App { ..old self, mode: @mode })

  if edit @mode is :choosing_order(best, selected) and 0 <= selected + down < best.offers.size {
    selected += down
  }
}

// The sheet is switched first, so that undo and redo show the moves too.
pub fn App.take_order(edit self, offer: Offer) {
  require offer.moves.all(move => @review.plan.has(move.from) and @review.plan.has(move.to))
  claim @review.plan == Plan { ..(old self).review.plan, moves: offer.moves }

  @mode = :browsing
  @sheet = :moves
  @change_to(Plan { ..@review.plan, moves: offer.moves })
  @put_cursor(:moves, 1, Int(MoveColumn.from))
}

// Every edit comes through here, so that it can be undone.
fn App.change_to(edit self, take changed: Plan) {
  proved require stations_exist(changed)

  if changed == @review.plan { return }
  @past.push(Version { plan: Frozen.of(@review.plan), sheet: @sheet, cursor: @cursor() })
  @future.clear()
  @show_plan(changed)
}

fn App.show_plan(edit self, take plan: Plan) {
  proved require stations_exist(plan)

  @review = Frozen.of(Review.new(plan))
  @confine_cursors()
}

pub fn App.undo(edit self) {
  version = @past.pop() else return @refuse("There's nothing to undo.")
  @future.push(@go_to(version))
}

pub fn App.redo(edit self) {
  version = @future.pop() else return @refuse("There's nothing to redo.")
  @past.push(@go_to(version))
}

// Returns the way back.
fn App.go_to(edit self, version: Version) -> Version {
  back = Version { ..version, plan: Frozen.of(@review.plan) }
  @sheet = version.sheet
  @cursors[Int(@sheet)] = version.cursor
  @show_plan(version.plan)
  back
}
