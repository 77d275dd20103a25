// Draws rows and columns of cells, scrolled so that the cursor is in view.
import unicode
import extra/tui { Frame, Style }

pub data Cell { text: Text = "", style: Style = Style {} }
pub data Column { title: Text, is_number: Bool = false }
pub data Cursor { row: Size = 0, column: Size = 0 }
pub data Grid { columns: List<Column>, rows: Size }

// So many columns on the left stay there when the rest scroll.
const pinned: Size = 1

const gap = 2
const max_width = 28
const heading = Style { bold: true }
const marker = Style { color: :cyan }

// `cell` is only asked for the rows that are in view.
pub fn Grid.draw(
  self,
  edit frame: Frame,
  cursor: Cursor,
  has_focus: Bool,
  cell: fn(Size, Size) -> Cell,
) {
  height = min(max(frame.rows - 1, 0), @rows)
  top = (cursor.row - height / 2).clamp(0, @rows - height)
  cells = List.filled_by(height, line => List.filled_by(@columns.size, at => cell(top + line, at)))
  widths = List.filled_by(@columns.size, at => {
    widest = cells.map(line => unicode.display_width(line[at].text)).max() else 0
    min(max(widest, unicode.display_width(@columns[at].title)), max_width)
  })

  first = first_scrolled(widths, cursor.column, frame.columns - 1)
  var x = 1
  for at, column in @columns {
    if pinned <= at < first { continue }
    if at == first and first > pinned { frame.put(x - 1, 0, "‹", marker) }

    // A number that the edge cuts off has to end in an ellipsis, or it would read as a smaller one.
    width = min(widths[at], frame.columns - x)
    frame.put(x, 0, column.fit(column.title, width), heading)
    for line, row in cells {
      is_selected = has_focus and cursor == Cursor { row: top + line, column: at }
      style = Style { ..row[at].style, reverse: is_selected }
      frame.put(x, line + 1, column.fit(row[at].text, width), style)
    }

    x += widths[at] + gap
  }

  if x - gap > frame.columns { frame.put(frame.columns - 1, 0, "›", marker) }
  if top > 0 { frame.put(0, 1, "↑", marker) }
  if top + height < @rows { frame.put(0, height, "↓", marker) }
}

// The first column to show after the pinned ones.
fn first_scrolled(widths: [Int], selected: Size, room: Int) -> Size {
  var first = pinned, needed = widths.first_items(selected + 1).sum(width => width + gap) - gap
  while needed > room and first < selected {
    needed -= widths[first] + gap
    first += 1
  }

  first
}

fn Column.fit(self, text: Str, width: Int) -> Text {
  short = unicode.truncate(text, width)
  if @is_number { unicode.pad_start(short, width) } else { unicode.pad_end(short, width) }
}
