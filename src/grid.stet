// Draws the table of cousins against keepsakes, scrolled to keep the cursor in view.
import unicode
import extra/tui { Frame, Style }
import ./app { App }
import ./family { Place }

const heading = Style { bold: true }
const muted = Style { dim: true }

// Each cousin's column has room for a name of this many cells, or more if the screen has it.
const narrowest_cell = 7
const widest_cell = 12
const narrowest_label = 26

// Where the columns go. A row has a label, and then a cell for each cousin from `first` to `end`.
data Columns { label_width: Size, cell_width: Size, first: Size, end: Size }

// Returns the range of `count` things to show in `room`, with the cursor near the middle.
fn window(count: Size, room: Size, cursor: Size) -> (Size, Size) {
  first = (cursor - room / 2).clamp(0, max(count - room, 0))
  (first, min(first + room, count))
}

fn fit_columns(state: App, width: Size) -> Columns {
  cousins = state.family.cousins
  longest_cousin = cousins.map(name => tui.display_width(name)).max() else 0
  room = max(width - narrowest_label, 0)
  even_share = room / max(cousins.size, 1)
  cell_width = min(longest_cousin + 2, even_share).clamp(narrowest_cell, widest_cell)
  (first, end) = window(cousins.size, max(room / cell_width, 1), state.column)

  names = state.family.places().map(place => tui.display_width(state.family.keepsake(place).name))
  wanted = max((names.max() else 0) + 4, narrowest_label)
  label_width = min(wanted, max(width - (end - first) * cell_width, 0))
  Columns { label_width, cell_width, first, end }
}

fn Columns.put_label(self, edit frame: Frame, line: Int, text: Str, style: Style) {
  frame.put(0, line, tui.truncate(text, max(@label_width - 1, 0)), style)
}

fn Columns.put_cell(self, edit frame: Frame, line: Int, cousin: Size, text: Str, style: Style) {
  room = max(@cell_width - 1, 0)
  left = @label_width + (cousin - @first) * @cell_width + 1
  frame.put(left, line, unicode.pad_start(tui.truncate(text, room), room), style)
}

pub fn draw(edit frame: Frame, state: App) {
  columns = fit_columns(state, frame.columns)
  places = state.family.places()
  (first, end) = window(places.size, max(frame.rows - 2, 1), state.row)

  label = if end - first < places.size {
    "Keepsakes {first + 1}-{end} of {places.size}"
  } else {
    "Keepsakes"
  }

  draw_heading(edit frame, 0, columns, state, label)
  for row in first..end {
    draw_keepsake(edit frame, 1 + row - first, columns, state, row, places[row])
  }

  draw_points_left(edit frame, 1 + end - first, columns, state)
}

// Arrows show that there are more cousins to either side.
fn draw_heading(edit frame: Frame, line: Int, columns: Columns, state: App, label: Str) {
  columns.put_label(edit frame, line, label, heading)
  for cousin in columns.first..columns.end {
    name = tui.truncate(state.family.cousins[cousin], max(columns.cell_width - 2, 0))
    more = if cousin + 1 == columns.end and columns.end < state.family.cousins.size {
      "›"
    } else {
      " "
    }

    columns.put_cell(edit frame, line, cousin, name + more, heading)
  }

  if columns.first > 0 { frame.put(columns.label_width, line, "‹", heading) }
}

fn draw_keepsake(
  edit frame: Frame,
  line: Int,
  columns: Columns,
  state: App,
  row: Size,
  place: Place,
) {
  keepsake = state.family.keepsake(place)
  columns.put_label(edit frame, line, "  {keepsake.name}", Style { bold: row == state.row })
  for cousin in columns.first..columns.end {
    points = keepsake.marks[cousin].points
    is_cursor = row == state.row and cousin == state.column
    is_typing = is_cursor and not state.digits.is_empty()
    text = if is_typing { "{state.digits}_" } else if points == 0 { "· " } else { "{points} " }
    columns.put_cell(edit frame, line, cousin, text, Style { reverse: is_cursor })
  }
}

fn draw_points_left(edit frame: Frame, line: Int, columns: Columns, state: App) {
  columns.put_label(edit frame, line, "Points left to spend", muted)
  for cousin in columns.first..columns.end {
    left = state.family.points_left(cousin)
    style = if left == 0 { muted } else { Style { color: :yellow } }
    columns.put_cell(edit frame, line, cousin, "{left} ", style)
  }
}
