// Draws the table of cousins against keepsakes, and below it how each cousin values each share.
// Both scroll to keep the cursor in view.
import unicode
import extra/tui { Frame, Style }
import ./app { App }
import ./envy { Envy }
import ./family { Place, gets_copy }

const heading = Style { bold: true }
const muted = Style { dim: true }
const own_share = Style { color: :green, bold: true }

// Each cousin's column has room for a name of this many cells, or more if the screen has it.
const narrowest_cell = 7
const widest_cell = 12
const narrowest_label = 26
const remark_width = 11

// Where the columns go. A row has a label, and then a cell for each cousin from `first` to `end`.
// Once the lots are divided, it ends with a remark.
data Columns { label_width: Size, cell_width: Size, first: Size, end: Size }

// Returns the range of `count` things to show in `room`, with the cursor near the middle.
fn window(count: Size, room: Size, cursor: Size) -> (Size, Size) {
  first = (cursor - room / 2).clamp(0, max(count - room, 0))
  (first, min(first + room, count))
}

fn fit_columns(state: App, screen_width: Size) -> Columns {
  cousins = state.family.cousins
  longest_cousin = cousins.map(name => tui.display_width(name)).max() else 0
  width = screen_width - if state.family.is_divided() { remark_width } else { 0 }
  room = max(width - narrowest_label, 0)
  even_share = room / max(cousins.size, 1)
  cell_width = min(longest_cousin + 2, even_share).clamp(narrowest_cell, widest_cell)
  (first, end) = window(cousins.size, max(room / cell_width, 1), state.column)

  names = state.family.places().map(place => tui.display_width(state.family.keepsake(place).name))
  wanted = max((names.max() else 0) + 4, narrowest_label)
  label_width = min(wanted, max(width - (end - first) * cell_width, 0))
  Columns { label_width, cell_width, first, end }
}

fn Columns.put_label(self, edit frame: Frame, line: Int, text: Str, style: Style) {
  frame.put(0, line, tui.truncate(text, max(@label_width - 1, 0)), style)
}

fn Columns.put_cell(self, edit frame: Frame, line: Int, cousin: Size, text: Str, style: Style) {
  room = max(@cell_width - 1, 0)
  left = @label_width + (cousin - @first) * @cell_width + 1
  frame.put(left, line, unicode.pad_start(tui.truncate(text, room), room), style)
}

fn Columns.put_remark(self, edit frame: Frame, line: Int, text: Str, style: Style) {
  left = @label_width + (@end - @first) * @cell_width + 2
  frame.put(left, line, tui.truncate(text, max(frame.columns - left, 0)), style)
}

pub fn draw(edit frame: Frame, state: App) {
  columns = fit_columns(state, frame.columns)
  places = state.family.places()

  // The shares get up to half of the rows that the headings and the totals leave.
  judges = min(state.opinions.size, max((frame.rows - 4) / 2, 1))
  shares_height = if judges > 0 { judges + 2 } else { 0 }
  (first, end) = window(places.size, max(frame.rows - 2 - shares_height, 1), state.row)

  label = if end - first < places.size {
    "Keepsakes {first + 1}-{end} of {places.size}"
  } else {
    "Keepsakes"
  }

  draw_heading(edit frame, 0, columns, state, label)
  if judges > 0 { columns.put_remark(edit frame, 0, "Goes to", heading) }
  for row in first..end {
    draw_keepsake(edit frame, 1 + row - first, columns, state, row, places[row])
  }

  draw_points_left(edit frame, 1 + end - first, columns, state)
  if judges > 0 {
    draw_shares(edit frame, 3 + end - first, columns, state, judges)
  }
}

// Arrows show that there are more cousins to either side.
fn draw_heading(edit frame: Frame, line: Int, columns: Columns, state: App, label: Str) {
  columns.put_label(edit frame, line, label, heading)
  for cousin in columns.first..columns.end {
    name = tui.truncate(state.family.cousins[cousin], max(columns.cell_width - 2, 0))
    more = if cousin + 1 == columns.end and columns.end < state.family.cousins.size {
      "›"
    } else {
      " "
    }

    columns.put_cell(edit frame, line, cousin, name + more, heading)
  }

  if columns.first > 0 { frame.put(columns.label_width, line, "‹", heading) }
}

fn draw_keepsake(
  edit frame: Frame,
  line: Int,
  columns: Columns,
  state: App,
  row: Size,
  place: Place,
) {
  lot = state.family.lots[place.lot]
  keepsake = lot.keepsakes[place.at]
  is_picked = state.pick?.lot() == place.lot
  style = Style {
    bold: row == state.row,
    underline: is_picked,
    color: if is_picked { :cyan } else { :usual },
  }

  columns.put_label(
    edit frame,
    line,
    "{bracket(place.at, lot.keepsakes.size)} {keepsake.name}",
    style,
  )
  if lot.holder is some(holder) {
    columns.put_remark(edit frame, line, state.family.cousins[holder], Style { color: :green })
  }

  for cousin in columns.first..columns.end {
    points = keepsake.marks[cousin].points
    number = if points == 0 { "·" } else { "{points}" }
    is_cursor = row == state.row and cousin == state.column
    (text, look) = if is_cursor and not state.entry.is_empty() {
      ("{state.entry}_", Style {})
    } else if lot.holder == cousin {
      ("[{number}]", own_share)
    } else if gets_copy(lot, keepsake, cousin) and (lot.holder is not none or points == 0) {
      // Before a division, every cell with points would have this mark, so it's left off those.
      ("{number}c", Style {})
    } else {
      ("{number} ", Style {})
    }

    columns.put_cell(edit frame, line, cousin, text, Style { ..look, reverse: is_cursor })
  }
}

// The rows of a tied set are joined by a line.
fn bracket(at: Size, count: Size) -> Char {
  if count == 1 { ' ' } else if at == 0 { '┌' } else if at + 1 == count { '└' } else { '│' }
}

fn draw_points_left(edit frame: Frame, line: Int, columns: Columns, state: App) {
  columns.put_label(edit frame, line, "Points left to spend", muted)
  for cousin in columns.first..columns.end {
    left = state.family.points_left(cousin)
    style = if left == 0 { muted } else { Style { color: :yellow } }
    columns.put_cell(edit frame, line, cousin, "{left} ", style)
  }
}

// Envy has a sign as well as a color, for a terminal that has no colors.
table Feeling | sign: Str | remark: Str | color: tui.Color {
  content     | " "       | "no envy"   | :usual
  envious     | "*"       | "envious"   | :yellow
  wronged     | "!"       | "unfair"    | :red
}

fn feeling(found: Envy) -> Feeling {
  match found {
    :content => :content
    :within_one_lot(_) => :envious
    :beyond_one_lot(_) => :wronged
  }
}

fn draw_shares(edit frame: Frame, top: Int, columns: Columns, state: App, room: Size) {
  (first, end) = window(state.opinions.size, room, state.column)
  label = if room < state.opinions.size {
    "Shares, views {first + 1}-{end} of {state.opinions.size}"
  } else {
    "Each share's worth"
  }

  draw_heading(edit frame, top, columns, state, label)
  for judge in first..end {
    line = top + 1 + judge - first
    opinions = state.opinions[judge]
    columns.put_label(edit frame, line, "  to {state.family.cousins[judge]}", Style {})
    for holder in columns.first..columns.end {
      (value, felt) = (opinions[holder].theirs, feeling(opinions[holder].envy))
      if holder == judge {
        columns.put_cell(edit frame, line, holder, "[{value}]", own_share)
      } else {
        columns.put_cell(edit frame, line, holder, "{value}{felt.sign}", Style {
          color: felt.color,
        })
      }
    }

    worst = opinions.map(opinion => feeling(opinion.envy)).max_by(felt => Int(felt))
      else panic("there's a cousin")
    columns.put_remark(edit frame, line, worst.remark, Style { color: worst.color })
  }
}
