// The part of the screen that shows the paper. It scrolls to keep the caret in view.
import extra/tui { Frame, Style }
import ./document { Position, Range }
import ./editor { Editor }
import ./glyphs
import ./grid { Look }
import ./manuscript { Manuscript, Written }

// The cells to the right of each sheet, where its number is written.
const sheet_gap = 3

const faint = Style { dim: true }

// The column at the right edge of the screen, and how many rows are hidden above the top.
pub data Scroll { column: Size = 0, rows: Size = 0 }

fn look_for(height: Int, rows: Size) -> Look {
  if Look.roomy.rows_for(height) <= rows { :roomy } else { :compact }
}

// Returns how far a column's left rule is from the right edge, when `first` is at that edge.
fn reach(column: Size, first: Size, sheet_width: Int, look: Look) -> Int {
  sheets_shown = column / sheet_width - first / sheet_width + 1
  (column - first + 1) * look.pitch + sheets_shown * sheet_gap
}

// Returns the nearest scroll that shows the caret, in a space of this many columns and rows.
pub fn Scroll.following(self, state: Editor, columns: Size, rows: Size) -> Scroll {
  on = state.manuscript.paper
  look = look_for(on.height, rows)
  caret = state.place()

  var first: Size = @column.clamp(max(caret.column - columns / look.pitch, 0), caret.column)
  while first < caret.column and reach(caret.column, first, on.width, look) > columns { first += 1 }

  // Don't hide columns on the right while there's bare desk on the left.
  last = state.manuscript.column_count().round_up(on.width) - 1
  while first > 0 and reach(last, first - 1, on.width, look) <= columns { first -= 1 }

  // A caret in the last square brings the margin into view too, and one in the first the top rule.
  caret_y = look.offset_of(caret.row)
  lowest_y = if caret.row >= on.height - 1 {
    max(look.rows_for(on.height) - 1, caret_y)
  } else {
    caret_y
  }

  most_hidden = min(max(look.rows_for(on.height) - rows, 0), caret_y - 1)
  hidden = max(min(@rows, most_hidden), min(lowest_y + 1 - rows, caret_y))
  Scroll { column: first, rows: hidden }
}

pub fn draw(edit frame: Frame, state: Editor, scroll: Scroll, selection: Range?) {
  manuscript = state.manuscript
  width = manuscript.paper.width
  look = look_for(manuscript.paper.height, frame.rows)
  caret = state.place()
  y = -scroll.rows

  for column in scroll.column..manuscript.column_count().round_up(width) {
    x = frame.columns - reach(column, scroll.column, width, look)
    if x < 0 and column > scroll.column { break }

    if column == scroll.column or column % width == 0 {
      draw_sheet_number(edit frame, x + look.pitch + 1, column / width + 1)
    }

    grid.draw_column(edit frame, x, y, manuscript, column, manuscript.column_count(), look)
    if column < manuscript.column_count() {
      draw_blanks(edit frame, x, y, manuscript, column, look)
    }

    if column < manuscript.column_count() and selection is some(range) {
      draw_selection(edit frame, x, y, manuscript.written_in(column), range, look)
    }

    if column == caret.column {
      frame.cursor =
        (x + (if state.is_caret_in_pair() { 2 } else { 1 }), y + look.offset_of(caret.row))
    }
  }
}

fn draw_sheet_number(edit frame: Frame, x: Int, number: Int) {
  for row, char in "{number}枚目".char_list() {
    frame.put(x, 1 + row, glyphs.of_letter("{char}"), grid.rule_style)
  }
}

fn draw_selection(edit frame: Frame, x: Int, y: Int, written: Written, range: Range, look: Look) {
  for index, square in written.squares {
    start = Position { line: written.line, offset: square.start }
    if start < range.to and range.from < Position { ..start, offset: square.end } {
      glyph = glyphs.of_square(square, written.chars)
      frame.put(x + 1, y + look.offset_of(written.first_row + index), glyph, Style {
        reverse: true,
      })
    }
  }
}

// Shows why squares are empty: the paragraph has ended, or a rule has left them so.
fn draw_blanks(
  edit frame: Frame,
  x: Int,
  y: Int,
  manuscript: Manuscript,
  column: Size,
  look: Look,
) {
  written = manuscript.written_in(column)
  for row in 0..manuscript.paper.height {
    mark: Str = if row < written.first_row {
      "∙ "
    } else if row < written.depth() {
      continue
    } else if not written.ends_paragraph {
      "∙ "
    } else if row == written.depth() and column + 1 < manuscript.column_count() {
      "↲ "
    } else {
      continue
    }

    frame.put(x + 1, y + look.offset_of(row), mark, look.square_style(faint))
  }
}
