// Draws columns of the paper, for the screen and for the export.
import extra/tui { Frame, Style }
import ./glyphs
import ./manuscript { Manuscript, Written }
import ./paper { max_hanging }

// A square is two cells wide, between rules, with the lane for guides on its right. That has room
// for two letters beside each square: one above the other, or side by side if rows are scarce.
//
// The export's rules are ASCII, since Japanese fonts draw box characters at double width.
pub table Look | pitch: Int | rows_per_square: Int | side: Str | top: (Str, Str) | between: Str
    | foot: Str | dash: Str {
  roomy   | 6 | 2 | "│" | ("┌", "┐") | "├──┤" | "└──┘" | "─"
  compact | 8 | 1 | "│" | ("┌", "┐") | ""     | "└──┘" | "─"
  export  | 6 | 2 | "|" | ("+", "+") | "+--+" | "+--+" | "-"
}

pub const rule_style = Style { color: :green }
const guide_style = Style { color: :cyan }
const hanging_style = Style { color: :yellow, bold: true }

// Returns how far a square is below its column's top rule.
pub fn Look.offset_of(self, row: Int) -> Int { 1 + row * @rows_per_square }

// Returns the rows that a column takes, with its margin.
pub fn Look.rows_for(self, height: Int) -> Int { @offset_of(height + max_hanging) }

// With no rows to spare for rules, an underline closes each square.
pub fn Look.square_style(self, style: Style) -> Style {
  Style { ..style, underline: self is :compact }
}

// Draws a column with the left end of its top rule at (x, y). From `blank_from` on, it's blank.
pub fn draw_column(
  edit frame: Frame,
  x: Int,
  y: Int,
  manuscript: Manuscript,
  column: Size,
  blank_from: Size,
  look: Look,
) {
  draw_rules(edit frame, x, y, manuscript.paper.height, column % manuscript.paper.width + 1, look)
  if column < blank_from {
    draw_writing(edit frame, x, y, manuscript.written_in(column), manuscript.paper.height, look)
  }
}

fn draw_rules(edit frame: Frame, x: Int, y: Int, height: Int, number: Int, look: Look) {
  label: Text = if number % 5 == 0 { number.zero_pad(2) } else { look.dash.repeat(2) }
  frame.put(x, y, "{look.top.0}{label}{look.top.1}", rule_style)
  for row in 0..height {
    at = y + look.offset_of(row)
    frame.put(x, at, "{look.side}  {look.side}", rule_style)
    frame.put(x + 1, at, "  ", look.square_style(rule_style))
    frame.put(x, at + 1, if row + 1 < height { look.between } else { look.foot }, rule_style)
  }
}

fn draw_writing(edit frame: Frame, x: Int, y: Int, written: Written, height: Int, look: Look) {
  for index, square in written.squares {
    row = written.first_row + index
    at = y + look.offset_of(row)
    glyph = glyphs.of_square(square, written.chars)
    if row < height {
      frame.put(x + 1, at, glyph, look.square_style(Style {}))
    } else {
      // The spaces clear a compact column's foot, which would look like one more square.
      frame.put(x, at, " {glyph} ", hanging_style)
    }

    for slot, letter in glyphs.of_guide(square, is_vertical: look is not :compact) {
      (right, down) = if look is :compact { (2 * slot, 0) } else { (0, slot) }
      frame.put(x + 4 + right, at + down, letter, guide_style)
    }
  }
}
