// Breaks a paragraph's squares into columns. The claims use the terms in columns_spec.stet.
import ./columns_spec { fits, has_best_break, keeps_edges_clear, share_out, wastes_no_square }
import ./paper { Height, Rule, max_hanging }
import ./squares { Square }

// A column holds the squares `start..end` of its paragraph, from row `first_row` down. That's 1 if
// no break could keep a forbidden mark from coming first, so that the top square is left blank.
pub data Column { start: Size, end: Size, first_row: Int }
  where start <= end and 0 <= first_row <= 1

// Returns how many rows the column reaches down. It's more than the paper has if marks hang.
pub fn Column.depth(self) -> Int { @first_row + @end - @start }

// Whether a square may be written in this row. Those from `height` on are in the margin.
fn may_be_at(square: Square, row: Int, height: Height, rule: Rule) -> Bool {
  if row < height - 1 { return true }
  if not square.may_end { return false }
  row < height or (rule is :hang and row < height + max_hanging and not square.may_start)
}

// What a break does wrong, from the least harm to the most.
type Flaw = clean | splits_word | strands_mark | strands_guide

fn flaw_at(squares: [Square], end: Size) -> Flaw {
  require 0 < end <= squares.size

  next = squares.get(end) else return :clean
  if next.bond is :guide { return :strands_guide }
  if not next.may_start or not squares[end - 1].may_end { return :strands_mark }
  if next.bond is :word { :splits_word } else { :clean }
}

// Returns the longest column from `start` among those whose breaks do the least harm.
fn next_column(squares: [Square], start: Size, height: Height, rule: Rule) -> Column {
  require start < squares.size
  claim result.start == start < result.end <= squares.size
  claim keeps_edges_clear(squares, result, height)
  claim fits(squares, result, result.end, height, rule)
  claim has_best_break(squares, result, height, rule)
  claim wastes_no_square(squares, result, height)

  first_row = if squares[start].may_start { 0 } else { 1 }
  var best: Size = start + 1, end: Size = start + 1
  while end < squares.size and may_be_at(squares[end], first_row + end - start, height, rule) {
    end += 1
    if Int(flaw_at(squares, end)) <= Int(flaw_at(squares, best)) { best = end }
  }

  Column { start, end: best, first_row }
}

// An empty paragraph still takes a column.
pub fn break_into_columns(squares: [Square], height: Height, rule: Rule) -> List<Column> {
  claim share_out(squares, result)
  claim every column in result { keeps_edges_clear(squares, column, height) }
  claim every column in result { fits(squares, column, column.end, height, rule) }
  claim every column in result { has_best_break(squares, column, height, rule) }
  claim every column in result { wastes_no_square(squares, column, height) }

  if squares.is_empty() { return [Column { start: 0, end: 0, first_row: 0 }] }

  var columns = List<Column>(), start: Size = 0
  while start < squares.size {
    column = next_column(squares, start, height, rule)
    columns.push(column)
    start = column.end
  }

  columns
}
