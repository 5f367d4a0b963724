// Breaks a paragraph's squares into columns. The claims use the terms in columns_spec.stet.
import ./columns_spec {
  could_be_column, could_hold, cuts_run_that_fits, is_inside_run, is_run, fits, has_best_break,
  keeps_edges_clear, share_out, spares_runs, wastes_no_square,
}
import ./paper { Height, Rule, max_hanging }
import ./runs
import ./squares { Square }

// A column holds the squares `start..end` of its paragraph, from row `first_row` down. That's 1 if
// no break could keep a forbidden mark from coming first, so that the top square is left blank.
pub data Column { start: Size, end: Size, first_row: Int }
  where start <= end and 0 <= first_row <= 1

// Returns how many rows the column reaches down. It's more than the paper has if marks hang.
pub fn Column.depth(self) -> Int { @first_row + @end - @start }

// Whether a square may be written in this row. Those from `height` on are in the margin.
fn may_be_at(square: Square, row: Int, height: Height, rule: Rule) -> Bool {
  if row < height - 1 { return true }
  if not square.may_end { return false }
  row < height or (rule is :hang and row < height + max_hanging and not square.may_start)
}

fn first_row_for(square: Square) -> Int {
  if square.may_start { 0 } else { 1 }
}

// Returns the end of the most squares that a column from `start` could hold.
fn furthest_end(squares: [Square], start: Size, height: Height, rule: Rule) -> Size {
  require start < squares.size
  claim start < result <= squares.size
  claim every end in start + 1..=squares.size {
    (end <= result) == fits(
      squares,
      Column { start, end, first_row: first_row_for(squares[start]) },
      end,
      height,
      rule,
    )
  }

  first_row = first_row_for(squares[start])
  var end: Size = start + 1
  while end < squares.size and may_be_at(squares[end], first_row + end - start, height, rule) {
    end += 1
  }

  end
}

// What a break does wrong, from the least harm to the most.
type Flaw = clean | splits_word | splits_run | strands_mark | strands_guide

// What a break before the square at `at` does to marks and guides.
fn edge_flaw_at(squares: [Square], at: Size) -> Flaw {
  if at == 0 { return :clean }
  next = squares.get(at) else return :clean
  if next.bond is :guide { return :strands_guide }
  if not next.may_start or not squares[at - 1].may_end { return :strands_mark }
  if next.bond is :word { :splits_word } else { :clean }
}

fn strands_nothing(squares: [Square], at: Size) -> Bool {
  edge_flaw_at(squares, at) is :clean | :splits_word
}

// Whether a column could hold the squares `first..end`, with the marks and guides that cling to
// them.
fn has_room_for(squares: [Square], first: Size, end: Size, height: Height, rule: Rule) -> Bool {
  require first < end <= squares.size
  claim result == could_hold(squares, first, end, height, rule)

  var top = first
  while not strands_nothing(squares, top) {
    if first - top > height { return false }
    top -= 1
  }

  for foot in end..=furthest_end(squares, top, height, rule) {
    if strands_nothing(squares, foot) { return true }
  }

  false
}

fn continues_run(squares: [Square], chars: [Char], at: Size) -> Bool {
  at > 0 and squares.get(at) is some(square) and runs.continues_at(chars, square.start)
}

// Whether a break before `at` is inside a run that a column could hold, with the marks and guides
// that cling to it. Any other run has to be cut somewhere, so moving it would only waste paper.
fn is_in_run_that_fits(
  squares: [Square],
  chars: [Char],
  at: Size,
  height: Height,
  rule: Rule,
) -> Bool {
  claim result == cuts_run_that_fits(squares, chars, at, height, rule)

  if not continues_run(squares, chars, at) { return false }

  // A run may be as long as its paragraph, so look no further than a column reaches.
  var first: Size = at - 1, end: Size = at + 1
  while end - first <= height and continues_run(squares, chars, first) { first -= 1 }
  while end - first <= height and continues_run(squares, chars, end) { end += 1 }
  end - first <= height and has_room_for(squares, first, end, height, rule)
}

fn flaw_at(squares: [Square], chars: [Char], end: Size, height: Height, rule: Rule) -> Flaw {
  if strands_nothing(squares, end) and is_in_run_that_fits(squares, chars, end, height, rule) {
    return :splits_run
  }

  edge_flaw_at(squares, end)
}

// Returns the longest column from `start` among those whose breaks do the least harm.
fn next_column(
  squares: [Square],
  chars: [Char],
  start: Size,
  height: Height,
  rule: Rule,
) -> Column {
  require start < squares.size
  claim result.start == start < result.end <= squares.size
  claim keeps_edges_clear(squares, result, height)
  claim fits(squares, result, result.end, height, rule)
  claim has_best_break(squares, chars, result, height, rule)
  claim wastes_no_square(squares, chars, result, height, rule)
  claim if spares_runs(squares, chars, start, height, rule) {
    spares_runs(squares, chars, result.end, height, rule)
  }

  furthest = furthest_end(squares, start, height, rule)
  var best = furthest, least = flaw_at(squares, chars, furthest, height, rule)
  for end in reverse start + 1..furthest {
    invariant start < best <= furthest and end <= best
    invariant least == flaw_at(squares, chars, best, height, rule)
    invariant every later in end..=furthest {
      Int(flaw_at(squares, chars, later, height, rule))
        >= Int(least) + (if later > best { 1 } else { 0 })
    }

    if least is :clean { break }
    flaw = flaw_at(squares, chars, end, height, rule)
    if Int(flaw) < Int(least) { (best, least) = (end, flaw) }
  }

  Column { start, end: best, first_row: first_row_for(squares[start]) }
}

// An empty paragraph still takes a column.
pub fn break_into_columns(
  squares: [Square],
  chars: [Char],
  height: Height,
  rule: Rule,
) -> List<Column> {
  claim share_out(squares, result)
  claim every column in result { keeps_edges_clear(squares, column, height) }
  claim every column in result { fits(squares, column, column.end, height, rule) }
  claim every column in result { has_best_break(squares, chars, column, height, rule) }
  claim every column in result { wastes_no_square(squares, chars, column, height, rule) }
  claim every column in result { spares_runs(squares, chars, column.end, height, rule) }

  if squares.is_empty() { return [Column { start: 0, end: 0, first_row: 0 }] }

  var columns = List<Column>(), start: Size = 0
  while start < squares.size {
    column = next_column(squares, chars, start, height, rule)
    columns.push(column)
    start = column.end
  }

  columns
}
