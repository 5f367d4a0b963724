// What a well-broken column is, in terms that share no code with the columns module.
import ./columns { Column }
import ./paper { Rule }
import ./squares { Square }

spec fn row_of(column: Column, at: Int) -> Int { column.first_row + at - column.start }

// No forbidden mark is in the top square, or in the bottom one or below it. The top square is only
// left blank for the sake of such a mark.
pub spec fn keeps_edges_clear(squares: [Square], column: Column, height: Int) -> Bool {
  column.end <= squares.size and every at in column.start..column.end {
    (squares[at].may_start or row_of(column, at) > 0)
      and (squares[at].may_end or row_of(column, at) < height - 1)
      and (column.first_row == 0 or not squares[column.start].may_start)
  }
}

// The column could hold the squares up to `end`. Only marks that may not start a column go below
// its foot, two at most, and only if hanging was chosen.
pub spec fn fits(squares: [Square], column: Column, end: Int, height: Int, rule: Rule) -> Bool {
  end <= squares.size
    and row_of(column, end) <= height + (if rule is :hang { 2 } else { 0 })
    and every at in column.start..end {
      (row_of(column, at) < height or not squares[at].may_start)
        and (row_of(column, at) < height - 1 or squares[at].may_end)
    }
}

// A break at `end` obeys the tables, and doesn't part a letter from the rest of its guide.
spec fn obeys_tables(squares: [Square], end: Int) -> Bool {
  if not 0 < end < squares.size { return true }
  squares[end - 1].may_end and squares[end].may_start and squares[end].bond is not :guide
}

// A break at `end` isn't inside a guided word or its guide.
spec fn keeps_word_whole(squares: [Square], end: Int) -> Bool {
  not 0 < end < squares.size or squares[end].bond is :free
}

spec fn is_clean(squares: [Square], end: Int) -> Bool {
  obeys_tables(squares, end) and keeps_word_whole(squares, end)
}

// If any break that fits is clean, the column ends at the last of those. So it hangs all that it
// may, and pushes no more than it must. Failing that, it still obeys the tables if any break does.
pub spec fn has_best_break(squares: [Square], column: Column, height: Int, rule: Rule) -> Bool {
  every end in column.start + 1..=squares.size {
    if fits(squares, column, end, height, rule) {
      (if is_clean(squares, end) { is_clean(squares, column.end) and end <= column.end })
        and (if obeys_tables(squares, end) { obeys_tables(squares, column.end) })
    }
  }
}
