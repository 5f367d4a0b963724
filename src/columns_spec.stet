// What a well-broken column is. The only code that this shares with the columns module is
// `runs.continues_at`, so no claim checks which characters make a run. runs.tests does that.
import ./columns { Column }
import ./paper { Rule }
import ./runs
import ./squares { Square }

spec fn row_of(column: Column, at: Int) -> Int { column.first_row + at - column.start }

// No forbidden mark is in the top square, or in the bottom one or below it. The top square is only
// left blank for the sake of such a mark.
pub spec fn keeps_edges_clear(squares: [Square], column: Column, height: Int) -> Bool {
  column.end <= squares.size and every at in column.start..column.end {
    (squares[at].may_start or row_of(column, at) > 0)
      and (squares[at].may_end or row_of(column, at) < height - 1)
      and (column.first_row == 0 or not squares[column.start].may_start)
  }
}

// The column could hold the squares up to `end`. Only marks that may not start a column go below
// its foot, two at most, and only if hanging was chosen.
pub spec fn fits(squares: [Square], column: Column, end: Int, height: Int, rule: Rule) -> Bool {
  end <= squares.size
    and row_of(column, end) <= height + (if rule is :hang { 2 } else { 0 })
    and every at in column.start..end {
      (row_of(column, at) < height or not squares[at].may_start)
        and (row_of(column, at) < height - 1 or squares[at].may_end)
    }
}

// A break at `end` doesn't part a letter from the rest of its guide.
spec fn keeps_guide_with_letter(squares: [Square], end: Int) -> Bool {
  not 0 < end < squares.size or squares[end].bond is not :guide
}

// It obeys the tables too.
spec fn obeys_tables(squares: [Square], end: Int) -> Bool {
  if not 0 < end < squares.size { return true }
  squares[end - 1].may_end and squares[end].may_start and keeps_guide_with_letter(squares, end)
}

// A break at `at` falls between two characters of one run.
pub spec fn is_inside_run(squares: [Square], chars: [Char], at: Int) -> Bool {
  0 < at < squares.size and runs.continues_at(chars, squares[at].start)
}

// The squares `first..end` are the whole of one run.
pub spec fn is_run(squares: [Square], chars: [Char], first: Int, end: Int) -> Bool {
  not is_inside_run(squares, chars, first)
    and not is_inside_run(squares, chars, end)
    and every at in first + 1..end { is_inside_run(squares, chars, at) }
}

// The squares `start..end` could be a column of their own, and both of its breaks obey the tables.
pub spec fn could_be_column(
  squares: [Square],
  start: Int,
  end: Int,
  height: Int,
  rule: Rule,
) -> Bool {
  0 <= start < end <= squares.size
    and obeys_tables(squares, start)
    and obeys_tables(squares, end)
    and fits(
      squares,
      Column { start, end, first_row: if squares[start].may_start { 0 } else { 1 } },
      end,
      height,
      rule,
    )
}

// Such a column could have the squares `first..end` in it.
pub spec fn could_hold(squares: [Square], first: Int, end: Int, height: Int, rule: Rule) -> Bool {
  any top in 0..=first {
    any foot in end..=squares.size { could_be_column(squares, top, foot, height, rule) }
  }
}

// A break at `at` cuts a run that has no more squares than a column, and that one could hold.
pub spec fn cuts_run_that_fits(
  squares: [Square],
  chars: [Char],
  at: Int,
  height: Int,
  rule: Rule,
) -> Bool {
  any first in 0..at {
    any end in at + 1..=squares.size {
      is_run(squares, chars, first, end)
        and end - first <= height
        and could_hold(squares, first, end, height, rule)
    }
  }
}

// A break at `end` obeys the tables, and cuts no such run.
spec fn keeps_runs(squares: [Square], chars: [Char], end: Int, height: Int, rule: Rule) -> Bool {
  obeys_tables(squares, end) and not cuts_run_that_fits(squares, chars, end, height, rule)
}

// It isn't inside a guided word, either.
spec fn is_clean(squares: [Square], chars: [Char], end: Int, height: Int, rule: Rule) -> Bool {
  keeps_runs(squares, chars, end, height, rule)
    and (not 0 < end < squares.size or squares[end].bond is :free)
}

// The break at `end` has one of those four merits that the one at `other` lacks.
spec fn is_better(
  squares: [Square],
  chars: [Char],
  end: Int,
  other: Int,
  height: Int,
  rule: Rule,
) -> Bool {
  (is_clean(squares, chars, end, height, rule)
      and not is_clean(squares, chars, other, height, rule))
    or (keeps_runs(squares, chars, end, height, rule)
      and not keeps_runs(squares, chars, other, height, rule))
    or (obeys_tables(squares, end) and not obeys_tables(squares, other))
    or (keeps_guide_with_letter(squares, end) and not keeps_guide_with_letter(squares, other))
}

// No break that fits is better than the column's, and every later one is worse. That leaves just
// one place where it can end, so it hangs all that it may, and pushes no more than it must.
pub spec fn has_best_break(
  squares: [Square],
  chars: [Char],
  column: Column,
  height: Int,
  rule: Rule,
) -> Bool {
  every end in column.start + 1..=squares.size {
    if fits(squares, column, end, height, rule) {
      not is_better(squares, chars, end, column.end, height, rule)
        and (end <= column.end or is_better(squares, chars, column.end, end, height, rule))
    }
  }
}

// No paper is wasted: a column only stops short of its foot if its paragraph ends there, or for the
// sake of a mark, a guide or a run that fits a column, just where its foot would be.
pub spec fn wastes_no_square(
  squares: [Square],
  chars: [Char],
  column: Column,
  height: Int,
  rule: Rule,
) -> Bool {
  foot = column.start + height - 1 - column.first_row
  if column.end > foot or column.end == squares.size { return true }
  (squares.get(foot) is some(last) and not last.may_end)
    or (squares.get(foot + 1) is some(next) and (not next.may_start or next.bond is not :free))
    or cuts_run_that_fits(squares, chars, foot + 1, height, rule)
}

// The squares `top..foot` could be a column of their own without cutting any run, however long.
pub spec fn is_phrase(
  squares: [Square],
  chars: [Char],
  top: Int,
  foot: Int,
  height: Int,
  rule: Rule,
) -> Bool {
  could_be_column(squares, top, foot, height, rule)
    and not is_inside_run(squares, chars, top)
    and not is_inside_run(squares, chars, foot)
}

// A break at `at` doesn't cut a run that fits a column, if there's any such way to leave it whole.
// This says nothing of how breaks are ranked.
pub spec fn spares_runs(
  squares: [Square],
  chars: [Char],
  at: Int,
  height: Int,
  rule: Rule,
) -> Bool {
  every first in 0..at {
    every end in at + 1..=squares.size {
      every top in 0..=first {
        every foot in end..=squares.size {
          not (is_run(squares, chars, first, end)
            and end - first <= height
            and is_phrase(squares, chars, top, foot, height, rule))
        }
      }
    }
  }
}

// Every square is in exactly one column, in order. An empty paragraph has one empty column.
pub spec fn share_out(squares: [Square], columns: [Column]) -> Bool {
  columns.size > 0
    and columns[0].start == 0
    and columns[columns.size - 1].end == squares.size
    and (every i in 1..columns.size { columns[i - 1].end == columns[i].start })
    and every column in columns {
      column.end <= squares.size and (column.start < column.end or squares.size == 0)
    }
}
