// Moves the caret by what's on the paper: down a column, and left to the next one.
import ./document { Position }
import ./manuscript { Manuscript }

pub type Motion = up | down | left | right | top | foot | sheet_left | sheet_right | start | end

// While the caret moves sideways, `goal_row` is the row that it set out from, so that passing
// through a short column doesn't leave it higher up.
pub data Caret { position: Position = Position {}, goal_row: Size? = none }

// A row of a column where the caret can rest.
data Stop { row: Size, position: Position }

// A column that only makes room for a very long guide has none.
fn stops_in(manuscript: Manuscript, column: Size) -> List<Stop> {
  written = manuscript.written_in(column)
  var stops = List<Stop>()
  for index, square in written.squares {
    if square.is_spacer() { continue }
    position = Position { line: written.line, offset: square.start }
    stops.push(Stop { row: written.first_row + index, position })
  }

  if written.ends_paragraph {
    stops.push(Stop {
      row: written.depth(),
      position: manuscript.document.end_of_line(written.line),
    })
  }

  stops
}

// Returns the stops of the first column that has any, looking from `column` in steps of `step`.
// There are none past either end of the text.
fn stops_from(manuscript: Manuscript, column: Int, step: Int) -> List<Stop> {
  var at = column
  while 0 <= at < manuscript.column_count() {
    stops = stops_in(manuscript, at)
    if not stops.is_empty() { return stops }
    at += step
  }

  []
}

// Moves this many columns to the left, or as far as the text goes.
fn Caret.across(self, manuscript: Manuscript, columns: Int) -> Caret {
  here = manuscript.place_of(@position)
  target = (here.column + columns).clamp(0, manuscript.column_count() - 1)
  if target == here.column { return self }

  goal_row = @goal_row else here.row
  stops = stops_from(manuscript, target, columns.sign())
  stop = stops.last_where(each => each.row <= goal_row) else stops.first() else return self
  Caret { position: stop.position, goal_row }
}

pub fn Caret.moved(self, manuscript: Manuscript, motion: Motion) -> Caret {
  here = manuscript.place_of(@position)
  stops = stops_in(manuscript, here.column)
  next = stops_from(manuscript, here.column + 1, 1)
  previous = stops_from(manuscript, here.column - 1, -1)

  stop = match motion {
    :down => stops.first_where(each => each.row > here.row) else next.first()
    :up => stops.last_where(each => each.row < here.row) else previous.last()
    :top => stops.first()
    :foot => stops.last()
    :left => return @across(manuscript, 1)
    :right => return @across(manuscript, -1)
    :sheet_left => return @across(manuscript, manuscript.paper.width)
    :sheet_right => return @across(manuscript, -manuscript.paper.width)
    :start => return Caret {}
    :end => return Caret { position: manuscript.document.end() }
  }

  Caret { position: stop?.position else @position }
}
