// A document laid out on paper. Columns are numbered from 0 at the right of the first sheet.
part proofs/manuscript

import ./columns { Column, break_into_columns }
import ./columns_spec { fits, has_best_break, keeps_edges_clear, share_out, spares_runs }
import ./document { Change, Document, Line, Position }
import ./paper { Paper }
import ./paragraph { Paragraph }
import ./squares { Square }
import ./squares_spec {
  blanks_follow_letters, follows_tables, has_no_false_reading, hold_in_order, holds_one_of,
  is_beside_its_word,
}
import ./titles { Titles }

// One paragraph's layout.
pub type Flow { pub readonly squares: List<Square>, pub readonly columns: List<Column> }

spec fn is_layout_of(flow: Flow, source: Paragraph, on: Paper) -> Bool {
  hold_in_order(flow.squares, 0, source.chars.size)
    and (every square in flow.squares { follows_tables(square, source.chars, on.tables) })
    and blanks_follow_letters(flow.squares)
    and (every guide in source.guides { is_beside_its_word(guide, flow.squares) })
    and (every square in flow.squares { has_no_false_reading(square, source) })
    and share_out(flow.squares, flow.columns)
    and every column in flow.columns {
      keeps_edges_clear(flow.squares, column, on.height)
        and fits(flow.squares, column, column.end, on.height, on.rule)
        and has_best_break(flow.squares, source.chars, column, on.height, on.rule)
        and spares_runs(flow.squares, source.chars, column.end, on.height, on.rule)
    }
}

fn flow_of(line: Line, on: Paper) -> Frozen<Flow> {
  claim is_layout_of(result.value, line.paragraph, on)

  filled = squares.fill(line.paragraph, on.tables)
  broken = break_into_columns(filled, line.paragraph.chars, on.height, on.rule)
  Frozen.of(Flow { squares: filled, columns: broken })
}

pub type Manuscript {
  // This is shared, since the screen's loop copies it for each key, and the rescuer keeps it.
  pub readonly document: Frozen<Document>,
  pub readonly paper: Paper,
  pub readonly flows: List<Frozen<Flow>>,
  // The number of columns up to the end of each paragraph.
  column_ends: List<Size>,
}
  // An edit lays out only its own paragraphs, and yet the layout is never out of date.
  claim @flows.size == @document.lines.size
  claim every i in 0..@flows.size { @flows[i] == flow_of(@document.lines[i].value, @paper) }
  claim every i in 0..@flows.size {
    is_layout_of(@flows[i].value, @document.lines[i].paragraph, @paper)
  }
  claim count_columns(@column_ends, @flows)

// The number of the first column of a paragraph, given where each one ends.
spec fn first_column(ends: [Size], line: Int) -> Int { ends.get(line - 1) else 0 }

spec fn count_columns(ends: [Size], flows: [Frozen<Flow>]) -> Bool {
  ends.size == flows.size
    and ends.is_sorted()
    and every i in 0..ends.size { ends[i] == first_column(ends, i) + flows[i].columns.size }
}

fn column_ends_of(flows: [Frozen<Flow>]) -> List<Size> {
  claim count_columns(result, flows)

  var ends = List<Size>(), count: Size = 0
  for flow in flows {
    count += flow.columns.size
    ends.push(count)
  }

  ends
}

pub fn Manuscript.new(take text: Document, take on: Paper) -> Manuscript {
  claim result.document.value == text and identical(result.paper, on)

  flows = text.lines.map(line => flow_of(line.value, on))
  column_ends = column_ends_of(flows)
  Manuscript { document: Frozen.of(text), paper: on, flows, column_ends }
}

// Makes the change, and returns the one that undoes it.
pub fn Manuscript.apply(edit self, change: Change) -> Change {
  spec before = (old @document).lines
  claim change.end <= before.size
    and @document.lines == before[..change.first] + change.lines + before[change.end..]
  claim result.end <= @document.lines.size
    and @document.lines[..result.first] + result.lines + @document.lines[result.end..] == before

  undo = @document.edit_value(text => text.apply(change))
  after = @flows.split_off(change.end)
  @flows.truncate(change.first)
  @flows.append(change.lines.map(line => flow_of(line.value, @paper)))
  @flows.append(after)
  @column_ends = column_ends_of(@flows)
  undo
}

// Returns the ones that it had.
pub fn Manuscript.swap_titles(edit self, titles: Titles) -> Titles {
  claim @document.titles == titles and result == (old @document).titles

  // They take no squares.
  claim @document.lines == (old @document).lines and @flows == old @flows

  before = copy @document.titles
  @document.edit_value(text => text.set_titles(titles))
  before
}

pub fn Manuscript.column_count(self) -> Size { @column_ends[@column_ends.size - 1] }

// Empty lines and spaces at the end of the text don't use paper.
pub fn Manuscript.columns_used(self) -> Size {
  // The columns used end with the last one that has writing in it.
  claim result <= @column_count()
  claim every number in result..@column_count() { looks_blank(@written_in(number)) }
  claim result == 0 or not looks_blank(@written_in(result - 1))

  var used = @columns_with_text()
  while used > 0 and @written_in(used - 1).is_blank() { used -= 1 }
  used
}

// Returns the number of columns up to the end of the last paragraph that isn't empty.
fn Manuscript.columns_with_text(self) -> Size {
  claim result <= @column_count()
  claim every number in result..@column_count() { @written_in(number).squares.size == 0 }

  last = @flows.find_last_where(flow => not flow.squares.is_empty()) else return 0
  @column_ends[last]
}

pub fn Manuscript.sheets_used(self) -> Size {
  // The sheets have room for every column, and the last of them isn't blank.
  claim (result - 1) * @paper.width < @columns_used() <= result * @paper.width

  @columns_used().ceil_div(@paper.width)
}

// What's written in one column. `squares` go down from `first_row`, and refer to `chars`.
pub data Written {
  line: Size,
  chars: [Char],
  squares: [Square],
  first_row: Size,
  ends_paragraph: Bool,
}

pub fn Written.depth(self) -> Size { @first_row + @squares.size }

// Unicode counts line separators as spaces too, but they're drawn as 〓.
fn is_space_or_tab(char: Char) -> Bool {
  claim result == leaves_no_mark(char)

  char == '\t' or (char.is_space() and not char.is_unsafe_to_print())
}

fn Written.is_blank(self) -> Bool {
  claim result == looks_blank(self)

  @squares.all(
    square => @chars[square.start..square.end].all(is_space_or_tab)
      and square.guide.char_list().all(is_space_or_tab)
  )
}

spec fn is_column_of(written: Written, flow: Flow, index: Int) -> Bool {
  flow.columns.get(index) is some(column)
    and column.end <= flow.squares.size
    and written.squares == flow.squares[column.start..column.end]
    and written.first_row == column.first_row
}

pub fn Manuscript.written_in(self, number: Size) -> Written {
  require number < @column_count()
  claim never panics
  claim result.line < @flows.size
  claim first_column(@column_ends, result.line) <= number < @column_ends[result.line]
  claim result.chars == @document.lines[result.line].paragraph.chars
  claim result.ends_paragraph == (number + 1 == @column_ends[result.line])
  claim is_column_of(
    result,
    @flows[result.line].value,
    number - first_column(@column_ends, result.line),
  )

  line = @column_ends.partition_point(end => end <= number)
  flow = @flows[line]
  column = flow.columns[flow.columns.size - (@column_ends[line] - number)]
  Written {
    line,
    chars: @document.lines[line].paragraph.chars,
    squares: @flows[line].squares[column.start..column.end],
    first_row: column.first_row,
    ends_paragraph: number + 1 == @column_ends[line],
  }
}

pub data Place { column: Size, row: Size }

// Returns the place as a writer would count it, from 1.
pub fn Place.name_on(self, on: Paper) -> Text {
  "sheet {@column / on.width + 1} col {@column % on.width + 1} sq {@row + 1}"
}

// Returns the place of the character after this position. The end of a paragraph is just below its
// last square, even if that's in the margin.
pub fn Manuscript.place_of(self, position: Position) -> Place {
  flow = @flows[position.line]
  square = flow.squares.partition_point(each => each.end <= position.offset)
  index = min(flow.columns.partition_point(column => column.end <= square), flow.columns.size - 1)
  column = flow.columns[index]
  Place {
    column: @column_ends[position.line] - flow.columns.size + index,
    row: column.first_row + square - column.start,
  }
}
