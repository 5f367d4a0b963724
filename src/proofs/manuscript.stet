// The rules, for the columns that the screen and the export draw, in terms of the text's
// characters.
part of manuscript

// Where a column's text begins and ends in its paragraph.
spec fn text_start(written: Written) -> Int { written.squares.first()?.start else 0 }
spec fn text_end(written: Written) -> Int { written.squares.last()?.end else 0 }

// The offset in its paragraph at which a square begins, or the paragraph ends.
spec fn offset_of(flow: Flow, square: Int) -> Int { flow.squares.get(square - 1)?.end else 0 }

proof fn column_text(manuscript: Manuscript, number: Size) {
  require number < manuscript.column_count()

  spec here = manuscript.written_in(number)
  spec flow = manuscript.flows[here.line].value
  spec column = flow.columns[number - first_column(manuscript.column_ends, here.line)]
  claim text_start(here) == offset_of(flow, column.start)
    and text_end(here) == offset_of(flow, column.end)
}

// Reading the columns in order gives every character of every paragraph, once and in order.
pub proof fn every_character_is_written_once(manuscript: Manuscript, number: Size) {
  require number < manuscript.column_count()

  spec here = manuscript.written_in(number)
  claim manuscript.document.lines.get(here.line) is some(line)
    and here.chars == line.paragraph.chars
  claim hold_in_order(here.squares, text_start(here), text_end(here))
  claim if number == 0 { here.line == 0 and text_start(here) == 0 }
  claim if here.ends_paragraph { text_end(here) == here.chars.size }
  claim if number + 1 == manuscript.column_count() {
    here.ends_paragraph and here.line + 1 == manuscript.document.lines.size
  } else {
    next = manuscript.written_in(number + 1)
    (next.line, text_start(next))
      == (if here.ends_paragraph { (here.line + 1, 0) } else { (here.line, text_end(here)) })
  }

  column_text(manuscript, number)
  if number + 1 < manuscript.column_count() {
    // The next column begins at the square where this one ends, or in the next paragraph.
    column_text(manuscript, number + 1)
    prove manuscript.written_in(number + 1).line
      == here.line + (if here.ends_paragraph { 1 } else { 0 })
  }
}

// A tab, or a space of any width.
spec fn leaves_no_mark(char: Char) -> Bool {
  char is '\t' | ' ' | '\u{a0}' | '\u{1680}' | '\u{2000}'..='\u{200a}' | '\u{202f}' | '\u{205f}'
    | '\u{3000}'
}

// Nothing else is in the column's squares, or in the lane beside them.
spec fn looks_blank(written: Written) -> Bool {
  every square in written.squares {
    (every at in square.start..square.end {
      written.chars.get(at) is some(char) and leaves_no_mark(char)
    }) and (every char in square.guide.char_list() { leaves_no_mark(char) })
  }
}

// No mark is at an edge that its table forbids.
pub proof fn edges_obey_tables(manuscript: Manuscript, number: Size, index: Size) {
  require number < manuscript.column_count() and index < manuscript.written_in(number).squares.size

  spec here = manuscript.written_in(number)
  spec on = manuscript.paper
  spec square = here.squares[index]
  spec row = here.first_row + index
  spec may_not_start = holds_one_of(on.tables.no_start, square, here.chars)

  // The top square is only left blank for such a mark.
  claim if index == 0 {
    here.first_row == (if may_not_start { 1 } else { 0 })
  }

  // A mark that may not end a column is above the foot, and so are any blank squares after it.
  claim if holds_one_of(on.tables.no_end, square, here.chars) {
    every i in index..here.squares.size {
      if here.squares[i].end == square.end { here.first_row + i < on.height - 1 }
    }
  }

  // Only marks that may not start a column hang, two at most, and only if that was chosen.
  claim if row >= on.height { may_not_start and on.rule is :hang and row < on.height + 2 }

  spec flow = manuscript.flows[here.line].value
  spec column = flow.columns[number - first_column(manuscript.column_ends, here.line)]
  prove every i in index..here.squares.size {
    if here.squares[i].end == square.end { here.squares[i].may_end == square.may_end }
  } by {
    blanks_inherit(flow.squares, here.chars.size, column.start + index, column.start + i)
  }
}

proof fn blanks_inherit(filled: [Square], size: Int, letter: Int, later: Int) {
  require hold_in_order(filled, 0, size) and blanks_follow_letters(filled)
  require 0 <= letter <= later < filled.size
  decreases later
  claim filled[letter].end <= filled[later].end
  claim if filled[later].end == filled[letter].end {
    filled[later].may_end == filled[letter].may_end
  }

  if letter < later { blanks_inherit(filled, size, letter, later - 1) }
}
