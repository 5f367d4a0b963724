// What a paragraph's squares should hold. The only code that this shares with the squares module is
// `is_kanji`, so no claim checks which characters are kanji. notation.tests does that.
import ./marks { Tables }
import ./notation { is_kanji }
import ./paragraph { Guide, Paragraph }
import ./squares { Square }

// The squares hold the characters `from..to`, each once and in order.
pub spec fn hold_in_order(squares: [Square], from: Int, to: Int) -> Bool {
  if squares.size == 0 { return from == to }
  squares[0].start == from
    and squares[squares.size - 1].end == to
    and (every square in squares { from <= square.start <= square.end <= to })
    and (every i in 1..squares.size { squares[i - 1].end == squares[i].start })
}

// Whether a square's letter is one of these marks. A letter goes by its first character, and a pair
// by both of its digits.
pub spec fn holds_one_of(marks: Set<Char>, square: Square, chars: [Char]) -> Bool {
  square.start < square.end <= chars.size
    and (marks.has(chars[square.start]) or (square.is_pair and marks.has(chars[square.end - 1])))
}

// A square may be at an edge unless that edge's table has its letter. A blank square may always
// start a column.
pub spec fn follows_tables(square: Square, chars: [Char], tables: Tables) -> Bool {
  square.may_start != holds_one_of(tables.no_start, square, chars)
    and (square.start == square.end or square.may_end != holds_one_of(tables.no_end, square, chars))
}

// Each blank square is tied to a letter before it, and may end a column just if that letter may.
pub spec fn blanks_follow_letters(squares: [Square]) -> Bool {
  every i, square in squares {
    if square.start == square.end {
      i > 0 and square.bond is :guide and square.may_end == squares[i - 1].may_end
    }
  }
}

// What's written in the lane beside these squares.
pub spec fn lane_of(squares: [Square]) -> [u8] { squares.flat_map(square => square.guide.bytes) }

// The squares `first..end` are tied together, and hold the guide's word and at most one square
// more. Just its reading is beside them, and that begins at the first.
pub spec fn carry_guide(squares: [Square], first: Int, end: Int, guide: Guide) -> Bool {
  0 <= first < end <= squares.size
    and guide.start == squares[first].start < squares[first].end
    and squares[end - 1].start <= guide.end <= squares[end - 1].end
    and (every i in first + 1..end { squares[i].bond is not :free })
    and lane_of(squares[first..end]) == guide.reading.bytes
    and squares[first].guide.size > 0
}

pub spec fn is_beside_its_word(guide: Guide, squares: [Square]) -> Bool {
  any first in 0..squares.size {
    any end in 0..=squares.size { carry_guide(squares, first, end, guide) }
  }
}

// A kanji only has letters in its lane if it's in a guided word, so none is given a false reading.
pub spec fn has_no_false_reading(square: Square, source: Paragraph) -> Bool {
  if square.guide.size == 0 or square.start == square.end { return true }
  (source.chars.get(square.start) is some(char) and not is_kanji(char))
    or any guide in source.guides { guide.start <= square.start < guide.end }
}

// The square has no bond and no guide.
pub spec fn is_bare(square: Square) -> Bool { square.bond is :free and square.guide.size == 0 }

// The squares are the same but for their bonds and guides.
pub spec fn is_same_letter(a: Square, b: Square) -> Bool {
  (a.start, a.end, a.is_pair, a.may_start, a.may_end)
    == (b.start, b.end, b.is_pair, b.may_start, b.may_end)
}

// The square is one of these letters, or is a blank that may start a column.
pub spec fn is_blank_or_among(square: Square, letters: [Square]) -> Bool {
  (square.start == square.end and square.may_start)
    or any letter in letters { is_same_letter(square, letter) }
}

// The squares hold one stretch of text in order, and none of them is blank.
pub spec fn are_letters(squares: [Square]) -> Bool {
  (every square in squares { square.start < square.end })
    and (squares.size == 0
      or hold_in_order(squares, squares[0].start, squares[squares.size - 1].end))
}
