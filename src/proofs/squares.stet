part of squares

proof fn char_counts_add_up(text: [u8], at: Int) {
  require 0 <= at <= text.size
  claim text.char_count() == text[..at].char_count() + text[at..].char_count()
}

proof fn bare_lane(squares: [Square]) {
  require every square in squares { square.guide.size == 0 }
  claim lane_of(squares).size == 0
}

proof fn lane_splits(squares: [Square], at: Int) {
  require 0 <= at <= squares.size
  claim lane_of(squares) == lane_of(squares[..at]) + lane_of(squares[at..])
}

// Writing beside a square that has no guide after it adds to the end of the lane.
proof fn lane_grows(before: [Square], after: [Square], at: Int, added: [u8]) {
  require 0 <= at < before.size and after.size == before.size
  require every i in 0..at { after[i] == before[i] }
  require after[at].guide.bytes == before[at].guide.bytes + added
  require every i in at + 1..before.size { before[i].guide.size == 0 and after[i].guide.size == 0 }
  claim lane_of(after) == lane_of(before) + added

  lane_splits(before, at + 1)
  lane_splits(after, at + 1)
  prove after[..at] == before[..at]
}

proof fn stays_beside(guide: Guide, a: [Square], b: [Square]) {
  require is_beside_its_word(guide, a) or is_beside_its_word(guide, b)
  claim is_beside_its_word(guide, a + b)
}
