// The paper that the text is laid out on, and the rules for its edges.
import ./marks { Tables }

// A column needs a square that's neither its top nor its foot, for a mark that may be at neither.
pub type Height = Int where 3 <= it <= 99
pub type Width = Int where 1 <= it <= 99

// What happens to a mark that would start a column and may not.
pub type Rule =
  | hang  // It's written in the margin below the column before (ぶら下げ).
  | push  // The letter before it moves to the next column too (追い出し).

// A sheet has `width` columns of `height` squares. The usual one has 400 squares.
pub data Paper {
  height: Height = 20,
  width: Width = 20,
  rule: Rule = :hang,
  tables: Tables = Tables.usual(),
}

// The margin has room for 。」 and no more.
pub const max_hanging = 2
