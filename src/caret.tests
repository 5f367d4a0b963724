import ./document { Document }
import ./paper { Paper, Rule }

// Returns the column and the row of the caret after these motions from the start, on this paper:
//
//     す さ か あ
//     せ し ・ い
//     そ 。 ・ 12
//     ・ ・ ・ え
fn after(motions: [Motion]) -> (Size, Size) {
  manuscript =
    Manuscript.new(Document.read("あい12えか\nさし。\nすせそ"), Paper { height: 4, width: 2 })
  var caret = Caret {}
  for motion in motions { caret = caret.moved(manuscript, motion) }
  place = manuscript.place_of(caret.position)
  (place.column, place.row)
}

test "down and up go a square at a time, and on to the next column" {
  expect after([:down, :down, :down]) == (0, 3)
  expect after([:foot, :down]) == (1, 0)
  expect after([:left, :up]) == (0, 3)
  expect after([:left, :foot, :down]) == (2, 0)
}

test "left is the next column, and the row is kept through a short one" {
  expect after([:foot, :left]) == (1, 1)
  expect after([:foot, :left, :left]) == (2, 3)
  expect after([:foot, :left, :right]) == (0, 3)
  expect after([:foot, :left, :up, :right]) == (0, 0)
}

test "the caret stops at the ends of the text" {
  expect after([each(Motion.up, Motion.right, Motion.sheet_right)]) == (0, 0)
  expect after([:end, each(Motion.down, Motion.left, Motion.sheet_left)]) == (3, 3)
}

test "the caret can move by sheets, and to either end" {
  expect after([:down, :sheet_left]) == (2, 1)
  expect after([:down, :sheet_left, :sheet_left, :sheet_right]) == (1, 1)
  expect after([:end, :top]) == (3, 0)
  expect after([:end, :start]) == (0, 0)
}

test "in a column whose top square is blank, the caret stops at the first letter" {
  manuscript = Manuscript.new(Document.read("あ\n。いう"), Paper {})
  expect Caret {}.moved(manuscript, :left).position == Position { line: 1 }
}

table Piece            | spelled: Str {
  kana                 | "あいう"
  stop                 | "。"
  opening              | "「"
  number               | "12"
  line_break           | "\n"
  guided               | "｜私《わたし》"
  longer_than_a_column | "｜寿《じゅげむじゅげむごこうのすりきれ》"
}

fn laid_out(pieces: [Piece], rule: Rule) -> Manuscript {
  Manuscript.new(Document.read(pieces.map(piece => piece.spelled).join("")), Paper {
    height: 3,
    rule,
  })
}

test "the caret goes the way that the arrow points" (
  pieces: List<Piece>,
  rule: Rule,
  motions: List<Motion>,
) {
  manuscript = laid_out(pieces, rule)
  var caret = Caret {}
  for motion in motions {
    from = manuscript.place_of(caret.position)
    caret = caret.moved(manuscript, motion)
    to = manuscript.place_of(caret.position)
    expect match motion {
      :down =>
        (to.column, to.row) > (from.column, from.row) or caret.position == manuscript.document.end()
      :up => (to.column, to.row) < (from.column, from.row) or caret.position == Position {}
      :left | :sheet_left => to.column > from.column or from.column == manuscript.column_count() - 1
      :right | :sheet_right => to.column < from.column or from.column == 0
      :top => to.column == from.column and to.row <= min(from.row, 2)
      :foot => to.column == from.column and to.row >= from.row
      :start => to == manuscript.place_of(Position {})
      :end => to.column == manuscript.column_count() - 1
    }
  }
}

test "down visits every letter, and up comes back the same way" (pieces: List<Piece>, rule: Rule) {
  manuscript = laid_out(pieces, rule)
  var caret = Caret {}, visited = List<Position>()
  while caret.position != manuscript.document.end() {
    visited.push(caret.position)
    caret = caret.moved(manuscript, :down)
  }

  letters = manuscript.flows.sum(flow => flow.squares.count(square => not square.is_spacer()))
  expect visited.size == letters + manuscript.flows.size - 1
  for position in visited.reversed() {
    caret = caret.moved(manuscript, :up)
    expect caret.position == position
  }
}
