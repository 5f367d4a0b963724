// Reads back what was drawn in a frame's cells, on the screen or in the text export.
import unicode
import extra/tui

// How wide the letters are to whoever reads them.
pub type Font =
  | terminal
  // Only ASCII is narrow, as in the Japanese fonts that an export is read in.
  | japanese

fn width_of(letter: Str, font: Font) -> Int {
  match font {
    :terminal => tui.display_width(letter)
    :japanese => letter.char_list().sum(char => if Int(char) < 128 { 1 } else { 2 })
  }
}

// Returns the letters that begin in this many cells of row `y`, from cell `x` on.
pub fn text_at(rows: [Str], x: Int, y: Int, cells: Int, font: Font = :terminal) -> Text {
  var at = 0, found = ""
  for letter in unicode.graphemes(rows.get(y) else "") {
    if x <= at < x + cells { found.add(letter) }
    at += width_of(letter, font)
  }

  found
}
