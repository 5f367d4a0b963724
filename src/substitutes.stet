// Counts the letters that an export draws as 〓, because they're invisible or can't be shown. A 〓
// that was typed isn't one of them.
import unicode
import ./file_names { Format }
import ./glyphs { needs_substitute }
import ./manuscript { Manuscript, Place }
import ./paper { Paper }
import ./paragraph { Paragraph, text_of }
import ./squares { Square }

// This includes the guide beside the square.
fn count_in_square(square: Square, chars: [Char]) -> Int {
  is_letter = not square.is_spacer() and not square.is_pair
  in_guide = unicode.graphemes(square.guide).filter(letter => needs_substitute(letter)).size
  if is_letter and needs_substitute(text_of(chars[square.start..square.end])) {
    in_guide + 1
  } else {
    in_guide
  }
}

fn count_in_paragraph(source: Paragraph, on: Paper) -> Int {
  squares.fill(source, on.tables).sum(square => count_in_square(square, source.chars))
}

pub data Found { count: Int, first: Place }

// Returns none if the sheets have no such letter.
pub fn find_on_sheets(manuscript: Manuscript) -> Found? {
  var count = 0, first: Place? = none
  for column in 0..manuscript.columns_used() {
    written = manuscript.written_in(column)
    for index, square in written.squares {
      count += count_in_square(square, written.chars)
      if count > 0 and first is none { first = Place { column, row: written.first_row + index } }
    }
  }

  Found { count, first: try first }
}

// Only the pages have the title and the author. Those count once, though they head every page.
pub fn count_in_export(manuscript: Manuscript, format: Format) -> Int {
  on_sheets = find_on_sheets(manuscript)?.count else 0
  if format is :text { return on_sheets }

  (title, author) = manuscript.document.titles.paragraphs()
  on_sheets
    + count_in_paragraph(title, manuscript.paper)
    + count_in_paragraph(author, manuscript.paper)
}
