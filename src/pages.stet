// The manuscript as pages of HTML, to print from a browser. The browser breaks no column: each
// letter is put where the layout has it.
import markup
import unicode
import ./cover { Block }
import ./manuscript { Manuscript }
import ./page_glyphs { Printed, printed_letter, printed_square }
import ./page_layout { Box, Grid, Orientation, SheetLayout }
import ./paper { Paper }
import ./paragraph { Paragraph, text_of }
import ./squares { Square }

const style: Html = embed "pages_style.html"

// A page that's exactly as tall as the paper may be rounded up, and spill onto a blank one.
const page_slack = 500

const thickest_rule = 200

fn mm(micrometers: Int) -> F64 { F64(micrometers) / 1000.0 }

// The style makes a letter's box 1.25 em each way.
fn font_size(side: Int) -> F64 { mm(side * 4 / 5) }

fn letter_in(box: Box, letter: Printed) -> Html {
  "<span class='{letter.stance}' style='left:{mm(box.left)}mm;top:{mm(box.top)}mm'>{letter.text}</span>"
}

// The guides come after the letters, so that a word can be searched for and copied.
fn column_on(grid: Grid, column: Int, first_row: Int, held: [Square], chars: [Char]) -> Html {
  var letters: Html = "", guides: Html = ""
  for index, square in held {
    row = first_row + index
    if not square.is_spacer() {
      letters.add(letter_in(grid.square(column, row), printed_square(square, chars)))
    }

    for slot, letter in unicode.graphemes(square.guide).list() {
      guides.add(letter_in(grid.beside(column, row, slot), printed_letter(letter)))
    }
  }

  """
    <div style='font-size:{font_size(grid.side())}mm'>{letters}</div><div style='font-size:{font_size(grid.lane)}mm'>{guides}</div>

    """
}

fn rules(layout: SheetLayout, on: Paper) -> Html {
  grid = layout.grid
  left = grid.square(on.width - 1, 0).left
  (width, height) = (grid.right - left, on.height * grid.side())
  var path = "M{left} {grid.top}h{width}M{left} {grid.top + height}h{width}"
  path.add("M{grid.right} {grid.top}v{height}")
  for column in 0..on.width {
    first = grid.square(column, 0)
    path.add("M{first.left} {first.top}v{height}M{first.right()} {first.top}v{height}")
    for row in 1..on.height {
      path.add("M{first.left} {grid.square(column, row).top}h{first.width}")
    }
  }

  """
    <svg viewBox='0 0 {layout.orientation.width} {layout.orientation.height - page_slack}'>
    <path stroke-width='{min(thickest_rule, grid.lane / 10)}' d='{path}'/>
    </svg>
    """
}

fn paragraph_in(box: Box, class: Str, size: Int, text: Str) -> Html {
  "<p class='{class}' style='left:{mm(box.left)}mm;top:{mm(box.top)}mm;width:{mm(box.width)}mm;font-size:{mm(size)}mm'>{text}</p>"
}

fn page(orientation: Orientation, contents: Html) -> Html {
  """
    <section style='width:{mm(orientation.width)}mm;height:{mm(orientation.height - page_slack)}mm'>
    {contents}</section>

    """
}

fn writing_on(grid: Grid, manuscript: Manuscript, sheet: Size, columns_used: Size) -> Html {
  first = sheet * manuscript.paper.width
  var columns: Html = ""
  for number in first..min(first + manuscript.paper.width, columns_used) {
    written = manuscript.written_in(number)
    columns.add(column_on(grid, number - first, written.first_row, written.squares, written.chars))
  }

  columns
}

fn block_of(block: Block, chars: [Char]) -> Html {
  var columns: Html = ""
  for index, column in block.columns {
    held = block.squares[column.start..column.end]
    columns.add(column_on(block.grid, index, column.first_row, held, chars))
  }

  columns
}

fn cover_page(orientation: Orientation, manuscript: Manuscript) -> Html {
  on = manuscript.paper
  (title, author) = manuscript.document.titles.paragraphs()
  layout = cover.lay_out(orientation, title, author, on.tables)
  count: Text = "{on.height * on.width}字詰め原稿用紙 {manuscript.sheets_used()}枚"
  page(orientation, Html.join([
    block_of(layout.title, title.chars),
    block_of(layout.author, author.chars),
    paragraph_in(layout.count, "count", cover.count_font, count),
  ]))
}

// Returns a title or an author as one line of print, without its guides.
fn without_guides(source: Paragraph, on: Paper) -> Text {
  var line = ""
  for square in squares.fill(source, on.tables) {
    if square.is_spacer() { continue }
    held = text_of(source.chars[square.start..square.end])
    line.add(if square.is_pair { held } else { printed_letter(held).text })
  }

  line
}

fn heading_titles(box: Box, title: Str, author: Str) -> Html {
  gap = if title.is_empty() or author.is_empty() { "" } else { "\u{3000}\u{3000}" }
  line = "{title}{gap}{author}"
  if line.is_empty() { return "" }
  paragraph_in(box, "titles", page_layout.font_to_fit(line.char_count(), box), line)
}

fn head(orientation: Orientation, title: Str) -> Html {
  paper_size: Html = match orientation {
    :landscape => "<style>@page \{ size: A4 landscape; margin: 0 \}</style>"
    :portrait => "<style>@page \{ size: A4 portrait; margin: 0 \}</style>"
  }

  """
    <!doctype html>
    <html lang='ja'>
    <meta charset='utf-8'>
    <title>{if title.is_empty() { "原稿" } else { title }}</title>
    {paper_size}
    {style}
    """
}

pub type NoSheets {}

pub const no_sheets_reason: LogLine = "nothing is written on the sheets"

pub fn html(manuscript: Manuscript) -> Html {
  claim fails == (manuscript.sheets_used() == 0)

  count = manuscript.sheets_used()
  if count == 0 { fail NoSheets {} }

  layout = page_layout.sheet_layout(manuscript.paper)
  ruled = rules(layout, manuscript.paper)
  number_box = layout.number_box(count)
  (title, author) = manuscript.document.titles.paragraphs()
  plain_title = without_guides(title, manuscript.paper)
  heading =
    heading_titles(layout.titles_box(count), plain_title, without_guides(author, manuscript.paper))

  columns_used = manuscript.columns_used()
  var out = head(layout.orientation, plain_title)
  if not manuscript.document.titles.is_empty() {
    out.add(cover_page(layout.orientation, manuscript))
  }

  for sheet in 0..count {
    number = paragraph_in(number_box, "number", page_layout.heading_font, "{sheet + 1} / {count}")
    writing = writing_on(layout.grid, manuscript, sheet, columns_used)
    out.add(page(layout.orientation, "{heading}\n{number}\n{ruled}\n{writing}"))
  }

  out
}
