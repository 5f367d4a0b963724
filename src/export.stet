// The manuscript as it's delivered: a report of the sheets used, and then each sheet as text.
import extra/tui { Frame }
import ./grid { Look }
import ./manuscript { Manuscript }
import ./substitutes

data Tally { characters: Int = 0, hanging: Int = 0, pushed: Int = 0, blank_tops: Int = 0 }

fn tally_of(sheets: Manuscript) -> Tally {
  var tally = Tally {}
  for column in 0..sheets.columns_used() {
    written = sheets.written_in(column)
    tally.characters += written.squares.count(square => not square.is_spacer())
    tally.characters += written.squares.count(square => square.is_pair)
    tally.hanging += max(written.depth() - sheets.paper.height, 0)
    if written.depth() < sheets.paper.height and not written.ends_paragraph { tally.pushed += 1 }
    tally.blank_tops += written.first_row
  }

  tally
}

fn report(sheets: Manuscript) -> Text {
  on = sheets.paper
  tally = tally_of(sheets)
  """
    Sheets used: {sheets.sheets_used()}
    Paper: {on.height} squares x {on.width} columns ({on.height * on.width}字詰め)
    Rule: {on.rule.name}
    Columns used: {sheets.columns_used()}
    Characters: {tally.characters}
    Marks hanging in the margin: {tally.hanging}
    Columns ended early to push a mark or keep a word whole: {tally.pushed}
    Top squares left blank where no break could help: {tally.blank_tops}

    """
}

fn sheet_text(sheets: Manuscript, sheet: Size, columns_used: Size) -> Text {
  look = Look.export
  width = sheets.paper.width
  var frame = Frame.new((width * look.pitch, look.rows_for(sheets.paper.height)))
  for index in 0..width {
    grid.draw_column(
      edit frame,
      (width - 1 - index) * look.pitch,
      0,
      sheets,
      sheet * width + index,
      columns_used,
      look,
    )
  }

  frame.text().trim_end()
}

// A form feed before each sheet puts it on a page of its own when it's printed.
pub fn text(sheets: Manuscript) -> Text {
  var out = report(sheets)
  if substitutes.find_on_sheets(sheets) is some(found) {
    out.add("Drawn as 〓: {found.count} (first at {found.first.name_on(sheets.paper)})\n")
  }

  count = sheets.sheets_used()
  columns_used = sheets.columns_used()
  for sheet in 0..count {
    out.add("\x0c\nSheet {sheet + 1} of {count}\n{sheet_text(sheets, sheet, columns_used)}\n")
  }

  out
}
