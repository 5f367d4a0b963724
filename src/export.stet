// The manuscript as it's delivered: a report of the sheets used, and then each sheet as text.
import extra/tui { Frame }
import ./grid { Look }
import ./manuscript { Manuscript }
import ./substitutes

data Tally { characters: Int = 0, hanging: Int = 0, pushed: Int = 0, blank_tops: Int = 0 }

fn tally_of(manuscript: Manuscript) -> Tally {
  var tally = Tally {}
  for column in 0..manuscript.columns_used() {
    written = manuscript.written_in(column)
    tally.characters += written.squares.count(square => not square.is_spacer())
    tally.characters += written.squares.count(square => square.is_pair)
    tally.hanging += max(written.depth() - manuscript.paper.height, 0)
    if written.depth() < manuscript.paper.height and not written.ends_paragraph {
      tally.pushed += 1
    }

    tally.blank_tops += written.first_row
  }

  tally
}

fn report(manuscript: Manuscript) -> Text {
  on = manuscript.paper
  tally = tally_of(manuscript)
  """
    Sheets used: {manuscript.sheets_used()}
    Paper: {on.height} squares x {on.width} columns ({on.height * on.width}字詰め)
    Rule: {on.rule.name}
    Columns used: {manuscript.columns_used()}
    Characters: {tally.characters}
    Marks hanging in the margin: {tally.hanging}
    Columns ended early to push a mark or keep a word whole: {tally.pushed}
    Top squares left blank where no break could help: {tally.blank_tops}

    """
}

fn sheet_text(manuscript: Manuscript, sheet: Size, columns_used: Size) -> Text {
  look = Look.export
  width = manuscript.paper.width
  var frame = Frame.new((width * look.pitch, look.rows_for(manuscript.paper.height)))
  for index in 0..width {
    grid.draw_column(
      edit frame,
      (width - 1 - index) * look.pitch,
      0,
      manuscript,
      sheet * width + index,
      columns_used,
      look,
    )
  }

  frame.text().trim_end()
}

// A form feed before each sheet puts it on a page of its own when it's printed.
pub fn text(manuscript: Manuscript) -> Text {
  var out = report(manuscript)
  if substitutes.find_on_sheets(manuscript) is some(found) {
    out.add("Drawn as 〓: {found.count} (first at {found.first.name_on(manuscript.paper)})\n")
  }

  count = manuscript.sheets_used()
  columns_used = manuscript.columns_used()
  for sheet in 0..count {
    out.add("\x0c\nSheet {sheet + 1} of {count}\n{sheet_text(manuscript, sheet, columns_used)}\n")
  }

  out
}
