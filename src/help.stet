// The page that lists the keys, and the tables that are in force.
import extra/term_ui as ui
import extra/tui { Style }
import ./marks { Tables }
import ./paragraph { text_of }

const heading = Style { color: :green, bold: true }

const key_list = """
  ↓ ↑        next, previous square      ^R   add or change a guide
  ← →        next, previous column      ^P   change the grid or the rule
  Home End   top, foot of the column    ^E   export the sheets
  PgDn PgUp  next, previous sheet       ^S   save
  ^Home ^End start, end of the text     ^Q   quit
  Shift      select while moving        ^X ^C ^V  cut, copy, paste
  Tab        full-width space           ^Z ^Y     undo, redo
  ^T         title and author           ^W   export pages to print
  """

pub fn show(tables: Tables) {
  ui.panel("Help (Esc goes back)", height: :fill, () => ui.scroll("help", () => {
    ui.text(key_list)
    ui.label("")
    ui.label("May not start a column (行頭禁則)", style: heading)
    ui.text(text_of(tables.no_start.keys()))
    ui.label("")
    ui.label("May not end a column (行末禁則)", style: heading)
    ui.text(text_of(tables.no_end.keys()))
    ui.label("")
    ui.text("On the paper, ↲ ends a paragraph, and ∙ is a square that a rule left blank.")
  }))
}
