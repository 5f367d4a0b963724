// What the screen shows: the paper, and one line below it.
import unicode
import extra/term_ui as ui
import extra/tui { Style }
import ./app { App }
import ./desk
import ./document { Range }
import ./file_names { Files }
import ./help
import ./keys
import ./manuscript { Manuscript }
import ./notice { Notice }

const bar_style = Style { reverse: true }
const prompt_style = Style { color: :yellow, reverse: true }

// This runs again after every key, so the text changes only inside a handler.
pub fn show(edit state: App, files: Files) {
  if state.mode is :reading_help {
    help.show(state.editor.manuscript.paper.tables)
  } else {
    show_paper(edit state)
  }

  match state.mode {
    :writing => if state.notice is some(shown) { notice_bar(shown) } else { status_line(state) }
    :editing_guide(word) => guide_input(edit state, word)
    :editing_title => title_input(edit state)
    :editing_author => author_input(edit state)
    :reading_help => {}
    :choosing_paper => bar(paper_prompt(state.editor.manuscript))
    :confirming_quit => bar("Unsaved changes.  ^S save and quit  ^D discard and quit  Esc go back")
    :confirming_overwrite =>
      bar("Not saved: the file was changed elsewhere.  ^O overwrite it  Esc go back")
  }

  ui.intercept_keys(event => keys.handle(edit state, event, files))
}

fn show_paper(edit state: App) {
  ui.with_size((columns, rows) => {
    state.scroll = state.scroll.following(state.editor, columns, rows)
    selection = if state.mode is :editing_guide(word) { word } else { state.editor.selection() }
    ui.canvas((edit frame) => desk.draw(edit frame, state.editor, state.scroll, selection))
  })
}

fn bar(message: Str) {
  ui.row(style: prompt_style, () => ui.label(" {message}", width: :fill))
}

fn notice_bar(shown: Notice) {
  ui.with_size(height: :auto, (columns, _) => {
    // The bar begins with a space.
    fitted = shown.fitted(max(columns - 1, 0))
    for line in fitted.above { ui.text(line, style: prompt_style) }
    bar(fitted.line)
  })
}

// Returns true when Enter is pressed.
fn ask(name: Str, edit answer: Text, placeholder: Str) -> Bool {
  var is_accepted = false
  ui.row(gap: 1, () => {
    ui.label(" {name} ", style: prompt_style)
    is_accepted = ui.text_input(name, edit answer, placeholder)
  })

  is_accepted
}

fn guide_input(edit state: App, word: Range) {
  if ask("Guide", edit state.typed_reading, "type the reading and Enter. Empty removes it") {
    state.editor.set_guide(word, unicode.trim(state.typed_reading))
    state.mode = :writing
  }
}

fn title_input(edit state: App) {
  if ask("Title", edit state.typed_title, "type the title and Enter. It may be empty") {
    state.mode = :editing_author
  }
}

fn author_input(edit state: App) {
  if ask("Author", edit state.typed_author, "type your name and Enter. It may be empty") {
    state.editor.set_titles(state.typed_title, state.typed_author)
    state.mode = :writing
  }
}

fn paper_prompt(manuscript: Manuscript) -> Text {
  on = manuscript.paper
  used = manuscript.sheets_used().with_noun("sheet", "sheets")
  "↑↓ {on.height} squares  ←→ {on.width} columns  Tab {on.rule.name}  Enter done | {used}"
}

fn status_line(state: App) {
  manuscript = state.editor.manuscript
  on = manuscript.paper
  place = state.editor.place().name_on(on)
  used = manuscript.sheets_used().with_noun("sheet", "sheets")
  ui.row(style: bar_style, () => {
    ui.label(" {if state.is_modified() { "*" } else { "" }}{state.name}", width: :fill)
    ui.label(" {place} | {on.height}x{on.width} {on.rule.name} | {used} | ^G help ")
  })
}
