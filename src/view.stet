// What the screen shows, and what each key does.
import extra/term_ui as ui
import extra/tui { Key, Style }
import ./app { App }
import ./caret { Motion }
import ./desk

const bar_style = Style { reverse: true }

// This runs again after every key, so the text changes only inside a handler.
pub fn show(edit state: App) {
  ui.with_size((columns, rows) => {
    state.scroll = state.scroll.following(state.editor, columns, rows)
    ui.canvas((edit frame) => desk.draw(edit frame, state.editor, state.scroll))
  })

  status_line(state)
  ui.intercept_keys(event => handle(edit state, event))
}

fn status_line(state: App) {
  sheets = state.editor.sheets
  on = sheets.paper
  caret = state.editor.place()
  place = "sheet {caret.column / on.width + 1} col {caret.column % on.width + 1} sq {caret.row + 1}"
  used = sheets.sheets_used().with_noun("sheet", "sheets")
  ui.row(style: bar_style, () => {
    ui.label(" {state.name}", width: :fill)
    ui.label(" {place} | {on.height}x{on.width} {on.rule.name} | {used} ")
  })
}

table motion_for(key: Key, has_ctrl: Bool) -> Motion? {
  :up        | _     => :up
  :down      | _     => :down
  :left      | _     => :left
  :right     | _     => :right
  :home      | false => :top
  :end       | false => :foot
  :home      | true  => :start
  :end       | true  => :end
  :page_down | _     => :sheet_left
  :page_up   | _     => :sheet_right
  _          | _     => none
}

// Returns false for an event that the editor has no use for.
fn handle(edit state: App, event: tui.Event) -> Bool {
  if event is :paste(text) {
    state.editor.paste(text)
    return true
  }

  :key(key, mods) = event else return false
  if motion_for(key, mods.has_ctrl) is some(motion) {
    state.editor.move(motion)
    return true
  }

  match (key, mods) {
    (:char(char), :plain) => state.editor.type_char(char)
    // A paste that the terminal doesn't mark as one may end its lines with LF, which is Ctrl-J.
    (:enter, _) | (:char('j'), :ctrl) => state.editor.paste("\n")
    (:backspace, _) | (:char('h'), :ctrl) => state.editor.delete_back()
    (:delete, _) => state.editor.delete_forward()
    (:char('z'), :ctrl) => state.editor.undo()
    (:char('y'), :ctrl) => state.editor.redo()
    (:char('q'), :ctrl) => ui.quit()
    else => return false
  }

  true
}
