// What each key does. An input method may be taking the plain letters, so no command uses one.
import extra/term_ui as ui
import extra/tui { Event, Key, Mods }
import ./app { App }
import ./caret { Motion }
import ./paper { Height, Width }
import ./storage

table motion_for(key: Key, has_ctrl: Bool) -> Motion? {
  :up        | _     => :up
  :down      | _     => :down
  :left      | _     => :left
  :right     | _     => :right
  :home      | false => :top
  :end       | false => :foot
  :home      | true  => :start
  :end       | true  => :end
  :page_down | _     => :sheet_left
  :page_up   | _     => :sheet_right
  _          | _     => none
}

// Returns false for an event that the editor has no use for.
pub fn handle(edit state: App, event: Event, path: Path) -> Bool {
  if event is :paste(text) and state.mode is :writing {
    state.notice.clear()
    state.editor.paste(text)
    return true
  }

  :key(key, mods) = event else return false
  state.notice.clear()
  match state.mode {
    :writing => return write(edit state, key, mods, path)
    :choosing_paper => choose_paper(edit state, key, mods)
    :confirming_quit => confirm_quit(edit state, key, mods, path)
    :confirming_overwrite => confirm_overwrite(edit state, key, mods, path)
  }

  true
}

fn write(edit state: App, key: Key, mods: Mods, path: Path) -> Bool {
  if motion_for(key, mods.has_ctrl) is some(motion) {
    state.editor.move(motion)
    return true
  }

  match (key, mods) {
    (:char(char), :plain) => state.editor.type_char(char)
    // A paste that the terminal doesn't mark as one may end its lines with LF, which is Ctrl-J.
    (:enter, _) | (:char('j'), :ctrl) => state.editor.paste("\n")
    (:backspace, _) | (:char('h'), :ctrl) => state.editor.delete_back()
    (:delete, _) => state.editor.delete_forward()
    (:char('z'), :ctrl) => state.editor.undo()
    (:char('y'), :ctrl) => state.editor.redo()
    (:char('p'), :ctrl) => state.mode = :choosing_paper
    (:char('s'), :ctrl) => _ = save(edit state, path)
    (:char('q' | 'c'), :ctrl) => if state.is_modified() {
      state.mode = :confirming_quit
    } else {
      ui.quit()
    }
    else => return false
  }

  true
}

// The arrows pull the sheet's bottom and left edges, and the text flows again at each step.
fn choose_paper(edit state: App, key: Key, mods: Mods) {
  var on = state.editor.sheets.paper
  match (key, mods) {
    (:down, _) => on.height = Height.of(on.height + 1) else return
    (:up, _) => on.height = Height.of(on.height - 1) else return
    (:left, _) => on.width = Width.of(on.width + 1) else return
    (:right, _) => on.width = Width.of(on.width - 1) else return
    (:tab, _) => on.rule = if on.rule is :hang { :push } else { :hang }
    (:enter | :escape, _) | (:char('p' | 'c' | 'q'), :ctrl) => {
      state.mode = :writing
      return
    }
    else => return
  }

  state.editor.set_paper(on)
}

// Returns whether the text was saved.
fn save(edit state: App, path: Path, overwrites: Bool = false) -> Bool {
  storage.save(edit state, path, overwrites) catch e {
    if e.reason is :changed {
      state.mode = :confirming_overwrite
    } else {
      state.notice = "Not saved: {e}"
    }

    return false
  }

  state.notice = "Saved"
  true
}

// In both questions, any other key goes back to the text.
fn confirm_quit(edit state: App, key: Key, mods: Mods, path: Path) {
  state.mode = :writing
  match (key, mods) {
    (:char('s'), :ctrl) => if save(edit state, path) { ui.quit() }
    (:char('d'), :ctrl) => ui.quit()
    else => {}
  }
}

fn confirm_overwrite(edit state: App, key: Key, mods: Mods, path: Path) {
  state.mode = :writing
  if (key, mods) is (:char('o'), :ctrl) { _ = save(edit state, path, overwrites: true) }
}
