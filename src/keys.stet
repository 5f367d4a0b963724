// What each key does. An input method may be taking the plain letters, so no command uses one.
import io
import extra/term_ui as ui
import extra/tui { Event, Key, Mods }
import ./app { App }
import ./caret { Motion }
import ./delivery
import ./file_names { Files, Format }
import ./notice { Notice }
import ./pages
import ./paper { Height, Width }
import ./rescue
import ./storage
import ./substitutes

// A paragraph is indented by one of these.
const full_width_space = '\u{3000}'

table motion_for(key: Key, has_ctrl: Bool) -> Motion? {
  :up        | _     => :up
  :down      | _     => :down
  :left      | _     => :left
  :right     | _     => :right
  :home      | false => :top
  :end       | false => :foot
  :home      | true  => :start
  :end       | true  => :end
  :page_down | _     => :sheet_left
  :page_up   | _     => :sheet_right
  _          | _     => none
}

// Enter is a CR. A paste that the terminal doesn't mark as one arrives as keys, and may end its
// lines with a CR, an LF or both.
type LineEnding = cr | lf

fn line_ending_for(key: Key, mods: Mods) -> LineEnding? {
  match (key, mods) {
    (:enter | :char('\r'), _) => :cr
    (:char('\n'), _) | (:char('j'), :ctrl) => :lf
    else => none
  }
}

// Notes whether this event is a CR, and returns whether it's the LF of a CR LF. That's a part of
// the same Enter, so it does nothing more.
fn completes_enter(edit follows_cr: Bool, event: Event) -> Bool {
  ending = if event is :key(key, mods) { line_ending_for(key, mods) } else { none }
  is_second_half = follows_cr and ending == :lf
  follows_cr = ending == :cr
  is_second_half
}

// Returns false for an event that the editor has no use for.
pub fn handle(edit state: App, event: Event, files: Files) -> Bool {
  // Unsaved writing is only discarded by Ctrl-D, in answer to the question.
  claim if ui.quit called {
    not state.is_modified()
      or (old state.mode is :confirming_quit and event is :key(:char('d'), :ctrl))
  }

  // Changes that were made elsewhere are only overwritten by Ctrl-O, in answer to theirs.
  claim before storage.save(_, _, overwrites) {
    if overwrites {
      old state.mode is :confirming_overwrite and event is :key(:char('o'), :ctrl)
    }
  }

  // They can't be hidden, since only a save changes what the file is expected to hold.
  claim state.on_disk == old state.on_disk or storage.save returned _

  // The text only counts as saved once it has been.
  claim if state.saved_version is not none {
    state.saved_version == old state.saved_version or storage.save returned _
  }

  // No key changes the text while the grid is being chosen, or a question is being asked.
  claim if old state.mode is not :writing {
    state.editor.manuscript.document == old state.editor.manuscript.document
  }

  // No key changes the tables.
  claim identical(state.editor.manuscript.paper.tables, old state.editor.manuscript.paper.tables)

  if completes_enter(edit state.follows_cr, event) { return true }

  if event is :paste(text) and state.mode is :writing {
    state.notice = none
    state.editor.paste(text)
    return true
  }

  :key(key, mods) = event else return false
  state.notice = none
  match state.mode {
    :writing => return write(edit state, key, mods, files)
    :editing_guide(_) | :editing_title | :editing_author | :reading_help =>
      return go_back(edit state, key, mods)
    :choosing_paper => choose_paper(edit state, key, mods)
    :confirming_quit => confirm_quit(edit state, key, mods, files)
    :confirming_overwrite => confirm_overwrite(edit state, key, mods, files)
  }

  true
}

fn write(edit state: App, key: Key, mods: Mods, files: Files) -> Bool {
  if motion_for(key, mods.has_ctrl) is some(motion) {
    if mods.has_shift { state.editor.select(motion) } else { state.editor.move(motion) }
    return true
  }

  if line_ending_for(key, mods) is not none {
    state.editor.paste("\n")
    return true
  }

  match (key, mods) {
    (:char(char), :plain) => state.editor.type_char(char)
    (:tab, :plain) => state.editor.type_char(full_width_space)
    (:backspace, _) | (:char('h'), :ctrl) => state.editor.delete_back()
    (:delete, _) => state.editor.delete_forward()
    (:escape, _) => state.editor.deselect()
    (:char('x'), :ctrl) => state.editor.cut_selection()
    (:char('c'), :ctrl) if state.editor.selection() is not none => {
      state.editor.copy_selection()
      state.notice = :message("Copied")
    }
    (:char('v'), :ctrl) => state.editor.paste_copied()
    (:char('z'), :ctrl) => state.editor.undo()
    (:char('y'), :ctrl) => state.editor.redo()
    (:function(1), _) | (:char('g'), :ctrl) => state.mode = :reading_help
    (:char('r'), :ctrl) => start_guide(edit state)
    (:char('t'), :ctrl) => start_titles(edit state)
    (:char('p'), :ctrl) => state.mode = :choosing_paper
    (:char('e'), :ctrl) => export(edit state, files, :text)
    (:char('w'), :ctrl) => export(edit state, files, :pages)
    (:char('s'), :ctrl) => _ = save(edit state, files)
    (:char('q' | 'c'), :ctrl) => if state.is_modified() {
      state.mode = :confirming_quit
    } else {
      ui.quit()
    }
    else => return false
  }

  true
}

fn start_guide(edit state: App) {
  word = state.editor.word_to_guide() else {
    state.notice = :message("Put the caret on kanji, or select a word with Shift and the arrows")
    return
  }

  state.typed_reading = state.editor.reading_of(word)
  state.mode = :editing_guide(word)
}

fn start_titles(edit state: App) {
  state.typed_title = state.editor.manuscript.document.titles.title()
  state.typed_author = state.editor.manuscript.document.titles.author()
  state.mode = :editing_title
}

// The input or the help page gets every other key.
fn go_back(edit state: App, key: Key, mods: Mods) -> Bool {
  if (key, mods) is not (:escape | :function(1), _) | (:char('c' | 'g' | 'q' | 'z'), :ctrl) {
    return false
  }

  state.mode = :writing
  true
}

// The arrows pull the sheet's bottom and left edges, and the text flows again at each step.
fn choose_paper(edit state: App, key: Key, mods: Mods) {
  var on = state.editor.manuscript.paper
  match (key, mods) {
    (:down, _) => on.height = Height.of(on.height + 1) else return
    (:up, _) => on.height = Height.of(on.height - 1) else return
    (:left, _) => on.width = Width.of(on.width + 1) else return
    (:right, _) => on.width = Width.of(on.width - 1) else return
    (:tab, _) => on.rule = if on.rule is :hang { :push } else { :hang }
    (:enter | :escape, _) | (:char('p' | 'c' | 'q'), :ctrl) => {
      state.mode = :writing
      return
    }
    else => return
  }

  state.editor.set_paper(on)
}

// Returns whether the text was saved.
fn save(edit state: App, files: Files, overwrites: Bool = false) -> Bool {
  storage.save(edit state, files.essay, overwrites) catch e {
    if e.reason is :changed {
      state.mode = :confirming_overwrite
    } else {
      state.notice = rescue_after(e, state)
    }

    return false
  }

  state.notice = :message("Saved")
  true
}

// There's no Save As, so a file that can't be written would otherwise leave no way to keep the
// text.
fn rescue_after(problem: io.Error, state: App) -> Notice {
  path = rescue.write_copy(state.name, state.editor.manuscript.document) catch _ {
    return :failed(:save, problem)
  }

  :rescued(path, problem)
}

fn export(edit state: App, files: Files, format: Format) {
  delivery.export_sheets(state.editor.manuscript, files, format) catch e {
    state.notice = match e {
      delivery.WouldReplaceText(_) => :refused(:export, "that would replace the text itself")
      pages.NoSheets(_) => :refused(:export, "{pages.no_sheets_reason}")
      io.Error(problem) => :failed(:export, problem)
    }

    return
  }

  manuscript = state.editor.manuscript
  used = manuscript.sheets_used().with_noun("sheet", "sheets")
  substituted = substitutes.count_in_export(manuscript, format)
  warning: Text = if substituted > 0 { " ({substituted} drawn as 〓)" } else { "" }
  state.notice = :message("Exported {used}{warning} to {files.export_path(format).display()}")
}

// In both questions, any other key goes back to the text.
fn confirm_quit(edit state: App, key: Key, mods: Mods, files: Files) {
  state.mode = :writing
  match (key, mods) {
    (:char('s'), :ctrl) => if save(edit state, files) { ui.quit() }
    (:char('d'), :ctrl) => ui.quit()
    else => {}
  }
}

fn confirm_overwrite(edit state: App, key: Key, mods: Mods, files: Files) {
  state.mode = :writing
  if (key, mods) is (:char('o'), :ctrl) { _ = save(edit state, files, overwrites: true) }
}
