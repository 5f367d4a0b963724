// Reads and writes the user's files.
import file_changes { Snapshot }
import file_details
import io
import unicode
import ./app { App }
import ./document { Document }
import ./editor { Editor }
import ./export
import ./pages
import ./paper { Paper }

// The usual file systems allow a name this many.
const max_name_bytes = 255

// The essay's file, and the ones that its sheets are exported to, as text and as pages.
pub data Files { text: Path, sheets: Path, pages: Path }

// A file that's missing is a new essay, and is made by the first save.
pub fn open(path: Path, name: Str, take on: Paper) -> App {
  bytes = file_changes.snapshot(path).bytes
  text: Text = if bytes is some(found) {
    found.utf8() else fail io.error(path, :not_utf8)
  } else {
    ""
  }

  App { name, editor: Editor.new(text, on), on_disk: Frozen.of(bytes) }
}

// Fails with `changed` if someone else has written the file since it was read, unless `overwrites`.
pub fn save(edit state: App, path: Path, overwrites: Bool) {
  // After a save that fails, nobody knows what the file holds, so quitting asks first.
  claim if fails { state.is_modified() }

  // One that succeeds has written the whole text to that file, in a single step.
  claim if succeeds {
    not state.is_modified()
      and any Snapshot.replace_if_unchanged(_, to, bytes, _) returned _ {
        to == path and bytes == state.editor.sheets.document.file_text().bytes
      }
  }

  claim before Snapshot.replace_if_unchanged(expected, _, _, _) {
    overwrites or expected.bytes == old state.on_disk.value
  }

  // What the file is expected to hold only changes to what has just been written there.
  claim if fails { state.on_disk == old state.on_disk }
  claim if succeeds {
    state.on_disk.value == some(state.editor.sheets.document.file_text().bytes)
  }

  claim never uses files except [file_changes.snapshot, Snapshot.replace_if_unchanged]

  state.saved_version = none
  bytes = state.editor.sheets.document.file_text().into_bytes()
  expected = if overwrites {
    file_changes.snapshot(path)
  } else {
    Snapshot { bytes: state.on_disk.value }
  }

  expected.replace_if_unchanged(path, bytes)
  state.on_disk = Frozen.of(bytes)
  state.saved_version = state.editor.version
}

pub type WouldReplaceText {}

pub type Format = text | pages

pub fn Files.export_path(self, format: Format) -> Path {
  match format {
    :text => @sheets
    :pages => @pages
  }
}

pub fn export_sheets(state: App, files: Files, format: Format) {
  // Nothing is written to a path until it's been found not to be the essay's.
  claim before io.save(path, _, _) { is_one_file(files.text, path) returned false }

  path = files.export_path(format)
  if is_one_file(files.text, path) { fail WouldReplaceText {} }
  io.save(path, match format {
    :text => export.text(state.editor.sheets)
    :pages => pages.html(state.editor.sheets).into_text()
  })
}

// Whether saving to both paths would write one file, which may not have been made yet.
fn is_one_file(text: Path, sheets: Path) -> Bool {
  if io.stat(text) is not none { return io.is_same_file(text, sheets) }

  (first, second) = (saved_at(text), saved_at(sheets))
  if io.is_within(second, first) { return true }

  // Until there's a file, nothing says whether its disk ignores case, or how が is encoded.
  (some(a), some(b)) = (first.name(), second.name()) else return false
  a != b and unicode.name_key("{a}") == unicode.name_key("{b}")
}

// Returns the end of the links at this path, or the path itself if a save wouldn't follow them.
fn saved_at(path: Path) -> Path {
  file_details.resolve_link(path) catch io.Error { reason: :denied | :invalid, .. } { path }
}

// Returns essay for notes/essay.txt.
pub fn stem(name: Str) -> Text { (name.cut_last('/').1 else name).trim_suffix(".txt") }

// Returns as much of the stem as fits in a file's name with this ending.
pub fn stem_before(ending: Str, name: Str) -> Text {
  require ending.size <= max_name_bytes

  stem(name).first_bytes(max_name_bytes - ending.size)
}
