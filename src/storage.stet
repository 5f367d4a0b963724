// Opens and saves the essay's own file.
import file_changes { Snapshot }
import io
import ./app { App }
import ./editor { Editor }
import ./paper { Paper }

// A file that's missing is a new essay, and is made by the first save.
pub fn open(path: Path, name: Str, take on: Paper) -> App {
  bytes = file_changes.snapshot(path).bytes
  text: Text = if bytes is some(found) {
    found.utf8() else fail io.error(path, :not_utf8)
  } else {
    ""
  }

  App { name, editor: Editor.new(text, on), on_disk: Frozen.of(bytes) }
}

// Fails with `changed` if someone else has written the file since it was read, unless `overwrites`.
pub fn save(edit state: App, path: Path, overwrites: Bool) {
  // After a save that fails, nobody knows what the file holds, so quitting asks first.
  claim if fails { state.is_modified() }

  // One that succeeds has written the whole text to that file, in a single step.
  claim if succeeds {
    not state.is_modified()
      and any Snapshot.replace_if_unchanged(_, to, bytes, _) returned _ {
        to == path and bytes == state.editor.manuscript.document.file_text().bytes
      }
  }

  claim before Snapshot.replace_if_unchanged(expected, _, _, _) {
    overwrites or expected.bytes == old state.on_disk.value
  }

  // What the file is expected to hold only changes to what has just been written there.
  claim if fails { state.on_disk == old state.on_disk }
  claim if succeeds {
    state.on_disk.value == some(state.editor.manuscript.document.file_text().bytes)
  }

  claim never uses files except [file_changes.snapshot, Snapshot.replace_if_unchanged]

  state.saved_version = none
  bytes = state.editor.manuscript.document.file_text().into_bytes()
  expected = if overwrites {
    file_changes.snapshot(path)
  } else {
    Snapshot { bytes: state.on_disk.value }
  }

  expected.replace_if_unchanged(path, bytes)
  state.on_disk = Frozen.of(bytes)
  state.saved_version = state.editor.version
}
