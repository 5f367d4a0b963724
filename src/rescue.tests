// These are on the rescue's file alone. scenes/rescuing.tests has the whole program.
import system { FakeDisk }
import ./paper { Paper }
import ./storage

with Fs, Disk, FileInfo, FileControl = FakeDisk.new()

// Edits an essay of this name, and expects each rescue to keep the text in a file of its own.
fn expect_rescues(name: Str) {
  io.save("./{name}", "山")
  var state = storage.open("./{name}", name, Paper {})
  state.editor.paste("川")

  copies = List.filled_by(10, _ => write_copy(name, state.editor.manuscript.document))
  expect Set.of(copies).size == 10 and io.read_text("./{name}") == "山"
  for rescued in copies { expect io.read_text("./{rescued}") == "川山" }
}

test "an essay is rescued however long its name is" {
  letter = each("a", "あ", "𠮷")
  expect_rescues(letter.repeat(each(225..=251) / letter.size) + each("", ".txt"))
}

test "an essay is rescued under any name that a file can have" (name: Text) {
  io.save("./{name}", "") catch io.Error { reason: :invalid, .. } { return }
  expect_rescues(name)
}
