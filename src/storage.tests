import file_details
import system { FakeDisk }

with Fs, Disk, FileInfo, FileControl = FakeDisk.new()

// Edits an essay of this name, and expects each rescue to keep the text in a file of its own.
fn expect_rescues(name: Str) {
  io.save("./{name}", "山")
  var state = open("./{name}", name, Paper {})
  state.editor.paste("川")

  copies = List.filled_by(10, _ => rescue(name, state.editor.sheets.document))
  expect Set.of(copies).size == 10 and io.read_text("./{name}") == "山"
  for rescued in copies { expect io.read_text("./{rescued}") == "川山" }
}

test "an essay is rescued however long its name is" {
  letter = each("a", "あ", "𠮷")
  expect_rescues(letter.repeat(each(225..=251) / letter.size) + each("", ".txt"))
}

test "an essay is rescued under any name that a file can have" (name: Text) {
  io.save("./{name}", "") catch io.Error { reason: :invalid, .. } { return }
  expect_rescues(name)
}

// On a disk that ignores case, the first seven lead to one file, and the rest to others.
table Name      | path: Str {
  plain         | "new.txt"
  roundabout    | "drafts/../new.txt"
  link          | "link.txt"
  link_to_link  | "drafts/link.txt"
  absolute_link | "absolute.txt"
  linked_folder | "same/new.txt"
  capitals      | "NEW.txt"
  other         | "other.txt"
  other_link    | "other_link.txt"
  other_folder  | "drafts/other.txt"
}

fn make_links() {
  io.make_folders("drafts")
  file_details.make_symlink("new.txt", "link.txt")
  file_details.make_symlink("../link.txt", "drafts/link.txt")
  file_details.make_symlink("/here/new.txt", "absolute.txt")
  file_details.make_symlink(".", "same")
  file_details.make_symlink("other.txt", "other_link.txt")
}

test "an export is refused just if it would write to the essay's file, whatever each is called" {
  Fs.ignores_case = true
  make_links()
  (text, exported) = (system.any_path(each(Name.all).path), system.any_path(each(Name.all).path))
  (format, files) = each(
    (Format.text, Files { text, sheets: exported, pages: "unused.html" }),
    (Format.pages, Files { text, sheets: "unused.txt", pages: exported }),
  )

  var state = open(files.text, "new.txt", Paper {})
  state.editor.paste("川")
  if each(false, true) { save(edit state, files.text, overwrites: false) }

  before = file_changes.snapshot(files.text).bytes
  var is_refused = false
  export_sheets(state, files, format) catch WouldReplaceText {} { is_refused = true }
  expect file_changes.snapshot(files.text).bytes == before

  save(edit state, files.text, overwrites: false)
  expect is_refused == io.is_same_file(files.text, exported)
}

test "an export to the usual name is refused if the essay is a link to that name" {
  file_details.make_symlink("essay.sheets.txt", "essay.txt")
  files = Files {
    text: "essay.txt",
    sheets: "./{stem("essay.txt")}.sheets.txt",
    pages: "unused.html",
  }

  expect export_sheets(
    open(files.text, "essay.txt", Paper {}),
    files,
    :text,
  ) fails WouldReplaceText {}
}

test "a new essay can be exported under its own name in another folder" {
  io.make_folders("final")
  files = Files { text: "new.txt", sheets: "final/new.txt", pages: "unused.html" }
  export_sheets(open(files.text, "new.txt", Paper {}), files, :text)
  expect io.exists(files.sheets) and not io.exists(files.text)
}
