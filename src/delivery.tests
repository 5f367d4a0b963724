import file_changes
import file_details
import system { FakeDisk }
import ./paper { Paper }
import ./storage { open, save }

with Fs, Disk, FileInfo, FileControl = FakeDisk.new()

// On a disk that ignores case, the first seven lead to one file, and the rest to others.
table Name      | path: Str {
  plain         | "new.txt"
  roundabout    | "drafts/../new.txt"
  link          | "link.txt"
  link_to_link  | "drafts/link.txt"
  absolute_link | "absolute.txt"
  linked_folder | "same/new.txt"
  capitals      | "NEW.txt"
  other         | "other.txt"
  other_link    | "other_link.txt"
  other_folder  | "drafts/other.txt"
}

fn make_links() {
  io.make_folders("drafts")
  file_details.make_symlink("new.txt", "link.txt")
  file_details.make_symlink("../link.txt", "drafts/link.txt")
  file_details.make_symlink("/here/new.txt", "absolute.txt")
  file_details.make_symlink(".", "same")
  file_details.make_symlink("other.txt", "other_link.txt")
}

test "an export is refused just if it would write to the essay's file, whatever each is called" {
  Fs.ignores_case = true
  make_links()
  (text, exported) = (system.any_path(each(Name.all).path), system.any_path(each(Name.all).path))
  (format, files) = each(
    (Format.text, Files { text, sheets: exported, pages: "unused.html" }),
    (Format.pages, Files { text, sheets: "unused.txt", pages: exported }),
  )

  var state = open(files.text, "new.txt", Paper {})
  state.editor.paste("川")
  if each(false, true) { save(edit state, files.text, overwrites: false) }

  before = file_changes.snapshot(files.text).bytes
  var is_refused = false
  export_sheets(state.editor.sheets, files, format) catch WouldReplaceText {} { is_refused = true }
  expect file_changes.snapshot(files.text).bytes == before

  save(edit state, files.text, overwrites: false)
  expect is_refused == io.is_same_file(files.text, exported)
}

test "an export to the usual name is refused if the essay is a link to that name" {
  file_details.make_symlink("essay.sheets.txt", "essay.txt")
  files = Files {
    text: "essay.txt",
    sheets: file_names.usual_export("essay.txt", :text),
    pages: "unused.html",
  }

  expect export_sheets(
    open(files.text, "essay.txt", Paper {}).editor.sheets,
    files,
    :text,
  ) fails WouldReplaceText {}
}

test "a new essay can be exported under its own name in another folder" {
  io.make_folders("final")
  files = Files { text: "new.txt", sheets: "final/new.txt", pages: "unused.html" }
  export_sheets(open(files.text, "new.txt", Paper {}).editor.sheets, files, :text)
  expect io.exists(files.sheets) and not io.exists(files.text)
}
