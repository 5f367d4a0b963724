import file_changes
import file_details
import system { FakeDisk }
import ./paper { Paper }
import ./storage { open, save }

with Fs, Disk, FileInfo, FileControl = FakeDisk.new()

// On a disk that ignores case, the first seven lead to one file, and the rest to others.
table Name      | path: Str {
  plain         | "new.txt"
  roundabout    | "drafts/../new.txt"
  link          | "link.txt"
  link_to_link  | "drafts/link.txt"
  absolute_link | "absolute.txt"
  linked_folder | "same/new.txt"
  capitals      | "NEW.txt"
  other         | "other.txt"
  other_link    | "other_link.txt"
  other_folder  | "drafts/other.txt"
}

fn make_links() {
  io.make_folders("drafts")
  file_details.make_symlink("new.txt", "link.txt")
  file_details.make_symlink("../link.txt", "drafts/link.txt")
  file_details.make_symlink("/here/new.txt", "absolute.txt")
  file_details.make_symlink(".", "same")
  file_details.make_symlink("other.txt", "other_link.txt")
}

test "an export is refused just if it would write to the essay's file, whatever each is called" {
  Fs.ignores_case = true
  make_links()
  (essay, exported) = (system.any_path(each(Name.all).path), system.any_path(each(Name.all).path))
  (format, files) = each(
    (Format.text, Files { essay, text_export: exported, pages_export: "unused.html" }),
    (Format.pages, Files { essay, text_export: "unused.txt", pages_export: exported }),
  )

  var state = open(files.essay, "new.txt", Paper {})
  state.editor.paste("川")
  if each(false, true) { save(edit state, files.essay, overwrites: false) }

  before = file_changes.snapshot(files.essay).bytes
  var is_refused = false
  export_sheets(state.editor.manuscript, files, format) catch WouldReplaceText {} {
    is_refused = true
  }

  expect file_changes.snapshot(files.essay).bytes == before

  save(edit state, files.essay, overwrites: false)
  expect is_refused == io.is_same_file(files.essay, exported)
}

test "an export to the usual name is refused if the essay is a link to that name" {
  file_details.make_symlink("essay.sheets.txt", "essay.txt")
  files = Files {
    essay: "essay.txt",
    text_export: file_names.usual_export("essay.txt", :text),
    pages_export: "unused.html",
  }

  expect export_sheets(
    open(files.essay, "essay.txt", Paper {}).editor.manuscript,
    files,
    :text,
  ) fails WouldReplaceText {}
}

test "a new essay can be exported under its own name in another folder" {
  io.make_folders("final")
  files = Files { essay: "new.txt", text_export: "final/new.txt", pages_export: "unused.html" }
  export_sheets(open(files.essay, "new.txt", Paper {}).editor.manuscript, files, :text)
  expect io.exists(files.text_export) and not io.exists(files.essay)
}
