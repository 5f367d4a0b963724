// The essay's file, and the names of the files that are made from it.

// The usual file systems allow a name this many.
const max_name_bytes = 255

pub type Format = text | pages

// The essay's file, and the ones that its sheets are exported to, as text and as pages.
pub data Files { text: Path, sheets: Path, pages: Path }

pub fn Files.export_path(self, format: Format) -> Path {
  match format {
    :text => @sheets
    :pages => @pages
  }
}

// Returns essay for notes/essay.txt.
pub fn stem(name: Str) -> Text { (name.cut_last('/').1 else name).trim_suffix(".txt") }

// Returns as much of the stem as fits in a file's name with this ending.
pub fn stem_before(ending: Str, name: Str) -> Text {
  require ending.size <= max_name_bytes

  stem(name).first_bytes(max_name_bytes - ending.size)
}
