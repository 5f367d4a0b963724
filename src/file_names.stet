// The essay's file, and the names of the files that are made from it.

// The usual file systems allow a name this many.
const max_name_bytes = 255

// Every rescue's name leaves room for this number, so that all of an essay's rescues begin alike.
const largest_rescue_number = 999_999_999_999

pub type Format = text | pages

pub data Files { essay: Path, text_export: Path, pages_export: Path }

pub fn Files.export_path(self, format: Format) -> Path {
  match format {
    :text => @text_export
    :pages => @pages_export
  }
}

// These two spell each path out, since that's how the compiler matches it to package.stet's limits.
fn export_named(stem: Str, format: Format) -> Path {
  match format {
    :text => "./{stem}.sheets.txt"
    :pages => "./{stem}.sheets.html"
  }
}

fn rescue_named(stem: Str, number: Int, folder: Path?) -> Path {
  if folder is some(given) {
    "{given}/{stem}.rescued-{number}.txt"
  } else {
    "./{stem}.rescued-{number}.txt"
  }
}

// Returns essay for notes/essay.txt, or as much of that as fits in front of this path's name.
fn stem_before(ending: Path, essay: Str) -> Text {
  room = max_name_bytes - last_name(ending.display()).size
  last_name(essay).trim_suffix(".txt").first_bytes(room)
}

fn last_name(path: Str) -> Str { path.cut_last('/').1 else path }

// Where an export goes unless --out says otherwise.
pub fn usual_export(essay: Str, format: Format) -> Path {
  export_named(stem_before(export_named("", format), essay), format)
}

// With no folder, it's in the working one.
pub fn numbered_rescue(essay: Str, number: Int, folder: Path?) -> Path {
  rescue_named(stem_before(rescue_named("", largest_rescue_number, none), essay), number, folder)
}
