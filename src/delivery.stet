// Writes an export to its file, which is never the essay's own.
import file_details
import io
import unicode
import ./export
import ./file_names { Files, Format }
import ./manuscript { Manuscript }
import ./pages

pub type WouldReplaceText {}

pub fn export_sheets(manuscript: Manuscript, files: Files, format: Format) {
  // Nothing is written to a path until it's been found not to be the essay's.
  claim before io.save(path, _, _) { is_one_file(files.essay, path) returned false }

  path = files.export_path(format)
  if is_one_file(files.essay, path) { fail WouldReplaceText {} }
  io.save(path, match format {
    :text => export.text(manuscript)
    :pages => pages.html(manuscript).into_text()
  })
}

// Whether saving to both paths would write one file, which may not have been made yet.
fn is_one_file(essay: Path, exported: Path) -> Bool {
  if io.stat(essay) is not none { return io.is_same_file(essay, exported) }

  (first, second) = (saved_at(essay), saved_at(exported))
  if io.is_within(second, first) { return true }

  // Until there's a file, nothing says whether its disk ignores case, or how が is encoded.
  (some(a), some(b)) = (first.name(), second.name()) else return false
  a != b and unicode.name_key("{a}") == unicode.name_key("{b}")
}

// Returns the end of the links at this path, or the path itself if a save wouldn't follow them.
fn saved_at(path: Path) -> Path {
  file_details.resolve_link(path) catch io.Error { reason: :denied | :invalid, .. } { path }
}
