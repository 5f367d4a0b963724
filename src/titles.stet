// The essay's title and author, and the lines that hold them at the top of its file.
import unicode
import ./notation
import ./paragraph { Paragraph }

const title_opening = "［＃題名："
const author_opening = "［＃著者："
const closing = "］"

// Aozora Bunko's note for a ［ that's meant as ordinary text.
const bracket_note = "※［＃始め角括弧、1-1-46］"

type OneLine = Text where not it.has('\n') and not it.has('\r')

// Each is in the file's notation, and is empty if there's none. One that was read from a file keeps
// its outer spaces here, so that its line is saved as it was read.
pub type Titles { spelled_title: OneLine = "", spelled_author: OneLine = "" }

pub fn Titles.new(title: Str, author: Str) -> Titles {
  Titles { spelled_title: unicode.trim(title), spelled_author: unicode.trim(author) }
}

pub fn Titles.title(self) -> Str { unicode.trim(@spelled_title) }
pub fn Titles.author(self) -> Str { unicode.trim(@spelled_author) }
pub fn Titles.is_empty(self) -> Bool { @spelled_title.is_empty() and @spelled_author.is_empty() }

// Returns the title and then the author, with their guides.
pub fn Titles.paragraphs(self) -> (Paragraph, Paragraph) {
  (notation.read(@title()), notation.read(@author()))
}

// Returns what a line with this opening has in it, or none if it has nothing or is another kind.
fn contents(line: Str, opening: Str) -> Str? {
  inside = try (try line.strip_prefix(opening)).strip_suffix(closing)
  if unicode.trim(inside).is_empty() { none } else { inside }
}

// Reads them from the first of a file's lines.
pub fn Titles.read(lines: [Text]) -> Titles {
  title = contents(lines.first() else "", title_opening) else ""
  next = lines.get(if title.is_empty() { 0 } else { 1 }) else ""
  Titles { spelled_title: title, spelled_author: contents(next, author_opening) else "" }
}

pub fn Titles.lines(self) -> List<Text> {
  var lines = List<Text>()
  if not @spelled_title.is_empty() { lines.push("{title_opening}{@spelled_title}{closing}") }
  if not @spelled_author.is_empty() { lines.push("{author_opening}{@spelled_author}{closing}") }
  lines
}

// Whether this line would be read as a title or an author, if it came next in the file.
fn Titles.would_take(self, line: Str) -> Bool {
  is_title = @spelled_title.is_empty() and contents(line, title_opening) is not none
  @spelled_author.is_empty() and (is_title or contents(line, author_opening) is not none)
}

// Whether the line begins with the note, in place of a ［ that would have been misread.
fn Titles.is_escaped(self, line: Str) -> Bool {
  line.strip_prefix(bracket_note) is some(rest) and @would_take("［{rest}")
}

// Spells the text's first line so that it still reads as text when it's saved below these.
pub fn Titles.escape(self, edit line: Text) {
  if @would_take(line) {
    line = "{bracket_note}{line.trim_prefix("［")}"
  } else if @is_escaped(line) {
    // The writer typed the note itself, so its ※ needs a note of its own.
    line = notation.escaped("※") + line.trim_prefix("※")
  }
}

pub fn Titles.unescape(self, edit line: Text) {
  if @is_escaped(line) { line = "［{line.trim_prefix(bracket_note)}" }
}
