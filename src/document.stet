// The text as a whole, and the file that holds it. Nothing here knows about the paper.
import ./document_spec { chars_after, end_of_added, guides_after }
import ./notation
import ./paragraph { Paragraph }
import ./paragraph_spec { cut_at, inside, left_after, moved, spans_of }
import ./titles { Titles }

const byte_order_mark = "\u{feff}"

// A place between two characters.
pub data Position { line: Size = 0, offset: Size = 0 }

pub Position is Ordered

pub data Range { from: Position, to: Position } where from < to

// A paragraph and its spelling in the file. One that isn't edited is saved just as it was read.
pub type Line { pub readonly paragraph: Paragraph, spelling: Text }

fn line_of(take source: Paragraph) -> Frozen<Line> {
  claim result.paragraph == old source

  spelling = notation.write(source)
  Frozen.of(Line { paragraph: source, spelling })
}

// Puts `lines` in place of the lines `first..end`. Every edit of the text is one of these, and so
// is its undo.
pub data Change { first: Size, end: Size, lines: List<Frozen<Line>> }
  where first < end and lines.size > 0

pub type Document {
  pub readonly titles: Titles,
  pub readonly lines: List<Frozen<Line>>,
  line_break: Text,
  has_byte_order_mark: Bool,
  // The file had only its titles, with no line break after them.
  ended_at_titles: Bool,
}
  claim @lines.size > 0

// Terminals send a paste's line breaks as CR, so that counts as one too.
fn split_lines(text: Str) -> List<Text> {
  text.replace("\r\n", "\n").replace("\r", "\n").split('\n').map(line => Text(line))
}

pub fn read_paragraphs(text: Str) -> List<Paragraph> {
  split_lines(text).map(line => notation.read(line))
}

pub fn Document.read(file: Str) -> Document {
  var spellings = split_lines(file.trim_prefix(byte_order_mark))
  titles = Titles.read(spellings)
  spellings.remove_range(0, titles.lines().size)
  ended_at_titles = spellings.is_empty()
  if ended_at_titles { spellings.push("") }
  titles.unescape(edit spellings[0])

  lines =
    spellings.map(spelling => Frozen.of(Line { paragraph: notation.read(spelling), spelling }))
  Document {
    titles,
    lines,
    line_break: if file.contains("\r\n") { "\r\n" } else { "\n" },
    has_byte_order_mark: file.starts_with(byte_order_mark),
    ended_at_titles,
  }
}

pub fn Document.file_text(self) -> Text {
  var spellings = @lines.map(line => line.spelling)
  @titles.escape(edit spellings[0])
  if @ended_at_titles and spellings == [""] { spellings.clear() }
  text = (@titles.lines() + spellings).join(@line_break)

  // If the text itself begins with that character, reading would otherwise drop it.
  if @has_byte_order_mark or text.starts_with(byte_order_mark) {
    "{byte_order_mark}{text}"
  } else {
    text
  }
}

pub fn Document.end_of_line(self, line: Size) -> Position {
  Position { line, offset: @lines[line].paragraph.chars.size }
}

pub fn Document.end(self) -> Position { @end_of_line(@lines.size - 1) }

pub fn Document.paragraphs_in(self, range: Range) -> List<Paragraph> {
  // A copy has the characters in the range, and the guides of the words that are wholly there.
  claim result.size == range.to.line - range.from.line + 1
  claim range.to.line < @lines.size and every i, copied in result {
    source = @lines[range.from.line + i].paragraph
    from = if i == 0 { range.from.offset } else { 0 }
    to = if i == result.size - 1 {
      min(range.to.offset, source.chars.size)
    } else {
      source.chars.size
    }

    from <= to
      and copied.chars == source.chars[from..to]
      and spans_of(copied) == moved(inside(spans_of(source), from, to), -from)
  }

  List.filled_by(range.to.line - range.from.line + 1, index => {
    line = range.from.line + index
    from = max(range.from, Position { line })
    to = min(range.to, @end_of_line(line))
    @lines[line].paragraph.part(from.offset, to.offset)
  })
}

// Makes the change, and returns the one that undoes it.
pub fn Document.apply(edit self, change: Change) -> Change {
  require change.end <= @lines.size
  claim @lines == (old @lines)[..change.first] + change.lines + (old @lines)[change.end..]
  claim result.end <= @lines.size
    and @lines[..result.first] + result.lines + @lines[result.end..] == old @lines

  removed = copy @lines[change.first..change.end]
  after = @lines.split_off(change.end)
  @lines.truncate(change.first)
  @lines.extend(change.lines)
  @lines.append(after)
  Change { first: change.first, end: change.first + change.lines.size, lines: removed }
}

pub fn Document.set_titles(edit self, take titles: Titles) { @titles = titles }

pub fn change_of_line(line: Size, take source: Paragraph) -> Change {
  Change { first: line, end: line + 1, lines: [line_of(source)] }
}

// Returns the change that puts these paragraphs in place of `from..to`, and where they would end.
pub fn Document.replacement(
  self,
  from: Position,
  to: Position,
  added: [Paragraph],
) -> (Change, Position) {
  require from <= to, added.size > 0
  claim result.0.first == from.line and result.0.end == to.line + 1
  claim result.0.lines.size == added.size and result.1.line == from.line + added.size - 1
  claim result.1.offset == end_of_added(from, added)
  claim every i, line in result.0.lines {
    line.paragraph.chars == chars_after(self, from, to, added, i)
      and spans_of(line.paragraph) == guides_after(self, from, to, added, i)
  }

  first = @lines[from.line].paragraph
  if from.line == to.line and added is [only] and only.guides.is_empty() {
    // Plain text may go inside a guided word, and become a part of it.
    change = change_of_line(from.line, first.replaced(from.offset, to.offset, only.chars))
    return (change, Position { ..from, offset: from.offset + only.chars.size })
  }

  (before, after) = if from.line == to.line {
    first.replaced(from.offset, to.offset, []).split(from.offset)
  } else {
    (first.split(from.offset).0, @lines[to.line].paragraph.replaced(0, to.offset, []))
  }

  proof paragraph_spec.delete_then_split(spans_of(first), from.offset, to.offset)
  spec rest = spans_of(@lines[to.line].paragraph)
  spec since = if from.line == to.line { from.offset } else { 0 }

  // Either way, these are the guides of what's left on each side of the edit.
  prove spans_of(before) == cut_at(spans_of(first), from.offset)
    and spans_of(after) == left_after(rest, since, to.offset, -to.offset)
  proof paragraph_spec.moves_add_up(rest, since, to.offset, end_of_added(from, added))

  var paragraphs = copy added
  paragraphs[0] = before.followed_by(added[0])
  edit last = paragraphs[added.size - 1]
  end = Position { line: from.line + added.size - 1, offset: last.chars.size }
  last = last.followed_by(after)
  prove every i in 0..added.size {
    spans_of(paragraphs[i]) == guides_after(self, from, to, added, i)
  }

  (
    Change { first: from.line, end: to.line + 1, lines: paragraphs.map(source => line_of(source)) },
    end,
  )
}
