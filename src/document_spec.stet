// What the paragraphs are once `added` has replaced `from..to`. Typing, Enter, deleting, cutting
// and pasting all come to that.
import ./document { Document, Position, Range }
import ./paragraph { Guide, Paragraph }
import ./paragraph_spec { Span, cut_at, left_after, moved, spans_of, stretched }

spec fn is_in(text: Document, at: Position) -> Bool {
  text.lines.get(at.line) is some(line) and at.offset <= line.paragraph.chars.size
}

// Where the added text ends, in the last of the new paragraphs.
pub spec fn end_of_added(from: Position, added: [Paragraph]) -> Int {
  (if added.size == 1 { from.offset } else { 0 }) + (added.last()?.chars.size else 0)
}

// The characters of the new paragraph with this index.
pub spec fn chars_after(
  text: Document,
  from: Position,
  to: Position,
  added: [Paragraph],
  index: Int,
) -> [Char] {
  require 0 <= index < added.size and is_in(text, from) and is_in(text, to)

  head = if index == 0 { text.lines[from.line].paragraph.chars[..from.offset] } else { [] }
  tail = if index == added.size - 1 { text.lines[to.line].paragraph.chars[to.offset..] } else { [] }
  head + added[index].chars + tail
}

// Its guides. Those that were added come with their words, and the others stay with what's left of
// theirs. A word that's cut in two has its guide on the first half, unless only plain text is put
// inside it, which then joins the word.
pub spec fn guides_after(
  text: Document,
  from: Position,
  to: Position,
  added: [Paragraph],
  index: Int,
) -> [Span] {
  require 0 <= index < added.size and is_in(text, from) and is_in(text, to)

  first = spans_of(text.lines[from.line].paragraph)
  last = spans_of(text.lines[to.line].paragraph)
  by = end_of_added(from, added) - to.offset
  is_one_line = from.line == to.line

  head = if index > 0 {
    []
  } else if is_one_line and added.size == 1 and added[0].guides.size == 0 {
    stretched(first, from.offset, to.offset, by)
  } else {
    cut_at(first, from.offset)
  }

  tail = if index < added.size - 1 {
    []
  } else {
    left_after(last, if is_one_line { from.offset } else { 0 }, to.offset, by)
  }

  head + moved(spans_of(added[index]), if index == 0 { from.offset } else { 0 }) + tail
}

// The whole text after the edit has those paragraphs, and the others and the titles as they were.
pub spec fn is_edit_of(
  after: Document,
  text: Document,
  from: Position,
  to: Position,
  added: [Paragraph],
) -> Bool {
  end = from.line + added.size
  end <= after.lines.size
    and is_in(text, from)
    and is_in(text, to)
    and after.titles == text.titles
    and after.lines[..from.line] == text.lines[..from.line]
    and after.lines[end..] == text.lines[to.line + 1..]
    and every i in 0..added.size {
      after.lines[from.line + i].paragraph.chars == chars_after(text, from, to, added, i)
        and spans_of(after.lines[from.line + i].paragraph) == guides_after(text, from, to, added, i)
    }
}

// The whole text once this word has been given a reading, or none if that's empty.
pub spec fn is_guide_change_of(after: Document, text: Document, word: Range, reading: Str) -> Bool {
  line = word.from.line
  if not (line < text.lines.size and after.lines.size == text.lines.size) { return false }

  (now, was) = (after.lines[line].paragraph, text.lines[line].paragraph)
  (start, end) = (word.from.offset, word.to.offset)
  after.titles == text.titles
    and after.lines[..line] == text.lines[..line]
    and after.lines[line + 1..] == text.lines[line + 1..]
    and now.chars == was.chars
    and every guide: Guide {
      now.guides.has(guide)
        == (if guide.end <= start or end <= guide.start {
          was.guides.has(guide)
        } else {
          guide.start == start and guide.end == end and guide.reading == reading
        })
    }
}
