// One paragraph of the text, with its pronunciation guides. Nothing here knows about the paper.
import ./paragraph_spec { cut_at, inside, left_after, moved, spans_of, stretched }

// What a guide says, such as かんじ.
pub type Reading = Text where it.size > 0

// A pronunciation guide for the word at `start..end` of its paragraph.
pub data Guide { start: Size, end: Size, reading: Reading } where start < end

pub type Paragraph { pub readonly chars: List<Char> = [], pub readonly guides: List<Guide> = [] }
  // Every guide has a word in the text, and no two guides share a character.
  claim every guide in @guides { guide.end <= @chars.size }
  claim every i in 1..@guides.size { @guides[i - 1].end <= @guides[i].start }

pub Paragraph is Equal

pub fn Paragraph.plain(text: Str) -> Paragraph { Paragraph { chars: text.char_list() } }

pub fn text_of(chars: [Char]) -> Text {
  claim result.char_count() == chars.size

  var text = ""
  text.reserve(3 * chars.size)  // A Japanese character takes three bytes.
  for char in chars { text.push_char(char) }
  text
}

// Adds a word at the end, with a guide beside it.
pub fn Paragraph.add_guided(edit self, word: [Char], reading: Reading) {
  require word.size > 0

  start = @chars.size
  @chars.extend(word)
  @guides.push(Guide { start, end: @chars.size, reading })
}

pub fn Paragraph.add_plain(edit self, chars: [Char]) { @chars.extend(chars) }

// Returns the characters in `from..to`, with the guides of the words that are wholly there.
pub fn Paragraph.part(self, from: Size, to: Size) -> Paragraph {
  require from <= to <= @chars.size
  claim result.chars == @chars[from..to]
  claim spans_of(result) == moved(inside(spans_of(self), from, to), -from)

  var guides = List<Guide>()
  for guide in @guides {
    if from <= guide.start and guide.end <= to {
      guides.push(Guide { ..guide, start: guide.start - from, end: guide.end - from })
    }
  }

  Paragraph { chars: copy @chars[from..to], guides }
}

// Returns where a guide belongs once `from..to` has been replaced by `added` characters. It follows
// what's left of its word, and is none if nothing is.
fn Guide.after_edit(self, from: Size, to: Size, added: Size) -> Guide? {
  require from <= to

  if from <= @start and @end <= to { return none }
  shift = added - (to - from)
  start = if @start < from { @start } else { max(@start, to) + shift }
  end = if @end > to { @end + shift } else { min(@end, from) }
  Guide { start, end, reading: @reading }
}

// Returns the paragraph with `from..to` replaced. A guide stays with what's left of its word, and
// the word takes in any text that's put strictly inside it.
pub fn Paragraph.replaced(self, from: Size, to: Size, added: [Char]) -> Paragraph {
  require from <= to <= @chars.size
  claim result.chars == @chars[..from] + added + @chars[to..]

  // No guide is lost while any of its word is left. Each is beside just what's left of its word,
  // wherever that has moved to, and what's been put strictly inside it.
  spec by = added.size - (to - from)
  claim spans_of(result)
    == stretched(spans_of(self), from, to, by) + left_after(spans_of(self), from, to, by)

  var chars = copy @chars[..from]
  chars.extend(added)
  chars.extend(@chars[to..])
  Paragraph { chars, guides: @guides.filter_map(guide => guide.after_edit(from, to, added.size)) }
}

// Returns the paragraph with no guide on any of `from..to`.
pub fn Paragraph.without_guides(self, from: Size, to: Size) -> Paragraph {
  claim result.chars == @chars
  claim every guide: Guide {
    result.guides.has(guide) == (@guides.has(guide) and (guide.end <= from or to <= guide.start))
  }

  Paragraph { ..self, guides: @guides.filter(guide => guide.end <= from or to <= guide.start) }
}

// Returns the paragraph with this guide, in place of any that it overlaps.
pub fn Paragraph.with_guide(self, added: Guide) -> Paragraph {
  require added.end <= @chars.size
  claim result.chars == @chars and result.guides.has(added)
  claim every guide: Guide {
    if guide != added {
      result.guides.has(guide)
        == (@guides.has(guide) and (guide.end <= added.start or added.end <= guide.start))
    }
  }

  var guides = @guides.filter(guide => guide.end <= added.start)
  guides.push(added)
  guides.append(@guides.filter(guide => added.end <= guide.start))
  Paragraph { ..self, guides }
}

// Returns the text before `at` and the text from there on. If that cuts a word in two, its guide
// stays with the first half.
pub fn Paragraph.split(self, at: Size) -> (Paragraph, Paragraph) {
  require at <= @chars.size
  claim result.0.chars + result.1.chars == @chars and result.0.chars.size == at
  claim spans_of(result.0) == cut_at(spans_of(self), at)
  claim spans_of(result.1) == left_after(spans_of(self), at, at, -at)

  (@replaced(at, @chars.size, []), @part(at, @chars.size))
}

pub fn Paragraph.followed_by(take self, next: Paragraph) -> Paragraph {
  claim result.chars == old @chars + next.chars
  claim spans_of(result) == spans_of(old self) + moved(spans_of(next), old @chars.size)

  shift = @chars.size
  shifted =
    next.guides.map(guide => Guide { ..guide, start: guide.start + shift, end: guide.end + shift })
  Paragraph { chars: @chars + next.chars, guides: @guides + shifted }
}
