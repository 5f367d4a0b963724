// The manuscript that's being written, and what the writer can do to it. There are no ports here.
import ./caret { Caret, Motion }
import ./document { Change, Document, Position, Range }
import ./document_spec { is_edit_of, is_guide_change_of }
import ./manuscript { Manuscript, Place }
import ./notation { is_kanji }
import ./paper { Paper }
import ./paragraph { Guide, Paragraph }
import ./titles { Titles }

type Revision = of_text(Change) | of_titles(Titles)

// What takes the text back to another version, and where the caret was then.
type Step { revision: Revision, caret: Position, version: Int }

pub type Editor {
  pub readonly manuscript: Manuscript,
  pub readonly caret: Caret = Caret {},
  // The other end of the selection.
  anchor: Position? = none,
  clipboard: Frozen<List<Paragraph>> = Frozen.of([]),
  // Names the text as it is now. Undo brings back an earlier number, and an edit takes a new one.
  pub readonly version: Int = 0,
  newest_version: Int = 0,
  // These are shared, since the screen's loop copies the editor for each key.
  undo_steps: List<Frozen<Step>> = [],
  redo_steps: List<Frozen<Step>> = [],
  // Whether the next letter that's typed belongs to the last undo step.
  is_typing: Bool = false,
}

pub fn Editor.new(file: Str, take on: Paper) -> Editor {
  Editor { manuscript: Manuscript.new(Document.read(file), on) }
}

pub fn Editor.place(self) -> Place { @manuscript.place_of(@caret.position) }

pub fn Editor.is_caret_in_pair(self) -> Bool {
  at = @caret.position
  @manuscript.flows[at.line].squares.any(square => square.is_pair and square.start + 1 == at.offset)
}

fn Editor.put_caret(edit self, caret: Caret) {
  @caret = caret
  @anchor = none
  @is_typing = false
}

pub fn Editor.move(edit self, motion: Motion) { @put_caret(@caret.moved(@manuscript, motion)) }

pub fn Editor.select(edit self, motion: Motion) {
  anchor = @anchor else @caret.position
  @move(motion)
  @anchor = anchor
}

pub fn Editor.deselect(edit self) { @anchor = none }

pub fn Editor.selection(self) -> Range? {
  anchor = try @anchor
  if anchor == @caret.position { return none }
  Range { from: min(anchor, @caret.position), to: max(anchor, @caret.position) }
}

pub fn Editor.set_paper(edit self, take on: Paper) {
  // Changing the grid never changes the text, its guides, the caret's place in it or its history.
  claim @manuscript.document == old @manuscript.document and @version == old @version
  claim @caret.position == old @caret.position
  claim @undo_steps == old @undo_steps and @redo_steps == old @redo_steps
  claim identical(@manuscript.paper, on)

  @manuscript = Manuscript.new(copy @manuscript.document.value, on)
  @put_caret(Caret { position: @caret.position })
}

// Makes the revision, and returns the step that undoes it.
fn Editor.revise(edit self, revision: Revision) -> Frozen<Step> {
  back: Revision = match revision {
    :of_text(change) => :of_text(@manuscript.apply(change))
    :of_titles(titles) => :of_titles(@manuscript.swap_titles(titles))
  }

  Frozen.of(Step { revision: back, caret: @caret.position, version: @version })
}

// Every edit comes through here. One that `joins_last` must change the same one line as the last.
fn Editor.commit(edit self, revision: Revision, caret: Position, joins_last: Bool = false) {
  undo = @revise(revision)
  if not joins_last { @undo_steps.push(undo) }
  @redo_steps.clear()
  @newest_version += 1
  @version = @newest_version
  @put_caret(Caret { position: caret })
}

fn Editor.replace(
  edit self,
  from: Position,
  to: Position,
  added: [Paragraph],
  joins_last: Bool = false,
) {
  claim is_edit_of(@manuscript.document, old @manuscript.document, from, to, added)

  (change, end) = @manuscript.document.replacement(from, to, added)
  @commit(:of_text(change), end, joins_last)
}

// Puts the paragraphs in place of the selection, or else at the caret.
fn Editor.insert(edit self, added: [Paragraph], joins_last: Bool = false) {
  spec caret = (old @caret).position
  spec other = (old @anchor) else caret
  claim is_edit_of(
    @manuscript.document,
    old @manuscript.document,
    min(caret, other),
    max(caret, other),
    added,
  )

  if @selection() is some(range) {
    @replace(range.from, range.to, added)
  } else {
    @replace(@caret.position, @caret.position, added, joins_last)
  }
}

// Undo takes back typing a phrase at a time.
pub fn Editor.type_char(edit self, char: Char) {
  require char is not '\n' | '\r'

  @insert([Paragraph.plain("{char}")], joins_last: @is_typing)
  @is_typing = char is not '、' | '。'
}

// Inserts text that may have line breaks, and guides in the file's notation.
pub fn Editor.paste(edit self, text: Str) {
  if text.is_empty() { return }
  @insert(document.read_paragraphs(text))
}

pub fn Editor.copy_selection(edit self) {
  if @selection() is some(range) {
    @clipboard = Frozen.of(@manuscript.document.paragraphs_in(range))
  }
}

pub fn Editor.cut_selection(edit self) {
  if @selection() is none { return }
  @copy_selection()
  @delete_back()
}

pub fn Editor.paste_copied(edit self) {
  copied = copy @clipboard
  if not copied.value.is_empty() { @insert(copied.value) }
}

// Returns the start of the letter before the caret, or the end of the line before.
fn Editor.before_caret(self) -> Position? {
  at = @caret.position
  if at.offset == 0 {
    return if at.line == 0 { none } else { @manuscript.document.end_of_line(at.line - 1) }
  }

  square = @manuscript.flows[at.line].squares.last_where(
    each => not each.is_spacer() and each.start < at.offset
  ) else panic("every character is in a square")
  Position { ..at, offset: if square.is_pair { at.offset - 1 } else { square.start } }
}

// Returns the end of the letter after the caret, or the start of the next line.
fn Editor.after_caret(self) -> Position? {
  at = @caret.position
  if at == @manuscript.document.end() { return none }

  square = @manuscript.flows[at.line].squares.first_where(each => each.end > at.offset)
    else return Position { line: at.line + 1 }
  Position { ..at, offset: if square.is_pair { at.offset + 1 } else { square.end } }
}

pub fn Editor.delete_back(edit self) {
  if @selection() is not none { return @insert([Paragraph.plain("")]) }
  if @before_caret() is some(from) { @replace(from, @caret.position, [Paragraph.plain("")]) }
}

pub fn Editor.delete_forward(edit self) {
  if @selection() is not none { return @insert([Paragraph.plain("")]) }
  if @after_caret() is some(to) { @replace(@caret.position, to, [Paragraph.plain("")]) }
}

// Returns the guided word that has this character, or else the run of kanji without guides.
fn word_around(source: Paragraph, at: Int) -> (Size, Size)? {
  if source.guides.first_where(each => each.start <= at < each.end) is some(guide) {
    return (guide.start, guide.end)
  }

  if not is_kanji(try source.chars.get(at)) { return none }
  earliest = source.guides.last_where(each => each.end <= at)?.end else 0
  latest = source.guides.first_where(each => each.start > at)?.start else source.chars.size
  var start = at, end = at + 1
  while start > earliest and is_kanji(source.chars[start - 1]) { start -= 1 }
  while end < latest and is_kanji(source.chars[end]) { end += 1 }
  (start, end)
}

// Returns what a guide would go beside: the selection, or the word at the caret or just before it.
pub fn Editor.word_to_guide(self) -> Range? {
  if @selection() is some(range) {
    return if range.from.line == range.to.line { range } else { none }
  }

  at = @caret.position
  source = @manuscript.document.lines[at.line].paragraph
  (start, end) = try (word_around(source, at.offset) else word_around(source, at.offset - 1))
  Range { from: Position { ..at, offset: start }, to: Position { ..at, offset: end } }
}

// Returns what the guides that overlap this word say now.
pub fn Editor.reading_of(self, word: Range) -> Text {
  guides = @manuscript.document.lines[word.from.line].paragraph.guides
  guides
    .filter(guide => guide.start < word.to.offset and word.from.offset < guide.end)
    .map(guide => guide.reading)
    .join("")
}

// An empty reading removes the guide.
pub fn Editor.set_guide(edit self, word: Range, reading: Str) {
  require word.from.line == word.to.line
  require not reading.has('\n') and not reading.has('\r')

  // The word has just this guide, and no other guide, character or paragraph changes.
  claim is_guide_change_of(@manuscript.document, old @manuscript.document, word, reading)

  source = @manuscript.document.lines[word.from.line].paragraph
  (start, end) = (word.from.offset, word.to.offset)
  guided = if reading.is_empty() {
    source.without_guides(start, end)
  } else {
    source.with_guide(Guide { start, end, reading })
  }

  if guided == source { return @deselect() }
  @commit(:of_text(document.change_of_line(word.from.line, guided)), @caret.position)
}

pub fn Editor.set_titles(edit self, title: Str, author: Str) {
  // The text and its guides stay as they were.
  claim @manuscript.document.lines == (old @manuscript.document).lines

  given = Titles.new(title, author)
  present = @manuscript.document.titles
  if given.title() == present.title() and given.author() == present.author() { return }
  @commit(:of_titles(given), @caret.position)
}

// Goes to a step's version, and returns the step that comes back.
fn Editor.travel(edit self, step: Step) -> Frozen<Step> {
  back = @revise(step.revision)
  @version = step.version
  @put_caret(Caret { position: step.caret })
  back
}

pub fn Editor.undo(edit self) {
  step = @undo_steps.pop() else return
  back = @travel(step.value)
  @redo_steps.push(back)
}

pub fn Editor.redo(edit self) {
  step = @redo_steps.pop() else return
  back = @travel(step.value)
  @undo_steps.push(back)
}
