// How a paragraph is spelled in a file or a paste. This is Aozora Bunko's notation, in which a
// guide is written ｜東京駅《とうきょうえき》, and the bar may be left out before a run of kanji.
import unicode
import ./paragraph { Paragraph, Reading, text_of }

// Aozora Bunko's notes for a sign of the notation that's meant as ordinary text.
table Escape | char: Char | note: Str {
  open       | '《'       | "※［＃始め二重山括弧、1-1-52］"
  close      | '》'       | "※［＃終わり二重山括弧、1-1-53］"
  bar        | '｜'       | "※［＃縦線、1-1-35］"
  note_sign  | '※'        | "※［＃米印、1-2-8］"
}

fn is_sign(char: Char) -> Bool { char is '《' | '》' | '｜' }

pub fn is_kanji(char: Char) -> Bool {
  is_variation_selector = char is '\u{fe00}'..='\u{fe02}' | '\u{e0100}'..='\u{e01ef}'
  unicode.script(char) is :han or char is '〆' | 'ヶ' or is_variation_selector
}

// Returns where the run of kanji at the end of `chars` starts, which is their size if there's none.
fn kanji_run_start(chars: [Char]) -> Size {
  claim result <= chars.size

  if chars.find_last_where(char => not is_kanji(char)) is some(other) { other + 1 } else { 0 }
}

fn unescaped(chars: [Char]) -> Text {
  spelled = text_of(chars)
  var text = "", rest: Str = spelled
  while not rest.is_empty() {
    if Escape.all.first_where(escape => rest.starts_with(escape.note)) is some(escape) {
      text.push_char(escape.char)
      rest = rest.trim_prefix(escape.note)
    } else if rest.next_char() is some(char) {
      text.push_char(char)
    }
  }

  text
}

pub fn escaped(text: Str) -> Text {
  var spelled = ""
  for char in text.chars {
    if Escape.all.first_where(escape => escape.char == char) is some(escape) {
      spelled.add(escape.note)
    } else {
      spelled.push_char(char)
    }
  }

  spelled
}

data GuidedEnding { before: [Char], word: [Char], reading: [Char] }

// Takes apart the text before a 》, or returns none if that bracket doesn't close a guide.
fn guided_ending(chars: [Char]) -> GuidedEnding? {
  open = try chars.find_last_where(char => is_sign(char))
  if chars[open] != '《' or open + 1 == chars.size { return none }

  head = chars[..open]
  reading = chars[open + 1..]
  if head.find_last_where(char => is_sign(char)) is some(bar)
      and head[bar] == '｜'
      and bar + 1 < open {
    return GuidedEnding { before: head[..bar], word: head[bar + 1..], reading }
  }

  start = kanji_run_start(head)
  if start == open { return none }
  GuidedEnding { before: head[..start], word: head[start..], reading }
}

// Reads one line. Signs that don't make a whole guide are ordinary text, so every line can be read.
pub fn read(line: Str) -> Paragraph {
  chars = line.char_list()
  var read_so_far = Paragraph.plain(""), done: Size = 0
  for at, char in chars {
    if char == '》' and guided_ending(chars[done..at]) is some(ending) {
      read_so_far.add_plain(unescaped(ending.before).char_list())
      read_so_far.add_guided(unescaped(ending.word).char_list(), unescaped(ending.reading))
      done = at + 1
    }
  }

  read_so_far.add_plain(unescaped(chars[done..]).char_list())
  read_so_far
}

fn spell(source: Paragraph, piece: fn(Str) -> Text) -> Text {
  var line = "", done: Size = 0
  for guide in source.guides {
    line.add(piece(text_of(source.chars[done..guide.start])))
    line.add("｜{piece(text_of(source.chars[guide.start..guide.end]))}《{piece(guide.reading)}》")
    done = guide.end
  }

  line + piece(text_of(source.chars[done..]))
}

// Returns a line that reads back as this paragraph. The notes are hard on a human reader, so
// they're only used if the line would be misread without them.
pub fn write(source: Paragraph) -> Text {
  line = spell(source, text => text)
  if read(line) == source { line } else { spell(source, text => escaped(text)) }
}
