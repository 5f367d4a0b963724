import ./paragraph { text_of }

fn editing(file: Str) -> Editor { Editor.new(file, Paper { height: 4, width: 2 }) }

fn Editor.file(self) -> Text { @sheets.document.file_text() }

fn Editor.type_text(edit self, text: Str) {
  for char in text.chars { @type_char(char) }
}

test "a paste reads guides, and typing takes each sign as it is" {
  var state = editing("")
  state.paste("山《やま》\r川")
  state.type_text("と《題》")
  expect state.file() == "｜山《やま》\n川と《題》"
  expect state.sheets.document.lines[1].paragraph.guides.is_empty()
}

test "deleting takes a whole letter, but only one digit of a pair" {
  var state = editing("か\u{3099}12葛\u{e0100}")
  state.delete_forward()
  expect state.file() == "12葛\u{e0100}"
  state.move(:end)
  state.delete_back()
  state.delete_back()
  expect state.file() == "1"
}

test "deleting at the end of a line joins it to the next, and at the ends of the text does nothing" {
  var state = editing("あ\nい\nう")
  state.delete_back()
  state.move(:foot)
  state.delete_forward()
  state.move(:left)
  state.move(:top)
  state.delete_back()
  state.move(:end)
  state.delete_forward()
  expect state.file() == "あいう" and state.version == 2
}

test "undo takes back a phrase, and redo returns it" {
  var state = editing("山《やま》")
  state.type_text("はい、あの")
  state.undo()
  expect state.file() == "はい、｜山《やま》"
  state.undo()
  expect state.file() == "山《やま》" and state.version == 0
  state.redo()
  state.redo()
  expect state.file() == "はい、あの｜山《やま》" and state.caret.position == Position { offset: 5 }
}

test "text that's cut and pasted takes its guides along" {
  var state = editing("あ山《やま》\n川《かわ》い")
  state.move(:down)
  for _ in 0..3 { state.select(:down) }
  state.cut_selection()
  expect state.file() == "あい"
  state.move(:end)
  state.paste_copied()
  expect state.file() == "あい｜山《やま》\n｜川《かわ》"
}

test "a copy of part of a word has no guide" {
  var state = editing("東京《とうきょう》")
  state.paste_copied()
  state.select(:down)
  state.copy_selection()
  state.move(:end)
  state.paste_copied()
  expect state.file() == "｜東京《とうきょう》東"
}

test "a guide goes on the word at the caret, or the one just before it" {
  expected: List<(Int, Int)?> = [none, (1, 3), (1, 3), (3, 4), (4, 6), (4, 6), (4, 6), none]
  var state = editing("の東京｜駅《えき》前店の")
  for word in expected {
    expect state.word_to_guide().map(range => (range.from.offset, range.to.offset)) == word
    state.move(:down)
  }
}

table Letter  | char: Char {
  kana        | 'あ'
  kanji       | '山'
  digit       | '1'
  stop        | '。'
  opening     | '「'
  guide_open  | '《'
  guide_close | '》'
  bar         | '｜'
}

type Action =
  | type_letter(Letter)
  | paste_guided
  | new_line
  | delete_back
  | delete_forward
  | move(Motion)
  | select(Motion)
  | guide(Letter?)
  | undo
  | redo

fn Editor.act(edit self, action: Action) {
  match action {
    :type_letter(letter) => @type_char(letter.char)
    :paste_guided => @paste("｜承知《うけたまわりしる》")
    :new_line => @paste("\n")
    :delete_back => @delete_back()
    :delete_forward => @delete_forward()
    :move(motion) => @move(motion)
    :select(motion) => @select(motion)
    :guide(letter) => if @word_to_guide() is some(word) {
      @set_guide(word, if letter is some(only) { "{only.char}" } else { "" })
    }
    :undo => @undo()
    :redo => @redo()
  }
}

// Returns the text without its guides.
fn Editor.chars(self) -> List<Char> {
  @sheets.document.lines.map(line => text_of(line.paragraph.chars)).join("\n").char_list()
}

fn Editor.index_of(self, at: Position) -> Size {
  @sheets.document.lines[..at.line].sum(line => line.paragraph.chars.size + 1) + at.offset
}

test "each edit changes the text as it would a plain list of characters" (actions: List<Action>) {
  var state = editing("私《わたし》は\n12")
  for action in actions {
    before = state.chars()
    at = state.index_of(state.caret.position)
    other = state.index_of(state.anchor else state.caret.position)
    (start, end) = (min(at, other), max(at, other))
    state.act(action)

    (from, to, added): (Int, Int, Text) = match action {
      :type_letter(letter) => (start, end, "{letter.char}")
      :paste_guided => (start, end, "承知")
      :new_line => (start, end, "\n")
      :delete_back | :delete_forward if start < end => (start, end, "")
      :delete_back => (max(at - 1, 0), at, "")
      :delete_forward => (at, min(at + 1, before.size), "")
      :move(_) | :select(_) | :guide(_) => {
        expect state.chars() == before
        continue
      }
      :undo | :redo => continue
    }

    expect text_of(state.chars()) == text_of(before[..from]) + added + text_of(before[to..])
    expect state.index_of(state.caret.position) == from + added.char_count()
  }
}

test "what's saved opens as it was, a version names one text, and undo reaches the start" (
  actions: List<Action>,
) {
  file = "私《わたし》は\r\n12"
  var state = editing(file), versions = Map.of_pairs([(0, Text(file))])
  for action in actions {
    state.act(action)
    expect versions.get_or_insert(state.version, state.file()) == state.file()
    expect Document.read(state.file()).lines.map(line => line.paragraph)
      == state.sheets.document.lines.map(line => line.paragraph)
  }

  for _ in actions { state.undo() }
  expect state.file() == file and state.version == 0
}
