import ./paragraph { text_of }

fn editing(file: Str) -> Editor { Editor.new(file, Paper { height: 4, width: 2 }) }

fn Editor.file(self) -> Text { @manuscript.document.file_text() }

fn Editor.type_text(edit self, text: Str) {
  for char in text.chars { @type_char(char) }
}

test "a paste reads guides, and typing takes each sign as it is" {
  var state = editing("")
  state.paste("山《やま》\r川")
  state.type_text("と《題》")
  expect state.file() == "｜山《やま》\n川と《題》"
  expect state.manuscript.document.lines[1].paragraph.guides.is_empty()
}

test "deleting takes a whole letter, but only one digit of a pair" {
  var state = editing("か\u{3099}12葛\u{e0100}")
  state.delete_forward()
  expect state.file() == "12葛\u{e0100}"
  state.move(:end)
  state.delete_back()
  state.delete_back()
  expect state.file() == "1"
}

test "deleting at the end of a line joins it to the next, and at the ends of the text does nothing" {
  var state = editing("あ\nい\nう")
  state.delete_back()
  state.move(:foot)
  state.delete_forward()
  state.move(:left)
  state.move(:top)
  state.delete_back()
  state.move(:end)
  state.delete_forward()
  expect state.file() == "あいう" and state.version == 2
}

test "undo takes back a phrase, and redo returns it" {
  var state = editing("山《やま》")
  state.type_text("はい、あの")
  state.undo()
  expect state.file() == "はい、｜山《やま》"
  state.undo()
  expect state.file() == "山《やま》" and state.version == 0
  state.redo()
  state.redo()
  expect state.file() == "はい、あの｜山《やま》" and state.caret.position == Position { offset: 5 }
}

test "text that's cut and pasted takes its guides along" {
  var state = editing("あ山《やま》\n川《かわ》い")
  state.move(:down)
  for _ in 0..3 { state.select(:down) }
  state.cut_selection()
  expect state.file() == "あい"
  state.move(:end)
  state.paste_copied()
  expect state.file() == "あい｜山《やま》\n｜川《かわ》"
}

test "a copy of part of a word has no guide" {
  var state = editing("東京《とうきょう》")
  state.paste_copied()
  state.select(:down)
  state.copy_selection()
  state.move(:end)
  state.paste_copied()
  expect state.file() == "｜東京《とうきょう》東"
}

test "a guide goes on the word at the caret, or the one just before it" {
  expected: List<(Int, Int)?> = [none, (1, 3), (1, 3), (3, 4), (4, 6), (4, 6), (4, 6), none]
  var state = editing("の東京｜駅《えき》前店の")
  for word in expected {
    expect state.word_to_guide().map(range => (range.from.offset, range.to.offset)) == word
    state.move(:down)
  }
}

table Letter  | char: Char {
  kana        | 'あ'
  kanji       | '山'
  digit       | '1'
  stop        | '。'
  opening     | '「'
  guide_open  | '《'
  guide_close | '》'
  bar         | '｜'
}

type Action =
  | type_letter(Letter)
  | paste_guided
  | paste_paragraphs
  | new_line
  | delete_back
  | delete_forward
  | move(Motion)
  | select(Motion)
  | cut
  | copy_selection
  | paste_copied
  | guide(Letter?)
  | set_titles(Letter?, Letter?)
  | change_paper(paper.Rule)
  | undo
  | redo

fn Editor.act(edit self, action: Action) {
  match action {
    :type_letter(letter) => @type_char(letter.char)
    :paste_guided => @paste("｜承知《うけたまわりしる》")
    :paste_paragraphs => @paste("海《うみ》\n\nと谷間《たにま》")
    :new_line => @paste("\n")
    :delete_back => @delete_back()
    :delete_forward => @delete_forward()
    :move(motion) => @move(motion)
    :select(motion) => @select(motion)
    :guide(letter) => if @word_to_guide() is some(word) {
      @set_guide(word, if letter is some(only) { "{only.char}" } else { "" })
    }
    :set_titles(title, author) => @set_titles("{title?.char else ' '}", "{author?.char else ' '}")
    :cut => @cut_selection()
    :copy_selection => @copy_selection()
    :paste_copied => @paste_copied()
    :change_paper(rule) => @set_paper(Paper { height: 3 + Int(rule), rule })
    :undo => @undo()
    :redo => @redo()
  }
}

// The model is a plain list of characters, with line breaks among them. Each character of a guided
// word has that word's label, so there are no offsets to keep up to date.
data Label { word: Int, reading: Text }
data Cell { char: Char, label: Label? = none }

fn plain(text: Str) -> List<Cell> { text.char_list().map(char => Cell { char }) }

fn guided(text: Str, word: Int, reading: Str) -> List<Cell> {
  text.char_list().map(char => Cell { char, label: Label { word, reading } })
}

// Numbers each word by where it begins, so that two lists can be compared.
fn renumbered(cells: [Cell]) -> List<Cell> {
  cells.map(cell => {
    label = cell.label else return cell
    word = cells.find_where(other => other.label == label) else panic("it has itself")
    Cell { ..cell, label: Label { ..label, word } }
  })
}

fn spliced(cells: [Cell], from: Size, to: Size, added: [Cell]) -> List<Cell> {
  // This is the word that's on both sides of the edit.
  around = if cells.get(from - 1)?.label == cells.get(to)?.label {
    cells.get(to)?.label
  } else {
    none
  }

  joins_word = added.all(cell => cell.label is none and cell.char != '\n')
  middle = added.map(cell => Cell {
    ..cell,
    label: if joins_word {
      around
    } else {
      cell.label.map(label => Label { ..label, word: -1 - label.word })
    },
  })

  tail = cells[to..].map(cell => if cell.label == around and not joins_word {
    Cell { char: cell.char }
  } else {
    cell
  })

  renumbered(cells[..from] + middle + tail)
}

// Takes the label off every word that has a character in `touching`.
fn unlabeled(cells: [Cell], touching: [Cell]) -> List<Cell> {
  cells.map(cell => if touching.any(other => other.label == cell.label) {
    Cell { char: cell.char }
  } else {
    cell
  })
}

fn Editor.cells(self) -> List<Cell> {
  var cells = List<Cell>()
  for index, line in @manuscript.document.lines {
    if index > 0 { cells.push(Cell { char: '\n' }) }
    top = cells.size
    cells.append(plain(text_of(line.paragraph.chars)))
    for guide in line.paragraph.guides {
      for edit cell in cells[top + guide.start..top + guide.end] {
        cell.label = Label { word: top + guide.start, reading: guide.reading }
      }
    }
  }

  cells
}

fn Editor.index_of(self, at: Position) -> Size {
  @manuscript.document.lines[..at.line].sum(line => line.paragraph.chars.size + 1) + at.offset
}

// Takes each action in the editor and in the model, and expects the same text and guides of both.
fn follow_model(take editor: Editor, actions: [Action]) {
  var clipboard = List<Cell>(), versions = Map<Int, List<Cell>>()
  for action in actions {
    before = editor.cells()
    versions[editor.version] = before
    at = editor.index_of(editor.caret.position)
    other = editor.index_of(editor.anchor else editor.caret.position)
    (start, end) = (min(at, other), max(at, other))
    word =
      editor.word_to_guide().map(range => (editor.index_of(range.from), editor.index_of(range.to)))
    if action is :cut | :copy_selection and start < end {
      clipboard = unlabeled(before[start..end], before[..start] + before[end..])
    }

    editor.act(action)
    (from, to, added): (Int, Int, List<Cell>) = match action {
      :type_letter(letter) => (start, end, plain("{letter.char}"))
      :paste_guided => (start, end, guided("承知", 0, "うけたまわりしる"))
      :paste_paragraphs =>
        (start, end, guided("海", 0, "うみ") + plain("\n\nと") + guided("谷間", 1, "たにま"))
      :paste_copied if not clipboard.is_empty() => (start, end, clipboard)
      :new_line => (start, end, plain("\n"))
      :cut => (start, end, [])
      :delete_back | :delete_forward if start < end => (start, end, [])
      :delete_back => (max(at - 1, 0), at, [])
      :delete_forward => (at, min(at + 1, before.size), [])
      :guide(letter) if word is some((first, last)) => {
        var expected = unlabeled(before, before[first..last])
        for edit cell in expected[first..last] {
          cell.label = letter.map(only => Label { word: first, reading: "{only.char}" })
        }

        expect editor.cells() == expected
        continue
      }
      :move(_)
          | :select(_)
          | :copy_selection
          | :paste_copied
          | :guide(_)
          | :set_titles(..)
          | :change_paper(_) => {
        expect editor.cells() == before
        continue
      }
      :undo | :redo => {
        expect editor.cells() == versions.get(editor.version)
        continue
      }
    }

    expect editor.cells() == spliced(before, from, to, added)
    expect editor.index_of(editor.caret.position) == from + added.size
  }
}

const guided_lines = "私《わたし》は東京駅《とうきょうえき》\n12\n今日《きょう》山《やま》"

test "each edit changes the text and its guides as it would a plain list" (actions: List<Action>) {
  follow_model(editing(guided_lines), actions)
}

fn Editor.positions(self) -> List<Position> {
  var positions = List<Position>()
  for line, each in @manuscript.document.lines {
    for offset in 0..=each.paragraph.chars.size { positions.push(Position { line, offset }) }
  }

  positions
}

test "each edit of every selection changes the text as it would a plain list" {
  action: Action = each(
    Action.type_letter(:kana),
    Action.paste_guided,
    Action.paste_paragraphs,
    Action.new_line,
    Action.delete_back,
    Action.delete_forward,
    Action.guide(Letter.kana),
    Action.guide(none),
  )
  state = editing(guided_lines)
  for anchor in state.positions() {
    for position in state.positions() {
      follow_model(Editor { ..state, anchor, caret: Caret { position } }, [action, :undo, :redo])
    }
  }
}

test "every cut and copy, wherever it's pasted, changes the text as it would a plain list" {
  taking = each(Action.cut, Action.copy_selection)
  state = editing(guided_lines)
  positions = state.positions()
  for index, anchor in positions {
    for position in positions[index + 1..] {
      var actions: List<Action> = [taking, :move(:start)]
      for _ in positions { actions.append([:paste_copied, :undo, :move(:down)]) }
      follow_model(Editor { ..state, anchor, caret: Caret { position } }, actions)
    }
  }
}

test "the reading on offer is that of the words that have a character in the selection" {
  state = editing("私《わたし》は東京《とうきょう》駅《えき》前｜店《みせ》")
  cells = state.cells()
  for from in 0..cells.size {
    for to in from + 1..=cells.size {
      var labels = cells[from..to].filter_map(cell => cell.label)
      labels.dedup()
      word = Range { from: Position { offset: from }, to: Position { offset: to } }
      expect state.reading_of(word) == labels.map(label => label.reading).join("")
    }
  }
}

test "what's saved opens as it was, a version names one text, and undo reaches the start" (
  actions: List<Action>,
) {
  file = "私《わたし》は\r\n12"
  var state = editing(file), versions = Map.of_pairs([(0, Text(file))])
  for action in actions {
    state.act(action)
    expect versions.get_or_insert(state.version, state.file()) == state.file()
    expect Document.read(state.file()).lines.map(line => line.paragraph)
      == state.manuscript.document.lines.map(line => line.paragraph)
  }

  for _ in actions { state.undo() }
  expect state.file() == file and state.version == 0
}
