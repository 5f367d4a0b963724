// Returns the file after `from..to` is replaced. A position is a line and an offset.
fn edited(file: Str, from: (Size, Size), to: (Size, Size), added: Str) -> Text {
  var document = Document.read(file)
  (change, _) = document.replacement(
    Position { line: from.0, offset: from.1 },
    Position { line: to.0, offset: to.1 },
    read_paragraphs(added),
  )
  undo = document.apply(change)
  result = document.file_text()
  _ = document.apply(undo)
  expect document.file_text() == file
  result
}

test "a file that isn't edited is saved as it was read" {
  file =
    each("", "\n", "漢字《かんじ》\n\n《あ》", "\u{feff}あ\r\nい\r\n", "\u{feff}\u{feff}", "\t\x1b")
  expect Document.read(file).file_text() == file
}

test "any text without a CR is saved as it was read" (text: Text) {
  file = text.replace("\r", "")
  expect Document.read(file).file_text() == file
}

test "mixed line breaks are all saved the same way" {
  expect Document.read("あ\r\nい\nう\rえ").file_text() == "あ\r\nい\r\nう\r\nえ"
}

test "only the line that's edited is spelled again" {
  expect edited("山《やま》\n川《かわ》", (1, 0), (1, 0), "小") == "山《やま》\n小｜川《かわ》"
}

test "lines are split and joined with their guides" {
  expect edited("山《やま》と川《かわ》", (0, 1), (0, 1), "\n") == "｜山《やま》\nと｜川《かわ》"
  expect edited("山《やま》と\nの\n小川《おがわ》", (0, 1), (2, 1), "")
    == "｜山《やま》｜川《おがわ》"
  expect edited("あい\r\n", (0, 1), (0, 1), "一\r海《うみ》") == "あ一\r\n｜海《うみ》い\r\n"
}

test "a guided word that's pasted inside another keeps its own guide" {
  expect edited("東京《とうきょう》", (0, 1), (0, 1), "北《きた》")
    == "｜東《とうきょう》｜北《きた》京"
}

test "text that begins with U+FEFF keeps it" {
  saved = edited("あ", (0, 0), (0, 0), "\u{feff}")
  expect Document.read(saved).lines[0].paragraph.chars == ['\u{feff}', 'あ']
}

// Returns the title, the author and the characters of the text.
fn parts_of(file: Str) -> (Text, Text, Text) {
  found = Document.read(file)
  text = found.lines.map(line => paragraph.text_of(line.paragraph.chars)).join("\n")
  (found.titles.title(), found.titles.author(), text)
}

test "the title and then the author are the file's first lines" {
  expect parts_of("［＃題名：夜］\n［＃著者：五十嵐《いがらし》］\n山")
    == ("夜", "五十嵐《いがらし》", "山")
  expect parts_of("\u{feff}［＃題名：\u{3000}［夜］ ］\r\n山") == ("［夜］", "", "山")
  expect parts_of(each("［＃著者：葵］", "［＃著者：葵］\n")) == ("", "葵", "")
  expect parts_of("［＃著者：葵］\n［＃題名：夜］\n山") == ("", "葵", "［＃題名：夜］\n山")
  expect parts_of("［＃題名：夜］\n［＃題名：朝］") == ("夜", "", "［＃題名：朝］")
}

test "a title's or an author's line is ordinary text if it's out of place or empty" {
  file = each(
    "［＃題名：］\n山",
    "［＃題名：\u{3000}］\n［＃著者：葵］",
    "\n［＃題名：夜］",
    "［＃題名：夜］山",
    " ［＃著者：葵］",
    "※［＃始め角括弧、1-1-46］山",
    "山\n※［＃始め角括弧、1-1-46］＃題名：夜］",
  )
  expect parts_of(file) == ("", "", file)
}

test "a first line that looks like a title's is saved with a note for its bracket" {
  saved = edited("山", (0, 0), (0, 0), "［＃題名：夜］\n")
  expect saved == "※［＃始め角括弧、1-1-46］＃題名：夜］\n山"
  expect parts_of(saved) == ("", "", "［＃題名：夜］\n山")
}

table Lookalike | spelled: Str {
  empty         | ""
  title         | "［＃題名：夜］"
  author        | "［＃著者： 葵《あおい》］"
  no_title      | "［＃題名：］"
  noted_title   | "※［＃始め角括弧、1-1-46］＃題名：夜］"
  noted_author  | "※［＃始め角括弧、1-1-46］＃著者：葵《あおい》］"
  noted_twice   | "※［＃米印、1-2-8］［＃始め角括弧、1-1-46］＃題名：夜］"
  after_mark    | "\u{feff}［＃題名：夜］"
}

fn lookalike_texts() -> List<Text> {
  lines = Lookalike.all.map(line => Text(line.spelled))
  two = lines.flat_map(first => lines.map(second => first + "\n" + second))
  lines + two + two.flat_map(start => lines.map(last => start + "\n" + last))
}

test "lines that look like titles are saved as they were read, in whatever order they come" {
  for file in lookalike_texts() { expect Document.read(file).file_text() == file }
}

test "lines that look like titles open again as they were, below any title and author" {
  before = Document.read(each("", "\u{feff}\r\n", "［＃題名：朝］"))
  titles = Titles.new(each("", "夜", "］", "［＃著者：葵］"), each("", "葵《あおい》"))
  for text in lookalike_texts() {
    paragraphs = read_paragraphs(text)
    saved = Document { ..before, titles, lines: paragraphs.map(source => line_of(source)) }

    opened = Document.read(saved.file_text())
    expect opened.titles == titles and opened.lines.map(line => line.paragraph) == paragraphs
  }
}
