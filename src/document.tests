// Returns the file after `from..to` is replaced. A position is a line and an offset.
fn edited(file: Str, from: (Size, Size), to: (Size, Size), added: Str) -> Text {
  var document = Document.read(file)
  (change, _) = document.replacement(
    Position { line: from.0, offset: from.1 },
    Position { line: to.0, offset: to.1 },
    read_paragraphs(added),
  )
  undo = document.apply(change)
  result = document.file_text()
  _ = document.apply(undo)
  expect document.file_text() == file
  result
}

test "a file that isn't edited is saved as it was read" {
  file =
    each("", "\n", "漢字《かんじ》\n\n《あ》", "\u{feff}あ\r\nい\r\n", "\u{feff}\u{feff}", "\t\x1b")
  expect Document.read(file).file_text() == file
}

test "so is any text without a CR" (text: Text) {
  file = text.replace("\r", "")
  expect Document.read(file).file_text() == file
}

test "mixed line breaks are all saved the same way" {
  expect Document.read("あ\r\nい\nう\rえ").file_text() == "あ\r\nい\r\nう\r\nえ"
}

test "only the line that's edited is spelled again" {
  expect edited("山《やま》\n川《かわ》", (1, 0), (1, 0), "小") == "山《やま》\n小｜川《かわ》"
}

test "lines are split and joined with their guides" {
  expect edited("山《やま》と川《かわ》", (0, 1), (0, 1), "\n") == "｜山《やま》\nと｜川《かわ》"
  expect edited("山《やま》と\nの\n小川《おがわ》", (0, 1), (2, 1), "")
    == "｜山《やま》｜川《おがわ》"
  expect edited("あい\r\n", (0, 1), (0, 1), "一\r海《うみ》") == "あ一\r\n｜海《うみ》い\r\n"
}

test "a guided word that's pasted inside another keeps its own guide" {
  expect edited("東京《とうきょう》", (0, 1), (0, 1), "北《きた》")
    == "｜東《とうきょう》｜北《きた》京"
}

test "text that begins with U+FEFF keeps it" {
  saved = edited("あ", (0, 0), (0, 0), "\u{feff}")
  expect Document.read(saved).lines[0].paragraph.chars == ['\u{feff}', 'あ']
}
