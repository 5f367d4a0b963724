// Shows how a line is read, with each guided word as [word=reading].
fn as_read(line: Str) -> Text {
  found = read(line)
  var shown = ""
  for at, char in found.chars {
    if found.guides.any(guide => guide.start == at) { shown.add("[") }
    shown.push_char(char)
    for guide in found.guides {
      if guide.end == at + 1 { shown.add("={guide.reading}]") }
    }
  }

  shown
}

test "a guide belongs to the kanji before it, or to all that follows a bar" {
  expect as_read("この漢字《かんじ》は") == "この[漢字=かんじ]は"
  expect as_read("時々《ときどき》雨《あめ》") == "[時々=ときどき][雨=あめ]"
  expect as_read("新｜東京駅《とうきょうえき》") == "新[東京駅=とうきょうえき]"
  expect as_read("｜a｜API《エーピーアイ》") == "｜a[API=エーピーアイ]"
  expect as_read("葛\u{e0100}城《かつらぎ》") == "[葛\u{e0100}城=かつらぎ]"
}

test "the run of kanji takes in each sign that's written as one, wherever it is in the word" {
  sign = each("〆", "ヶ", "々", "〇", "〻", "𠮷")
  word = each("{sign}山", "山{sign}川", "山{sign}")
  expect as_read("の{word}《よみ》") == "の[{word}=よみ]"
}

test "the run of kanji before a guide takes in no kana or mark" {
  other = each("か", "カ", "ケ", "ー", "・", "。", "A", "1", "\u{3000}")
  expect as_read("山{other}川《かわ》") == "山{other}[川=かわ]"
}

test "signs that don't make a guide are ordinary text" {
  line = each(
    "",
    "これは《題名》だ",
    "漢《》",
    "漢《か",
    "漢》",
    "｜《か》",
    "｜",
    "漢《か｜ん》",
    "※注",
  )
  expect as_read(line) == line and write(read(line)) == line
}

test "brackets that would be misread as a guide are written as notes" {
  expect write(Paragraph.plain("本《題》"))
    == "本※［＃始め二重山括弧、1-1-52］題※［＃終わり二重山括弧、1-1-53］"
}

table Piece    | spelled: Str {
  kanji        | "漢"
  kana         | "か"
  open         | "《"
  close        | "》"
  bar          | "｜"
  note_sign    | "※"
  note         | "※［＃縦線、1-1-35］"
  rest_of_note | "［＃米印、1-2-8］"
}

type Pieces = List<Piece> where it.size > 0
type Span = plain(Pieces) | guided(Pieces, Pieces)

fn joined(pieces: [Piece]) -> Text { pieces.map(piece => piece.spelled).join("") }

test "any paragraph reads back as it was written" (spans: List<Span>) {
  var source = Paragraph.plain("")
  for span in spans {
    match span {
      :plain(text) => source.add_plain(joined(text).char_list())
      :guided(word, reading) => source.add_guided(joined(word).char_list(), joined(reading))
    }
  }

  expect read(write(source)) == source
}

test "any line can be read, and means the same once it's written again" (
  pieces: List<Piece>,
  tail: Text,
) {
  source = read(joined(pieces) + tail)
  expect read(write(source)) == source
}
