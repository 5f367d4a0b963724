import ./notation

// Shows a line's squares with spaces between them, a spacer as _, and each part of a guide after =.
fn shown(line: Str) -> Text {
  source = notation.read(line)
  fill(source, Tables.usual())
    .map(square => {
      letter: Text = if square.is_spacer() {
        "_"
      } else {
        text_of(source.chars[square.start..square.end])
      }

      if square.guide.is_empty() { letter } else { "{letter}={square.guide}" }
    })
    .join(" ")
}

test "a number of two digits shares a square, and no other does" {
  expect shown("12月3日") == "12 月 3 日"
  expect shown("第２５回") == "第 ２５ 回"
  expect shown("2027年100人") == "2 0 2 7 年 1 0 0 人"
  expect shown("3.14と12,000") == "3 . 1 4 と 1 2 , 0 0 0"
  expect shown("10, 20.") == "10 ,   20 ."
  expect shown("｜12《じゅうに》月") == "12=じゅ _=うに 月"
}

test "a letter keeps its marks in its own square" {
  expect shown("か\u{3099}葛\u{e0100}ｶﾞ👍🏽") == "か\u{3099} 葛\u{e0100} ｶﾞ 👍🏽"
  expect shown("12\u{fe0f}\u{20e3}") == "1 2\u{fe0f}\u{20e3}"
}

test "the letters are Unicode's graphemes" (text: Text) {
  sample = "🇯🇵🇯🇵🇯👨\u{200d}👩\u{200d}👧\u{1112}\u{1161}\u{11ab}\u{3099}{text}"
  expect letters_of(sample) == unicode.graphemes(sample).list()
}

test "a guide is shared among its word's squares" {
  expect shown("の漢字《かんじ》の") == "の 漢=かん 字=じ の"
  expect shown("東京《とうきょう》へ") == "東=とう 京=きょ へ=う"
  expect shown("五月雨《さみだれ》") == "五=さみ 月=だ 雨=れ"
  expect shown("百舌鳥《もず》") == "百=も 舌=ず 鳥"
}

test "the ヶ or 〆 of a word without a bar has its share of the guide" {
  expect shown("霞ヶ関《かすみがせき》の〆切《しめきり》")
    == "霞=かす ヶ=みが 関=せき の 〆=しめ 切=きり"
}

test "a long guide runs on beside one plain square, and then spaces its word out" {
  expect shown("私《わたし》は") == "私=わた は=し"
  expect shown("私《わたし》") == "私=わた _=し"
  expect shown("私《わたし》達《たち》") == "私=わた _=し 達=たち"
  expect shown("志《こころざし》を") == "志=ここ _=ろざ を=し"
  expect shown("計算《コンピューティング》だ") == "計=コン _=ピュ 算=ーテ _=ィン だ=グ"
}

test "a long guide never runs on beside a kanji, which it would seem to be the reading of" {
  expect shown("東京《とうきょう》駅") == "東=とう 京=きょ _=う 駅"
  expect shown("私《わたくし》達") == "私=わた _=くし 達"
}

test "the tables say which squares may be at an edge" {
  squares = fill(notation.read("「あっ。」"), Tables.usual())
  expect squares.map(square => square.may_start) == [true, true, false, false, false]
  expect squares.map(square => square.may_end) == [false, true, true, true, true]
}

test "a pair is kept off an edge if either of its digits has to be" {
  digit = marks.set_of(each("1", "2"))
  [first] = fill(Paragraph.plain("12"), Tables { no_start: digit, no_end: Set() })
    else panic("it's one square")
  [last] = fill(Paragraph.plain("12"), Tables { no_start: Set(), no_end: digit })
    else panic("it's one square")
  expect not first.may_start and first.may_end
  expect last.may_start and not last.may_end
}

table Piece       | spelled: Str {
  kana            | "あ"
  digit           | "1"
  point           | "."
  voicing         | "\u{3099}"
  short_guide     | "｜百舌鳥《もず》"
  long_guide      | "｜私《わたし》"
  very_long_guide | "｜志《こころざしたかく》"
  guided_digit    | "｜7《なな》"
}

test "the squares hold the whole text in order, and each guide begins at its word" (
  pieces: List<Piece>,
) {
  source = notation.read(pieces.map(piece => piece.spelled).join(""))
  squares = fill(source, Tables.usual())
  var done = 0
  for square in squares {
    expect square.start == done and square.guide.char_count() <= 2
    done = square.end
  }

  expect done == source.chars.size
  expect squares.map(square => square.guide).join("")
    == source.guides.map(guide => guide.reading).join("")

  for guide in source.guides {
    first = squares.find_where(square => square.start == guide.start and not square.is_spacer())
      else panic("no word")
    count = 1
      + (squares[first + 1..].find_where(square => square.bond is :free)
        else squares.size - first - 1)
    tied = squares[first..first + count]
    expect not tied[0].guide.is_empty()
    expect tied.map(square => square.guide).join("") == guide.reading
    expect tied[count - 1].end >= guide.end
    expect tied.count(square => square.end > guide.end) <= 1
  }
}
