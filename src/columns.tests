import ./marks { Tables }
import ./notation
import ./paragraph { text_of }

// Shows a line's columns with / between them. A blank top square is □, a spacer is _, and marks
// that hang follow a +.
fn broken(line: Str, rule: Rule, height: Height = 5) -> Text {
  source = notation.read(line)
  filled = squares.fill(source, Tables.usual())
  break_into_columns(filled, source.chars, height, rule)
    .map(column => {
      var shown = "□".repeat(column.first_row)
      for index, square in filled[column.start..column.end] {
        if column.first_row + index == height { shown.add("+") }
        if square.is_spacer() { shown.add("_") }
        shown.add(text_of(source.chars[square.start..square.end]))
      }

      shown
    })
    .join("/")
}

test "plain text fills each column" {
  rule = each(Rule.all)
  expect broken("", rule) == ""
  expect broken("あいうえお", rule) == "あいうえお"
  expect broken("あいうえ12かきくけこさ", rule) == "あいうえ12/かきくけこ/さ"
}

test "a mark that may not start a column hangs or is pushed, as chosen" {
  expect broken("あいうえお。か", :hang) == "あいうえお+。/か"
  expect broken("あいうえお。か", :push) == "あいうえ/お。か"
  expect broken("あいうえお。」か", :hang) == "あいうえお+。」/か"
  expect broken("あいうえお。」か", :push) == "あいうえ/お。」か"
  expect broken("あいうえ。」か", :hang) == "あいうえ。+」/か"
  expect broken("あいうえ。」か", :push) == "あいう/え。」か"
  expect broken("あいうえしゃ", :hang) == "あいうえし+ゃ"
}

test "three marks are too many to hang" {
  expect broken("あいうえお！？」", :hang) == "あいうえ/お！？」"
}

test "an opening bracket is pushed under either rule" {
  rule = each(Rule.all)
  expect broken("あいうえ「お」", rule) == "あいうえ/「お」"
  expect broken("あいう「『お", rule) == "あいう/「『お"
  expect broken("あいうえ「」", rule) == "あいうえ/「」"
  expect broken("あいうえ「", rule) == "あいうえ/「"
}

test "an opening bracket is pushed along with the blank squares that its guide needs" {
  rule = each(Rule.all)
  expect broken("あいう｜「《かぎかっこ》お", rule) == "あいう/「_お"
  expect broken("あいう｜「《かっこ》私《わた》", rule) == "あいう/「_私"
  expect broken("あい｜「《かっこ》私《わた》お", rule) == "あい「_私/お"
  expect broken("あいう｜「《かっこ》", rule) == "あいう/「_"
}

test "a guided word moves to the next column whole" {
  rule = each(Rule.all)
  expect broken("あいうえ漢字《かんじ》", rule) == "あいうえ/漢字"
  expect broken("あいうえ私《わたし》は", rule) == "あいうえ/私は"
  expect broken("あいう漢字《かんじ》。", :push) == "あいう/漢字。"
}

test "a word that's longer than a column is split where the tables allow" {
  expect broken("｜アイウエオーカ《あいうえおーか》", :push) == "アイウエ/オーカ"
}

test "a word that's split fills its columns, and a letter keeps its share of the guide if it can" {
  rule = each(Rule.all)
  expect broken("｜アイウエオカキ《あ》", rule) == "アイウエオ/カキ"
  expect broken("｜アイウ《あいうえおかきくけこさし》", rule) == "ア_イ_/ウ_"
  expect broken("｜アイウエオ《あいうえおかきくけこさ》は", rule) == "アイウエ/オは"
  expect broken("寿《じゅげむじゅげむごこうのす》", rule) == "寿____/__"
  expect broken("「志《こころざしをたかく》", rule) == "「/志____"
}

test "where no break can help, a blank square keeps the mark off the edge" {
  expect broken("。あ", :hang) == "□。あ"
  expect broken("あ！！！！！！！！！", :push) == "あ！！！！/□！！！！/□！"
  expect broken("「「「「「「あ", :hang) == "「「「「/「「あ"
}

test "a word or a number that a column's end would cut moves to the next column" {
  rule = each(Rule.all)
  expect broken("それは2026年の冬だ", rule) == "それは/2026年/の冬だ"
  expect broken("あの夜のＳＱＬ文", rule) == "あの夜の/ＳＱＬ文"
  expect broken("今はIPv6だ", rule) == "今は/IPv6だ"
  expect broken("あのLinuxだ", rule) == "あの/Linux/だ"
  expect broken("あのPythonだ", rule, height: 6) == "あの/Python/だ"
}

test "a point or a comma between digits moves with them, and doesn't hang" {
  rule = each(Rule.all)
  expect broken("答えは約3.14だ", rule) == "答えは約/3.14だ"
  expect broken("月に1,200件", rule) == "月に/1,200/件"
}

test "two of the same leader or dash move together" {
  rule = each(Rule.all)
  expect broken("そうだね……はい", rule) == "そうだね/……はい"
  expect broken("そうだね――はい", rule) == "そうだね/――はい"
  expect broken("そうだね——はい", rule) == "そうだね/——はい"
  expect broken("そうだね…―はい", rule) == "そうだね…/―はい"
}

test "a run that isn't cut stays where it is" {
  rule = each(Rule.all)
  expect broken("それは2026年の冬だ", rule, height: 7) == "それは2026/年の冬だ"
  expect broken("そのWi-Fiだ", rule) == "そのWi-/Fiだ"
  expect broken("あいSQL……", rule) == "あいSQL/……"
}

test "a run of more squares than a column has doesn't move" {
  rule = each(Rule.all)
  expect broken("あのPythonだ", rule) == "あのPyt/honだ"
  expect broken("あ0123456789abcdefとSQL", rule) == "あ0123/45678/9abcd/efと/SQL"
  expect broken("あいうえ3.14159", :hang) == "あいうえ3+./14159"
  expect broken("あいうえ3.14159", :push) == "あいうえ/3.141/59"
}

test "a run is measured in squares" {
  rule = each(Rule.all)
  expect broken("あのWin11xだ", rule) == "あの/Win11x/だ"
  expect broken("あの｜SQL《エスキューエル》", rule) == "あの/SQL_"
  expect broken("あの｜A《エーエー》bcdeだ", rule) == "あの/Abcde/だ"
  expect broken("あの｜A《エーエーエー》bcdeだ", rule) == "あのA_b/cdeだ"
}

test "a run takes along the marks and guides that cling to it" {
  rule = each(Rule.all)
  expect broken("あい「SQL」だ", rule) == "あい/「SQL」/だ"
  expect broken("あいSQL。だ", :hang) == "あいSQL+。/だ"
  expect broken("あいSQL。だ", :push) == "あい/SQL。だ"
  expect broken("あのLinux。」だ", :hang) == "あの/Linux+。」/だ"
  expect broken("あい私《わたし》SQL", rule) == "あい/私SQL"
}

test "a run that no column could hold with its marks and guides is cut, and nothing is stranded" {
  rule = each(Rule.all)
  expect broken("Linux。", :push) == "Linu/x。"
  expect broken("あのLinux。", :push) == "あのLin/ux。"
  expect broken("あの「Linux", rule) == "あの「Li/nux"
  expect broken("あ私《わたし》Linux", rule) == "あ私Lin/ux"
}

test "a guided word that has to be split is split outside its runs" {
  rule = each(Rule.all)
  expect broken("｜アイウSQLエ《あ》", rule) == "アイウ/SQLエ"
  expect broken("｜アイウA《あ》BCD", rule) == "アイウ/ABCD"
}

test "of two runs that a guide ties together, only one is cut" {
  rule = each(Rule.all)
  expect broken("あい｜SQL《エスキューエル》………", rule) == "あい/SQL……/…"
  expect broken("あいう｜SQL《エスキューエル》………………", rule) == "あいう/SQL……/…………"
}
