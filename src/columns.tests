import ./marks { Tables }
import ./notation
import ./paragraph { text_of }

// Shows a line's columns, five squares high, with / between them. A blank top square is □, a
// spacer is _, and marks that hang follow a +.
fn broken(line: Str, rule: Rule) -> Text {
  source = notation.read(line)
  filled = squares.fill(source, Tables.usual())
  break_into_columns(filled, 5, rule)
    .map(column => {
      var shown = "□".repeat(column.first_row)
      for index, square in filled[column.start..column.end] {
        if column.first_row + index == 5 { shown.add("+") }
        if square.is_spacer() { shown.add("_") }
        shown.add(text_of(source.chars[square.start..square.end]))
      }

      shown
    })
    .join("/")
}

test "plain text fills each column" {
  rule = each(Rule.all)
  expect broken("", rule) == ""
  expect broken("あいうえお", rule) == "あいうえお"
  expect broken("あいうえ12かきくけこさ", rule) == "あいうえ12/かきくけこ/さ"
}

test "a mark that may not start a column hangs or is pushed, as chosen" {
  expect broken("あいうえお。か", :hang) == "あいうえお+。/か"
  expect broken("あいうえお。か", :push) == "あいうえ/お。か"
  expect broken("あいうえお。」か", :hang) == "あいうえお+。」/か"
  expect broken("あいうえお。」か", :push) == "あいうえ/お。」か"
  expect broken("あいうえ。」か", :hang) == "あいうえ。+」/か"
  expect broken("あいうえ。」か", :push) == "あいう/え。」か"
  expect broken("あいうえしゃ", :hang) == "あいうえし+ゃ"
}

test "three marks are too many to hang" {
  expect broken("あいうえお！？」", :hang) == "あいうえ/お！？」"
}

test "an opening bracket is pushed under either rule" {
  rule = each(Rule.all)
  expect broken("あいうえ「お」", rule) == "あいうえ/「お」"
  expect broken("あいう「『お", rule) == "あいう/「『お"
  expect broken("あいうえ「」", rule) == "あいうえ/「」"
  expect broken("あいうえ「", rule) == "あいうえ/「"
}

test "so is one whose guide needs blank squares after it" {
  rule = each(Rule.all)
  expect broken("あいう｜「《かぎかっこ》お", rule) == "あいう/「_お"
  expect broken("あいう｜「《かっこ》私《わた》", rule) == "あいう/「_私"
  expect broken("あい｜「《かっこ》私《わた》お", rule) == "あい「_私/お"
  expect broken("あいう｜「《かっこ》", rule) == "あいう/「_"
}

test "a guided word moves to the next column whole" {
  rule = each(Rule.all)
  expect broken("あいうえ漢字《かんじ》", rule) == "あいうえ/漢字"
  expect broken("あいうえ私《わたし》は", rule) == "あいうえ/私は"
  expect broken("あいう漢字《かんじ》。", :push) == "あいう/漢字。"
}

test "a word that's longer than a column is split where the tables allow" {
  expect broken("｜アイウエオーカ《あいうえおーか》", :push) == "アイウエ/オーカ"
}

test "such a word fills its columns, and a letter keeps its share of the guide if it can" {
  rule = each(Rule.all)
  expect broken("｜アイウエオカキ《あ》", rule) == "アイウエオ/カキ"
  expect broken("｜アイウ《あいうえおかきくけこさし》", rule) == "ア_イ_/ウ_"
  expect broken("｜アイウエオ《あいうえおかきくけこさ》は", rule) == "アイウエ/オは"
  expect broken("寿《じゅげむじゅげむごこうのす》", rule) == "寿____/__"
  expect broken("「志《こころざしをたかく》", rule) == "「/志____"
}

test "where no break can help, a blank square keeps the mark off the edge" {
  expect broken("。あ", :hang) == "□。あ"
  expect broken("あ！！！！！！！！！", :push) == "あ！！！！/□！！！！/□！"
  expect broken("「「「「「「あ", :hang) == "「「「「/「「あ"
}
