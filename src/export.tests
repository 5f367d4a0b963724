import ./document { Document }
import ./paper { Paper, Rule }

fn exported(file: Str, rule: Rule) -> Text {
  text(Manuscript.new(Document.read(file), Paper { height: 3, width: 2, rule }))
}

test "the export reports the sheets used, and draws each from right to left" {
  expect exported("12月だ。漢字《かんじ》「ー\n。", :hang) == """
    Sheets used: 2
    Paper: 3 squares x 2 columns (6字詰め)
    Rule: hang
    Columns used: 4
    Characters: 10
    Marks hanging in the margin: 1
    Columns ended early to push a mark or keep a word whole: 1
    Top squares left blank where no break could help: 1
    \x0c
    Sheet 1 of 2
    +--+  +--+
    |漢|か|12|
    +--+ん+--+
    |字|じ|月|
    +--+  +--+
    |  |  |だ|
    +--+  +--+
           ︒
    \x0c
    Sheet 2 of 2
    +--+  +--+
    |  |  |﹁|
    +--+  +--+
    |︒|  |｜|
    +--+  +--+
    |  |  |  |
    +--+  +--+

    """
}

test "nothing hangs when pushing is chosen" {
  out = exported("あいう。", :push)
  expect out.contains("margin: 0\n") and out.contains("whole: 1\n")
  expect out.contains("|う|  |あ|\n+--+  +--+\n|︒|  |い|\n+--+  +--+\n|  |  |  |\n")
}

test "two hanging marks and their guides are all drawn" {
  expect exported("あい私《わたくし》。」", :hang)
    .ends_with("|私|わ\n+--+  +--+た\n       ︒ く\n          し\n       ﹂\n")
}

test "an empty text uses no sheets" {
  out = exported("\n", :hang)
  expect out.starts_with("Sheets used: 0\n") and not out.contains("+--+")
}
