import ./document { Document }
import ./frame_reader { text_at }
import ./marks { Tables }
import ./paper { Paper, Rule }

fn exported(file: Str, rule: Rule) -> Text {
  text(Manuscript.new(Document.read(file), Paper { height: 3, width: 2, rule }))
}

test "the export reports the sheets used, and draws each from right to left" {
  expect exported("12月だ。漢字《かんじ》「ー\n。", :hang) == """
    Sheets used: 2
    Paper: 3 squares x 2 columns (6字詰め)
    Rule: hang
    Columns used: 4
    Characters: 10
    Marks hanging in the margin: 1
    Columns ended early to push a mark or keep a word whole: 1
    Top squares left blank where no break could help: 1
    \x0c
    Sheet 1 of 2
    +--+  +--+
    |漢|か|12|
    +--+ん+--+
    |字|じ|月|
    +--+  +--+
    |  |  |だ|
    +--+  +--+
           ︒
    \x0c
    Sheet 2 of 2
    +--+  +--+
    |  |  |﹁|
    +--+  +--+
    |︒|  |｜|
    +--+  +--+
    |  |  |  |
    +--+  +--+

    """
}

test "nothing hangs when pushing is chosen" {
  out = exported("あいう。", :push)
  expect out.contains("margin: 0\n") and out.contains("whole: 1\n")
  expect out.contains("|う|  |あ|\n+--+  +--+\n|︒|  |い|\n+--+  +--+\n|  |  |  |\n")
}

test "two hanging marks and their guides are all drawn" {
  expect exported("あい私《わたくし》。」", :hang)
    .ends_with("|私|わ\n+--+  +--+た\n       ︒ く\n          し\n       ﹂\n")
}

test "the report counts every hanging mark and blank top, and no blank as a character" {
  out = exported("あいう。」\n。\n。\n志《こころざし》", :hang)
  expect out.contains("Characters: 8\n")
  expect out.contains("margin: 2\n") and out.contains("help: 2\n")
}

test "an empty text uses no sheets" {
  out = exported("\n", :hang)
  expect out.starts_with("Sheets used: 0\n") and not out.contains("+--+")
}

table Phrase       | spelled: Str {
  kana             | "あ"
  number           | "12"
  stop             | "あ。"
  quotation        | "「あっ」あ"
  run_of_marks     | "あ！！！！！！！！あ"
  line_break       | "\n"
  stop_on_new_line | "\n。"
  guided           | "｜漢字《かんじ》"
  long_guide       | "｜私《わたし》は"
}

type Height = Int where 5 <= it <= 8
type Width = Int where 1 <= it <= 3

// Reads the exported sheets as a person would. Each column is its squares and margin from the top,
// and each of those is what's written there followed by the guide beside it.
fn read_columns(out: Str, height: Height, width: Width) -> List<List<Text>> {
  var found = List<List<Text>>()
  for page in out.split('\x0c').list()[1..] {
    rows = page.lines()[2..]
    for index in reverse 0..width {
      found.push(List.filled_by(height + 2, row => {
        x = index * 6
        places = [(x + 1, 1 + 2 * row), (x + 4, 1 + 2 * row), (x + 4, 2 + 2 * row)]
        places
          .map(((at, y)) => text_at(rows, at, y, cells: 2, font: :japanese).replace(" ", ""))
          .join("")
      }))
    }
  }

  found
}

test "the delivered sheets have all of the text, clear edges, and each guide beside its word" (
  phrases: List<Phrase>,
  height: Height,
  width: Width,
  rule: Rule,
) {
  file = phrases.map(phrase => phrase.spelled).join("あ")
  out = text(Manuscript.new(Document.read(file), Paper { height, width, rule }))
  read = read_columns(out, height, width)
  expect out.starts_with("Sheets used: {read.size / width}\n")
  expect read.is_empty() or read.last_items(width).any(column => column.join("") != "")

  whole = read.map(column => column.join("")).join("")
  expect whole
    == file
      .replace("\n", "")
      .replace("。", "︒")
      .replace("「", "﹁")
      .replace("」", "﹂")
      .replace("｜漢字《かんじ》", "漢かん字じ")
      .replace("｜私《わたし》は", "私わたはし")

  for column in read {
    expect column[0] is not "︒" | "﹂" | "っ" | "！"
    expect not column.join("").ends_with("﹁")
    expect column[height..].all(
      mark => mark == "" or (rule is :hang and mark is "︒" | "﹂" | "っ" | "！")
    )
    expect column.count(square => square == "漢かん") == column.count(square => square == "字じ")
    expect column.count(square => square == "私わた") == column.count(square => square == "はし")
  }
}

test "a run that moves leaves blank squares and a column that ended early, and a long one doesn't" {
  (file, columns, ended_early) = each(
    ("それは2026年の冬だ", "それは|２０２６年|の冬だ|", 1),
    ("答えは約3.14だ", "答えは約|３．１４だ", 1),
    ("あのPythonだ", "あのＰｙｔ|ｈｏｎだ", 0),
  )
  out = text(Manuscript.new(Document.read(file), Paper { height: 5, width: 2 }))
  expect read_columns(out, 5, 2).map(column => column.join("")).join("|") == columns
  expect out.contains("margin: 0\n") and out.contains("whole: {ended_early}\n")
}

test "a line separator, as a word processor may paste, is delivered as 〓" {
  out = exported("あいう{each("\u{2028}", "\u{2029}")}え", :hang)
  expect out.contains("|〓|  |あ|") and not out.contains("?")
}

fn on_usual_paper(file: Str) -> Text { text(Manuscript.new(Document.read(file), Paper {})) }

fn expect_counts(file: Str, sheet_count: Int, columns: Int, characters: Int) {
  out = on_usual_paper(file.replace("␣", "\u{3000}"))
  expect out.starts_with("Sheets used: {sheet_count}\n") and out.count("\x0c") == sheet_count
  expect out.contains("Columns used: {columns}\nCharacters: {characters}\n")
}

test "a leftover indent uses no paper" {
  full_sheet = "あ".repeat(400)
  expect_counts("{full_sheet}\n␣", sheet_count: 1, columns: 20, characters: 400)
  expect_counts("{full_sheet}␣", sheet_count: 1, columns: 20, characters: 400)
  expect_counts("あ␣\n␣\nい␣\n␣", sheet_count: 1, columns: 3, characters: 5)
  expect_counts("␣\n␣", sheet_count: 0, columns: 0, characters: 0)
}

test "a last indent uses paper once there's a letter or a guide in its column" {
  full_sheet = "あ".repeat(400)
  expect_counts("{full_sheet}\n␣い", sheet_count: 2, columns: 21, characters: 402)
  expect_counts("{full_sheet}\n｜␣《あ》", sheet_count: 2, columns: 21, characters: 401)
}

table Filler   | spelled: Str {
  line_break   | "\n"
  space        | " "
  full_width   | "\u{3000}"
  no_break     | "\u{a0}"
  thin         | "\u{2009}"
  tab          | "\t"
  spaced_guide | "｜\u{3000}《\u{3000}\u{3000}\u{3000}》"
}

test "the last sheet is never blank, and lines of spaces at the end change nothing in the export" (
  phrases: List<Phrase>,
  fillers: List<Filler>,
  height: Height,
  width: Width,
  rule: Rule,
) {
  on = Paper { height, width, rule }
  file = phrases.map(phrase => phrase.spelled).join("あ")
  ending = fillers.map(filler => filler.spelled).join("")
  read = read_columns(text(Manuscript.new(Document.read(file + ending), on)), height, width)
  expect read.is_empty() or read.last_items(width).any(column => not column.join("").is_blank())
  expect text(Manuscript.new(Document.read("{file}\n{ending}"), on))
    == text(Manuscript.new(Document.read(file), on))
}

table Pasted     | spelled: Str {
  kana           | "あいう"
  number         | "12"
  stop           | "。"
  line_break     | "\n"
  no_width       | "\u{200b}"
  control        | "\x1b"
  stray_voicing  | "\n\u{3099}"
  in_guide       | "｜山《や\u{200b}》"
  in_long_guide  | "｜山《やま\u{200b}\u{2028}》"
  word_and_guide | "｜\u{200b}《\u{200b}》"
}

test "the report counts each 〓 that a reader would find on the sheets, and says where the first is" (
  pieces: List<Pasted>,
  height: Height,
  width: Width,
  rule: Rule,
) {
  file = pieces.map(piece => piece.spelled).join("")
  out = text(Manuscript.new(Document.read(file), Paper { height, width, rule }))
  var places = List<Text>()
  for column, squares in read_columns(out, height, width) {
    for row, square in squares {
      place: Text = "sheet {column / width + 1} col {column % width + 1} sq {row + 1}"
      places.grow_by(square.count("〓"), place)
    }
  }

  last_lines = out.cut('\x0c').0.lines()[8..].join("\n")
  expect last_lines
    == if places.first() is some(first) {
      "Drawn as 〓: {places.size} (first at {first})"
    } else {
      ""
    }
}

test "a 〓 below a blank top square, or in the margin, is at the square that the screen would name" {
  on = Paper { height: 3, tables: Tables { no_start: marks.set_of("\u{200b}"), no_end: Set() } }
  (file, square) = each(("\u{200b}", 2), ("あいう\u{200b}", 4))
  expect text(Manuscript.new(Document.read(file), on)).contains("sheet 1 col 1 sq {square})\n")
}

test "invisible letters are counted as 〓, in a guide too, but a variant of a kanji isn't" {
  expect on_usual_paper("山\u{ad}川\u{3164}\u{ffa0}海")
    .contains("Drawn as 〓: 3 (first at sheet 1 col 1 sq 2)\n")
  expect on_usual_paper("山《や\u{ad}》").contains("Drawn as 〓: 1 (first at sheet 1 col 1 sq 1)\n")
  variant = on_usual_paper("葛\u{e0100}城")
  expect variant.contains("Characters: 2\n") and not variant.contains("〓")
}
