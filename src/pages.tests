import extra/tui { Frame }
import ./desk { Scroll }
import ./document { Document }
import ./editor { Editor }
import ./export
import ./frame_reader { text_at }
import ./glyphs
import ./notation
import ./pages_reader { Cell, Page, read_pages }
import ./paper { Rule }
import ./substitutes

fn source_of(file: Str, on: Paper = Paper {}) -> Text {
  html(Manuscript.new(Document.read(file), on)).into_text()
}

fn pages_of(file: Str, on: Paper = Paper {}) -> List<Page> { read_pages(source_of(file, on)) }

const sample = "12月の漢字《かんじ》。「コーヒー」を私《わたし》は飲む"

test "each sheet is a numbered page, with its marks hanging below the grid" {
  found = pages_of(sample, Paper { height: 5, width: 2 })
  expect found.map(each => each.texts()) == [["1 / 2"], ["2 / 2"]]
  expect found.all(each => each.side() == 12_000 and each.cells()[1].size == 5 + 2)
  expect found[0].columns() == ["12/月/の/漢(かん)/字(じ)/。", "「/コ/ー/ヒ/ー/」"]
  expect found[1].columns() == ["を/私(わた)/は(し)/飲/む", ""]
}

test "with pushing, nothing is below a grid" {
  expect pages_of(sample, Paper { height: 5, width: 2, rule: :push }).map(each => each.columns())
    == [
      ["12/月/の", "漢(かん)/字(じ)/。"],
      ["「/コ/ー", "ヒ/ー/」/を"],
      ["私(わた)/は(し)/飲/む", ""],
    ]
}

test "the browser is asked for the paper that the pages are drawn on" {
  (on, name, width, height) = each(
    (Paper {}, "landscape", 297_000, 209_500),
    (Paper { height: 40, width: 10 }, "portrait", 210_000, 296_500),
  )
  expect source_of("山", on).contains("@page \{ size: A4 {name}; margin: 0 \}")
  expect pages_of("山", on).map(each => (each.width, each.height)) == [(width, height)]
}

// Returns what the pages' style sets for this selector.
fn style_of(selector: Str) -> List<Text> {
  source = source_of("山")
  rule = source.cut_text("\n{selector} \{").1 else return []
  rule.cut('}').0.split(';').map(declaration => Text(declaration.trim()))
}

test "the style sets vertical letters as vertical text" {
  expect style_of(".vertical") == ["writing-mode: vertical-rl", "text-orientation: mixed"]
}

test "the style begins each page after the first on new paper" {
  expect style_of("section + section").has("break-before: page")
}

test "there are no pages without a sheet" {
  expect source_of(each("", "\n\u{3000}", "［＃題名：夜］\n\u{3000}")) fails NoSheets {}
}

test "the text isn't taken as markup, and nothing is fetched" {
  file = "<b>&amp;｜山《<i>》"
  expect pages_of(file)[0].columns()[0] == "</b/>/&/a/m/p/;/山(<i)/(>)"
  for word in ["<script", "href", "src", "url(", "@import"] {
    expect not source_of(file).contains(word)
  }
}

test "a letter is given the stance that it has in vertical print" {
  found = pages_of("山、(A12｡｜B《ーc》")[0].letters.map(letter => "{letter.text} {letter.class}")
  expect found.join(", ")
    == "山 vertical, 、 vertical, ( vertical, A across, 12 across, ｡ corner, B across, ー vertical, c across"
}

test "straight quotation marks are turned as curly ones are, on the cover and the sheets" {
  file = "［＃題名：\"春\"］\n\"はい\"と“はい”とO'Neil"
  found = pages_of(file).map(each => each.letters.filter(letter => letter.class == "vertical"))
  expect found.map(turned => turned.map(letter => letter.text).join(""))
    == ["\"春\"", "\"はい\"と“はい”と'"]

  printed = export.text(Manuscript.new(Document.read(file), Paper {}))
  expect printed.count("|\u{ff02}|") == 2 and printed.count("|＇|") == 1
}

// Returns the two cells of the screen from this one on, without any sign that isn't writing.
fn on_screen(rows: [Str], x: Int, y: Int) -> Text {
  unicode.trim(text_at(rows, x, y, cells: 2).replace("∙", "").replace("↲", ""))
}

// Reads a sheet from a screen that's tall enough to rule every square.
fn sheet_on_screen(state: Editor, sheet: Size) -> List<List<Cell>> {
  on = state.manuscript.paper
  var frame = Frame.new((6 * on.width + 3, 2 * on.height + 5))
  desk.draw(edit frame, state, Scroll { column: sheet * on.width }, none)
  text = frame.text()
  rows = text.lines()
  List.filled_by(on.width, column => List.filled_by(on.height + 2, row => {
    (x, y) = (6 * (on.width - 1 - column), 1 + 2 * row)
    Cell {
      letter: on_screen(rows, x + 1, y),
      upper: on_screen(rows, x + 4, y),
      lower: on_screen(rows, x + 4, y + 1),
    }
  }))
}

fn in_terminal(printed: Str) -> Text {
  if printed is "" | "12" { printed } else { unicode.trim(glyphs.of_letter(printed)) }
}

table Piece   | spelled: Str {
  kana        | "あいう"
  number      | "１2月"
  latin       | "a<&'"
  runs        | "SQL3.1……"
  marks       | "。」"
  opening     | "「"
  long_vowel  | "ー"
  spaces      | "\t\u{3000}"
  line_break  | "\n"
  accented    | "か\u{3099}ｶﾞ"
  unshown     | "\u{200b}\x1b"
  guided      | "｜漢字《かんじ》"
  long_guide  | "｜志《こころざしー\u{200b}</》"
  guided_mark | "｜、《てん》"
}

type Height = Int where 3 <= it <= 8
type Width = Int where 1 <= it <= 4

test "every letter and guide is on the sheet, in the column and at the square that the screen has" (
  pieces: List<Piece>,
  height: Height,
  width: Width,
  rule: Rule,
) {
  state =
    Editor.new(pieces.map(piece => piece.spelled).join("") + "山", Paper { height, width, rule })
  found = read_pages(html(state.manuscript).text())
  expect found.size == state.manuscript.sheets_used()
  for sheet, each in found {
    drawn = each.cells().map(column => column.map(cell => Cell {
      letter: in_terminal(cell.letter),
      upper: in_terminal(cell.upper),
      lower: in_terminal(cell.lower),
    }))

    expect drawn == sheet_on_screen(state, sheet)
  }
}

const titles = "［＃題名：夜の保守］\n［＃著者：五十嵐《いがらし》\u{3000}葵］\n"

test "each sheet is headed with the title and the author, without their guides" {
  found = pages_of(titles + "あ".repeat(401)).last_items(2).map(each => each.texts())
  names = "夜の保守\u{3000}\u{3000}五十嵐\u{3000}葵"
  expect found == [[names, "1 / 2"], [names, "2 / 2"]]
}

test "a title or an author may be alone in the heading, and is printed as the screen would draw it" {
  file = "［＃{each("題名", "著者")}：志《こころざし》１２\t\u{200b}ー］\n山"
  expect pages_of(file).last()?.texts() == ["志１２ 〓ー", "1 / 1"]
}

test "a title isn't taken as markup" {
  title = each("</title><script>", "<!--", "&lt;'\"", "</p></section><section>")
  file = "［＃題名：{title}］\n［＃著者：{title}］\n山"
  expect pages_of(file).last()?.texts() == ["{title}\u{3000}\u{3000}{title}", "1 / 1"]
  expect not source_of(file).contains("<script")
}

test "however long the title and the author are, the heading is inside the margins and above the grid" {
  on = each(Paper {}, Paper { height: 40, width: 10 }, Paper { height: 3, width: 99 })
  length = each(1, 20, 30, 60, 100, 1_000, 5_000)
  file = "［＃題名：{"夜".repeat(length)}］\n［＃著者：{"葵".repeat(length)}］\n山"
  sheet = pages_of(file, on).last() else panic("there's a sheet")
  [names, number] = sheet.labels else panic("it has no heading")
  expect names.text.char_count() == 2 * length + 2 and names.font > 0
  expect names.x >= 10_000 and names.y >= 10_000 and names.x + names.width <= number.x
  expect number.x + number.width <= sheet.width - 10_000

  // This allows for letters that are a quarter wider than a kanji.
  lines = names.text.char_count().ceil_div(names.width / (names.font * 5 / 4))
  expect names.y + lines * names.font * 5 / 4 < sheet.down[0].y
  expect length > 1 or names.font == number.font
}

test "with a title or an author, a cover comes first" {
  found = pages_of(titles + "あ".repeat(401))
  expect found.size == 3 and found.all(each => each.width == 297_000) and found[1].side() >= 7_000
  expect found[0].strips() == ["夜の保守", "いがらし", "五十嵐\u{3000}葵"]
  expect found[0].texts() == ["400字詰め原稿用紙 2枚"] and found[0].across.is_empty()

  // The guide is at half size, and is beside its three kanji.
  [first, _, third] = found[0].letters[4..7] else panic("there are three")
  for letter in found[0].letters.last_items(4) {
    expect letter.font == first.font / 2 and letter.x == first.x + first.side()
    expect first.y <= letter.y < third.y + third.side()
  }

  alone = pages_of("［＃{each("題名", "著者")}：夜］\n山")
  expect alone.size == 2 and alone[0].strips() == ["夜"]
}

test "a run stays whole on the cover" {
  front = pages_of("［＃{each("題名", "著者")}：{"あ".repeat(18)}Linux］\n山")[0]
  expect front.strips() == ["あ".repeat(18), "Linux"]
}

test "the cover pushes a mark, even if the sheets hang" {
  front = pages_of("［＃題名：{"あ".repeat(20)}。］\n山", Paper { rule: :hang })[0]
  expect front.strips() == ["あ".repeat(19), "あ。"]
}

test "the cover lies as the sheets do, and counts only them" {
  (on, text, widths, count) = each(
    (
      Paper { height: 40, width: 10 },
      "あ",
      [210_000, 210_000, 210_000][..],
      "400字詰め原稿用紙 2枚",
    ),
    (Paper { height: 99, width: 99 }, "あ", [297_000, 297_000][..], "9801字詰め原稿用紙 1枚"),
    (Paper {}, "\n\u{3000}", [297_000, 297_000][..], "400字詰め原稿用紙 1枚"),
  )
  found = pages_of(titles + "あ".repeat(400) + text, on)
  expect found.map(each => each.width) == widths and found[0].texts() == [count]
}

test "the cover doesn't take a title or its guide as markup" {
  expect pages_of("［＃題名：</title><script>］\n山")[0].strips() == ["</title><script>"]
  expect pages_of("［＃著者：山川《<i>》］\n山")[0].strips() == ["<i>", "山川"]
}

test "the cover has all of any title and author, inside the margins and apart" {
  on = each(Paper {}, Paper { height: 40, width: 10 })
  title = "「夜《よる》の志《こころざし》」。".repeat(each(1, 3, 30, 300))
  author = "葵《{"あおい".repeat(each(1, 20, 1_000))}》子"
  front = pages_of("［＃題名：{title}］\n［＃著者：{author}］\n山", on)[0]
  (read, both) = (front.strips().join("").char_list(), notation.read(title + author))
  in_guides = Set.of("よるころざしあおい".char_list())
  expect read.filter(char => not in_guides.has(char)) == both.chars
  expect text_of(read.filter(char => in_guides.has(char)))
    == both.guides.map(guide => guide.reading).join("")

  in_order = front.letters.sorted_by(letter => (letter.x, letter.y))
  for index, letter in in_order {
    expect letter.font > 0 and letter.x >= 10_000 and letter.y >= 10_000
    expect letter.x + letter.side() <= front.width - 10_000
    expect letter.y + letter.side() <= front.labels[0].y
    next = in_order.get(index + 1) else continue
    expect if next.x == letter.x {
      next.y >= letter.y + letter.side()
    } else {
      next.x >= letter.x + letter.side()
    }
  }
}

// Returns both exports of an essay with this letter in its title, its author, its text and a guide,
// and the count of 〓 for its pages.
fn exports_with(letter: Str) -> (Text, Text, Int) {
  file = "［＃題名：{letter}］\n［＃著者：｜葵《{letter}》］\n{letter}｜山《{letter}》"
  manuscript = Manuscript.new(Document.read(file), Paper { height: 3, width: 1 })
  (
    export.text(manuscript),
    html(manuscript).into_text(),
    substitutes.count_in_export(manuscript, :pages),
  )
}

test "every default ignorable character is delivered and counted as U+200B is, wherever it is" {
  set_time_limit(120s)
  expected = exports_with("\u{200b}")
  expect expected.0.contains("Drawn as 〓: 2 ") and expected.2 == 4
  for code in 0..=0x10ffff {
    if Char.of(u32(code)) is some(char) and unicode.is_default_ignorable(char) {
      expect exports_with("{char}") == expected
    }
  }
}

table Inkless    | spelled: Str {
  line_break     | "\n"
  space          | " "
  full_width     | "\u{3000}"
  no_break       | "\u{a0}"
  tab            | "\t"
  no_width       | "\u{200b}"
  soft_hyphen    | "\u{ad}"
  joiner         | "\u{200d}"
  selector       | "\u{fe0f}"
  kanji_selector | "\u{e0100}"
  filler         | "\u{3164}"
  narrow_filler  | "\u{ffa0}"
  leading_filler | "\u{115f}"
  vowel_filler   | "\u{1160}"
}

test "a text with no ink only uses paper as far as its last 〓, and each is counted" (
  pieces: List<Inkless>,
  is_guide: Bool,
) {
  inkless = pieces.first_items(20).map(piece => piece.spelled).join("")
  file: Text = if is_guide { "｜\u{3000}《 {inkless.replace("\n", "")}》" } else { inkless }
  manuscript = Manuscript.new(Document.read(file), Paper { height: 3, width: 1 })
  if manuscript.sheets_used() == 0 { return }

  found = read_pages(html(manuscript).text())
  counts = found.map(each => each.letters.count(letter => letter.text == "〓"))
  expect counts.last() != 0 and substitutes.find_on_sheets(manuscript)?.count == counts.sum()
  for each in found {
    expect each.letters.all(letter => letter.text == "〓" or unicode.trim(letter.text).is_empty())
  }
}
