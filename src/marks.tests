import unicode
import ./columns { break_into_columns }
import ./paper { Rule }
import ./paragraph { Paragraph }
import ./squares

// The usual tables are written out again here, by Unicode block, so that a mark can't join or leave
// one unnoticed.
const never_first = [
  "!),.:;?]\}",
  "»",
  "‐–’”‼⁇⁈⁉",
  "、。々〉》」』】〕〗〙〛〜\u{301e}\u{301f}〵〻〼",
  "ぁぃぅぇぉっゃゅょゎゕゖ゛゜ゝゞ",
  "゠ァィゥェォッャュョヮヵヶ・ーヽヾ",
  "ㇰㇱㇲㇳㇴㇵㇶㇷㇸㇹㇺㇻㇼㇽㇾㇿ",
  "！），．：；？］\u{ff5d}～｠",
  "｡｣､･ｧｨｩｪｫｬｭｮｯｰ",
].join("")

const never_last = ["([\{", "«", "‘“", "〈《「『【〔〖〘〚\u{301d}", "（［\u{ff5b}｟｢"].join("")

test "the usual tables have these marks and no others" {
  usual = Tables.usual()
  expect usual.no_start.keys().sorted() == never_first.char_list()
  expect usual.no_end.keys().sorted() == never_last.char_list()
}

// Unicode's categories are a second opinion, on Latin-1 and on the Japanese blocks.
test "the usual tables have every bracket and quotation mark that opens or closes" {
  (first, last) = each((0x21, 0xff), (0x3001, 0x30ff), (0xff01, 0xff9f))
  usual = Tables.usual()
  for code in first..=last {
    mark = Char.of(u32(code)) else panic("it's a character")
    match unicode.category(mark) {
      :open_punctuation | :initial_punctuation => expect usual.no_end.has(mark)
      :close_punctuation | :final_punctuation => expect usual.no_start.has(mark)
      else => {}
    }
  }
}

// Returns how many squares each column has, on paper that's three squares high.
fn column_sizes(line: Str, rule: Rule) -> List<Int> {
  source = Paragraph.plain(line)
  filled = squares.fill(source, Tables.usual())
  break_into_columns(filled, source.chars, 3, rule).map(column => column.end - column.start)
}

test "each mark that may not start a column hangs or is pushed, and may end one" {
  for mark in never_first.chars {
    expect column_sizes("あいう{mark}え", :hang) == [4, 1]
    expect column_sizes("あいう{mark}え", :push) == [2, 3]
    expect column_sizes("あい{mark}え", :push) == [3, 1]
  }
}

test "each mark that may not end a column is pushed, and may start one" {
  rule = each(Rule.all)
  for mark in never_last.chars {
    expect column_sizes("あい{mark}え", rule) == [2, 2]
    expect column_sizes("あいう{mark}え", rule) == [3, 2]
  }
}

test "Ainu's small katakana, and the quotation marks \u{301e} and », don't start a column" {
  expect column_sizes("イタキ{each("ㇰ", "ㇷ\u{309a}", "\u{301e}", "»")}エ", :push) == [2, 3]
}
