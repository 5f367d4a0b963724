import unicode
import ./glyphs
import ./paper { Rule }
import ./paragraph { text_of }

fn on_small_paper(file: Str) -> Manuscript {
  Manuscript.new(Document.read(file), Paper { height: 3, width: 2 })
}

fn Manuscript.column_texts(self) -> List<Text> {
  List.filled_by(@column_count(), number => {
    written = @written_in(number)
    written.squares.map(square => text_of(written.chars[square.start..square.end])).join("")
  })
}

test "each paragraph starts a column" {
  expect on_small_paper("あいうえ\n\nお").column_texts() == ["あいう", "え", "", "お"]
}

test "a sheet is used once anything is written on it or after it" {
  expect on_small_paper("").sheets_used() == 0
  expect on_small_paper("あ").sheets_used() == 1
  expect on_small_paper("あいうえおか。\n\n\n").sheets_used() == 1
  expect on_small_paper("あいうえおかき").sheets_used() == 2
  expect on_small_paper("\n\n\n\nあ").sheets_used() == 3
}

test "a position is in the square of the character after it" {
  laid_out = on_small_paper("あ12いう\nえおか。")
  expect laid_out.place_of(Position { offset: each(1, 2) }) == Place { column: 0, row: 1 }
  expect laid_out.place_of(Position { offset: 4 }) == Place { column: 1, row: 0 }
  expect laid_out.place_of(Position { offset: 5 }) == Place { column: 1, row: 1 }
  expect laid_out.place_of(Position { line: 1, offset: 4 }) == Place { column: 2, row: 4 }
}

// The model is for text without guides, and follows the rules as a writer would by hand.
table Letter | text: Str {
  kana       | "あ"
  stop       | "。"
  closing    | "」"
  opening    | "「"
  latin      | "a"
  leader     | "…"
}

fn may_not_start(letter: Letter) -> Bool { letter is :stop | :closing }

// Returns how many letters the marks allow in the first column, or 0 if they allow no break.
fn count_by_marks(rest: [Letter], height: Int, rule: Rule) -> Int {
  if may_not_start(rest[0]) { return 0 }
  var count = min(height, rest.size), waiting = 0
  while rest.get(count + waiting) is some(next) and may_not_start(next) { waiting += 1 }

  if count == height and rest[count - 1] is :opening {
    count -= 1
  } else if rule is :hang and waiting <= 2 {
    count += waiting
  }

  while 0 < count < rest.size and (may_not_start(rest[count]) or rest[count - 1] is :opening) {
    count -= 1
  }

  count
}

// If that cuts a run, the writer tries it in the next column, and moves it if it's whole there.
fn count_by_hand(rest: [Letter], height: Int, rule: Rule) -> Int {
  count = count_by_marks(rest, height, rule)
  cut = rest.get(count) else return count
  if cut is not :latin | :leader or rest.get(count - 1) != cut { return count }

  var start = count, end = count
  while rest.get(end) == cut { end += 1 }
  while rest.get(start - 1) == cut { start -= 1 }
  while rest.get(start - 1) == :opening { start -= 1 }
  if start + count_by_marks(rest[start..], height, rule) >= end { start } else { count }
}

// Expects nothing if some column has no allowed break.
fn expect_as_by_hand(letters: [Letter], on: Paper) {
  var expected = List<Text>(), rest = copy letters
  while not rest.is_empty() {
    count = count_by_hand(rest, on.height, on.rule)
    if count == 0 { return }
    expected.push(rest[..count].map(letter => letter.text).join(""))
    rest.remove_range(0, count)
  }

  expect Manuscript.new(Document.read(expected.join("")), on).column_texts() == expected
}

test "every text of seven letters is laid out as it would be by hand" {
  on = Paper { height: each(3, 4), rule: each(Rule.all) }
  alphabet: [Letter; 4] = each(
    [Letter.kana, :stop, :closing, :opening],
    [Letter.kana, :stop, :latin, :opening],
    [Letter.kana, :stop, :latin, :leader],
  )
  for number in 0..4.pow(7) {
    expect_as_by_hand(List.filled_by(7, digit => alphabet[number / 4.pow(digit) % 4]), on)
  }
}

type Length = Int where 1 <= it <= 10
type ShortHeight = Int where 3 <= it <= 9

test "a text with runs on both sides of a column's length is laid out as it would be by hand" (
  stretches: List<(Letter, Length)>,
  height: ShortHeight,
  rule: Rule,
) {
  var letters: List<Letter> = [:kana]
  for (letter, length) in stretches {
    letters.grow_by(if letter is :kana | :latin | :leader { length } else { 1 }, letter)
  }

  expect_as_by_hand(letters, Paper { height, rule })
}

test "wherever a run falls, it's in one column if it fits one" {
  on = Paper { height: each(3..=8), rule: each(Rule.all) }
  for (run, size) in [("3.14", 4), ("１，２００", 5), ("v1.2.3", 6), ("Win11", 4), ("———", 3)] {
    for before in 0..=on.height {
      text = "{"あ".repeat(before)}{run}だ"
      found = Manuscript.new(Document.read(text), on).column_texts()
      expect size > on.height or found.any(column => column.contains(run))
    }
  }
}

test "any text is on any paper once and in order" (
  letters: List<Letter?>,
  height: paper.Height,
  rule: Rule,
) {
  text = letters.map(letter => letter?.text else "\n").join("")
  laid_out = Manuscript.new(Document.read(text), Paper { height, rule })
  expect laid_out.column_texts().join("") == text.replace("\n", "")
}

test "only spaces and tabs use no paper, and none of them is drawn as anything" {
  for code in 0..0x10000 {
    char = Char.of(u32(code)) else continue
    is_space = char == '\t' or unicode.category(char) is :space_separator
    expect is_space_or_tab(char) == is_space
    if is_space { expect glyphs.of_letter("{char}").is_blank() }
  }

  expect on_small_paper(each("\u{200b}", "\u{2028}", " \u{3099}")).sheets_used() == 1
}
