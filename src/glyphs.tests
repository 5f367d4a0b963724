import ./page_glyphs { printed_letter }

test "marks are turned upright, and Latin letters fill a square" {
  expect ["「", "。", "ー", "(", "A", "7", "漢", "ｱ"].map(letter => of_letter(letter))
    == ["﹁", "︒", "｜", "︵", "Ａ", "７", "漢", "ｱ "]
}

test "a pair of digits is drawn at half width" {
  expect of_square(Square { start: 0, end: 2, is_pair: true }, ['２', '5']) == "25"
}

test "what a terminal can't show is drawn as 〓" {
  expect of_letter(each("\x1b", "\u{9b}", "\u{3099}", "\u{202e}", "\u{200b}")) == "〓"
}

test "a selector or a joiner doesn't make a visible letter 〓" {
  letter = each("葛\u{e0100}", "あ\u{200d}", "A\u{fe0e}", "\u{115f}\u{1161}", "\u{1100}\u{1160}")
  expect of_letter(letter).starts_with(letter) and printed_letter(letter).text == letter
}

test "every letter takes two cells" (text: Text) {
  for letter in unicode.graphemes(text) { expect tui.display_width(of_letter(letter)) == 2 }
}

fn expect_drawn_as_it_is(glyph: Str) {
  var frame = tui.Frame.new((2, 1))
  frame.put(0, 0, glyph, tui.Style {})
  expect frame.text() == glyph.trim_end()
}

test "a frame draws every character's glyph as it is" {
  set_time_limit(120s)
  for code in 0..=0x10ffff {
    if Char.of(u32(code)) is some(char) { expect_drawn_as_it_is(of_letter("{char}")) }
  }
}

test "a frame draws the glyph of a letter with several characters as it is" (text: Text) {
  for letter in unicode.graphemes("\u{600}あ\t\u{3099}\u{903}{text}") {
    expect_drawn_as_it_is(of_letter(letter))
  }
}

// Unicode says which mark each upright form stands for, apart from the long strokes.
test "no mark is drawn as another" {
  for code in 0..0x10000 {
    char = Char.of(u32(code)) else continue
    drawn = upright(full_width(char))
    if char is 'ー' | 'ｰ' | '―' | '─' | '‐' | '-' | '－' | '〜' | '~' | '～' {
      expect drawn is '｜' | '︱' | '︲' | '︴'
    } else {
      expect unicode.nfkc("{drawn}") == unicode.nfkc("{char}")
    }
  }
}

test "every mark that the screen turns or moves is turned or moved on a page" {
  for code in 0..0x10000 {
    char = Char.of(u32(code)) else continue
    if upright(full_width(char)) != full_width(char) {
      expect printed_letter("{char}").stance is not :across
    }
  }
}
