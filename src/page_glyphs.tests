test "on a page, a letter is itself unless the screen draws it as 〓" {
  for letter in ["ー", "「", "。", "A", "<", "ｶﾞ", "葛\u{e0100}"] {
    expect printed_letter(letter).text == letter
  }

  expect printed_letter(each("\x1b", "\u{3099}", "\u{202e}", "\u{200b}")).text == "〓"
}

test "everything that Unicode calls a quotation mark is turned on a page" {
  ranges = unicode.property_ranges("Quotation_Mark") else panic("Unicode has that property")
  for range in ranges.chunks(2) {
    for code in range[0]..=range[1] {
      mark = Char.of(u32(code)) else panic("it's a character")
      expect printed_letter("{mark}").stance is :vertical
    }
  }
}

test "Latin letters and the other narrow ones stand upright on a page" {
  expect printed_letter(each("A", "é", "7", "?", "ｱ", "ｶﾞ", "Ω")).stance is :across
}
