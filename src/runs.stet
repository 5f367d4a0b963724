// The runs of characters that belong in one column, such as 2026, SQL, 3.14 and …….

pub fn is_digit_at(chars: [Char], at: Int) -> Bool {
  chars.get(at) is some('0'..='9' | '０'..='９')
}

pub fn is_separator_at(chars: [Char], at: Int) -> Bool {
  chars.get(at) is some('.' | ',' | '．' | '，')
}

// A point or a comma counts only between two digits.
fn is_word_or_number_at(chars: [Char], at: Int) -> Bool {
  chars.get(at) is some('A'..='Z' | 'a'..='z' | 'Ａ'..='Ｚ' | 'ａ'..='ｚ')
    or is_digit_at(chars, at)
    or (is_separator_at(chars, at) and is_digit_at(chars, at - 1) and is_digit_at(chars, at + 1))
}

// Whether the character at `at` is in the same run as the one before it.
pub fn continues_at(chars: [Char], at: Size) -> Bool {
  if chars.get(at) is some('…' | '\u{2015}' | '\u{2014}') {
    return chars.get(at - 1) == chars.get(at)
  }

  is_word_or_number_at(chars, at) and is_word_or_number_at(chars, at - 1)
}
