// Returns the text's runs of two characters or more, with spaces between them.
fn runs_in(text: Str) -> Text {
  chars = text.char_list()
  var found = ""
  for at, char in chars {
    if continues_at(chars, at) {
      found.push_char(char)
    } else if continues_at(chars, at + 1) {
      found.add(" {char}")
    }
  }

  found.trim()
}

test "letters and digits make a run, in either case and at either width" {
  expect runs_in("Linuxと ＳＱＬとIPv6の2026年") == "Linux ＳＱＬ IPv6 2026"
  expect runs_in("Ａb１2ｃ") == "Ａb１2ｃ"
  expect runs_in(each("", "A", "あい")) == ""
}

test "anything but a letter or a digit ends a run" {
  expect runs_in("Wi-Fi or my_id") == "Wi Fi or my id"
  expect runs_in("cafés cafe\u{301}s") == "caf cafe"

  alphabet = "abcdefghijklmnopqrstuvwxyzａｂｃｄｅｆｇｈｉｊｋｌｍｎｏｐｑｒｓｔｕｖｗｘｙｚ"
    + "ABCDEFGHIJKLMNOPQRSTUVWXYZＡＢＣＤＥＦＧＨＩＪＫＬＭＮＯＰＱＲＳＴＵＶＷＸＹＺ"
    + "0123456789０１２３４５６７８９"
  members = Set.of(alphabet.char_list())
  for code in 0..0x10000 {
    char = Char.of(u32(code)) else continue
    expect continues_at(['a', char], 1) == members.has(char)
    expect continues_at([char, char], 1) == (members.has(char) or char is '…' | '―' | '—')
  }
}

test "one point or comma between two digits is part of a run" {
  mark = each(".", ",", "．", "，")
  expect runs_in("3{mark}１４と1{mark}2{mark}3") == "3{mark}１４ 1{mark}2{mark}3"
  expect runs_in("{mark}12{mark}{mark}34{mark}ab{mark}56{mark}") == "12 34 ab 56"
  expect runs_in("12、34・56。78") == "12 34 56 78"
}

test "two or more of the same leader or dash make a run" {
  expect runs_in("あ……い―――う——") == "…… ――― ——"
  expect runs_in("…―—…") == ""
  expect runs_in("ab……――cd") == "ab …… ―― cd"
}
