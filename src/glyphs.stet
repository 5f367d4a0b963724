// What's drawn in a square's two cells, on the screen and in the text export. A terminal has no
// vertical fonts, so upright forms stand in for the marks that turn. The text itself keeps the
// ordinary characters.
import unicode
import extra/tui
import ./paragraph { text_of }
import ./squares { Square }

// The printer's sign for a character that can't be shown.
pub const substitute = "〓"

table upright(char: Char) -> Char {
  '、' or '､'        => '︑'
  '。' or '｡'        => '︒'
  '，'               => '︐'
  '「' or '｢'        => '﹁'
  '」' or '｣'        => '﹂'
  '『'               => '﹃'
  '』'               => '﹄'
  '（'               => '︵'
  '）'               => '︶'
  '\u{ff5b}'         => '︷'
  '\u{ff5d}'         => '︸'
  '〔'               => '︹'
  '〕'               => '︺'
  '【'               => '︻'
  '】'               => '︼'
  '《'               => '︽'
  '》'               => '︾'
  '〈'               => '︿'
  '〉'               => '﹀'
  '〖'               => '︗'
  '〗'               => '︘'
  '［'               => '﹇'
  '］'               => '﹈'
  '…'                => '︙'
  '‥'                => '︰'
  'ー' or 'ｰ'        => '｜'
  '—' or '―' or '─'  => '︱'
  '–' or '‐' or '－' => '︲'
  '〜' or '～'       => '︴'
  else               => char
}

const full_width_offset = 0xfee0

fn shifted(char: Char, by: Int) -> Char {
  Char.of(u32(Int(char) + by)) else panic("both forms exist")
}

fn full_width(char: Char) -> Char {
  if char is '!'..='~' { shifted(char, full_width_offset) } else { char }
}

fn half_width(digit: Char) -> Char {
  if digit is '０'..='９' { shifted(digit, -full_width_offset) } else { digit }
}

// A space with a joiner or a selector counts too, since it uses paper where a plain one wouldn't.
fn is_invisible(letter: Str) -> Bool {
  letter.chars.any(char => unicode.is_default_ignorable(char))
    and letter.chars.all(char => unicode.is_default_ignorable(char) or char.is_space())
}

// Returns one letter as exactly two cells of the terminal, or none if it can't be shown.
fn in_two_cells(letter: Str, is_vertical: Bool) -> Text? {
  if letter == "\t" { return "  " }
  if is_invisible(letter) { return none }
  var shown = Text(letter)
  if letter.char_list() is [char] {
    shown = "{if is_vertical { upright(full_width(char)) } else { full_width(char) }}"
  }

  // A frame would draw the first kind as ?, and leave out the second.
  if shown.chars.any(char => char.is_unsafe_to_print()) { return none }
  if shown.chars.first() is some(first) and unicode.char_width(first) == 0 { return none }

  match tui.display_width(shown) {
    1 => "{shown} "
    2 => shown
    else => none
  }
}

pub fn of_letter(letter: Str, is_vertical: Bool = true) -> Text {
  in_two_cells(letter, is_vertical) else substitute
}

pub fn of_square(square: Square, chars: [Char]) -> Text {
  held = chars[square.start..square.end]
  if square.is_spacer() { return "  " }
  if square.is_pair { return text_of(held.map(digit => half_width(digit))) }
  of_letter(text_of(held))
}

pub fn of_guide(square: Square, is_vertical: Bool) -> List<Text> {
  unicode.graphemes(square.guide).map(letter => of_letter(letter, is_vertical))
}

// The pages draw the same letters as 〓 that the screen does.
pub fn needs_substitute(letter: Str) -> Bool { in_two_cells(letter, is_vertical: true) is none }
