// What's printed in a square on a page, and how it stands. A browser has vertical fonts, so a
// letter is printed as itself.
import unicode
import ./glyphs { needs_substitute, substitute }
import ./paragraph { text_of }
import ./squares { Square }

pub type Stance =
  // It's set as vertical text, which turns brackets and moves 、 and 。 to the upper right.
  | vertical
  // It's set as horizontal text, since vertical text would lay a narrow letter on its side.
  | across
  // It's a narrow stop, which a font won't move to the upper right by itself.
  | corner

pub data Printed { text: Text, stance: Stance }

fn is_turned(char: Char) -> Bool {
  char is 'ｰ' | '…' | '‥' | '─' | '~' | '"' | '\''
    or unicode.category(char) is :open_punctuation | :close_punctuation | :initial_punctuation
      | :final_punctuation | :dash_punctuation
}

fn stance_of(char: Char) -> Stance {
  if char is '､' | '｡' | ',' { return :corner }
  if unicode.char_width(char) == 2 or is_turned(char) { :vertical } else { :across }
}

pub fn printed_letter(letter: Str) -> Printed {
  text: Text = if needs_substitute(letter) {
    substitute
  } else if letter == "\t" {
    " "
  } else {
    letter
  }

  Printed { stance: stance_of(text.chars.first() else panic("a letter isn't empty")), text }
}

pub fn printed_square(square: Square, chars: [Char]) -> Printed {
  require not square.is_spacer()

  if square.is_pair {
    return Printed { text: glyphs.of_square(square, chars), stance: :across }
  }

  printed_letter(text_of(chars[square.start..square.end]))
}
