// Puts a paragraph into a run of squares. Each square carries the part of a guide that's written
// beside it, so no column break can leave a guide behind. The size of the grid plays no part yet.
import unicode
import ./marks { Tables }
import ./paragraph { Paragraph, text_of }
import ./squares_spec {
  are_letters, blanks_follow_letters, follows_tables, hold_in_order, is_blank_or_among,
  is_same_letter,
}

// A guide is written at half size.
const guide_letters_per_square = 2

// What ties a square to the one before it.
pub type Bond =
  | free
  // They hold letters of one guided word.
  | word
  // This square only makes room for the guide of the letter before it.
  | guide

// A square holds the characters at `start..end` of its paragraph. It has none if it only makes
// room for a long guide.
pub data Square {
  start: Size,
  end: Size,
  is_pair: Bool = false,
  may_start: Bool = true,
  may_end: Bool = true,
  bond: Bond = :free,
  guide: Text = "",
}

pub fn Square.is_spacer(self) -> Bool { @start == @end }

fn is_digit_at(chars: [Char], at: Int) -> Bool { chars.get(at) is some('0'..='9' | '０'..='９') }

// Whether a number goes on at `at`, reading in the direction of `step`, as 3.14 and 12,000 do.
fn continues_number(chars: [Char], at: Int, step: Int) -> Bool {
  is_separator = chars.get(at) is some('.' | ',' | '．' | '，')
  is_digit_at(chars, at) or (is_separator and is_digit_at(chars, at + step))
}

// Whether a number of exactly two digits starts at `at`.
fn is_short_number(chars: [Char], at: Size) -> Bool {
  is_digit_at(chars, at)
    and is_digit_at(chars, at + 1)
    and not continues_number(chars, at - 1, -1)
    and not continues_number(chars, at + 2, 1)
}

// Returns a square for each letter or short number in `from..to`. A letter is what a reader sees as
// one, so it includes its accents and variation selectors.
fn letter_squares(chars: [Char], from: Size, to: Size, tables: Tables) -> List<Square> {
  claim hold_in_order(result, from, to)
  claim every square in result {
    square.start < square.end and follows_tables(square, chars, tables)
  }

  text = text_of(chars[from..to])
  var squares = List<Square>(), start = from, rest: Str = text

  // Nothing says that `unicode.graphemes` goes on to the end of a text, so a proof couldn't use it.
  while not rest.is_empty() {
    invariant start + rest.char_count() == to
    invariant hold_in_order(squares, from, start)
    invariant every square in squares {
      square.start < square.end and follows_tables(square, chars, tables)
    }

    letter = unicode.first_graphemes(rest, 1)
    prove letter.size > 0 and letter.bytes == rest.bytes[..letter.size]
    proof char_counts_add_up(rest.bytes, letter.size)
    rest = rest[letter.size..]
    end = start + letter.char_count()
    may_start = not tables.no_start.has(chars[start])
    may_end = not tables.no_end.has(chars[start])
    is_second_of_two = squares.last() is some(last) and last.start + 2 == end
    if is_second_of_two and is_short_number(chars, start - 1) {
      edit pair = squares[squares.size - 1]
      pair = Square {
        ..pair,
        end,
        is_pair: true,
        may_start: pair.may_start and may_start,
        may_end: pair.may_end and may_end,
      }
    } else {
      squares.push(Square { start, end, may_start, may_end })
    }

    start = end
  }

  squares
}

proof fn char_counts_add_up(text: [u8], at: Int) {
  require 0 <= at <= text.size
  claim text.char_count() == text[..at].char_count() + text[at..].char_count()
}

// Ties a word's letters together, and spaces them out over `count` squares.
fn spread(letters: [Square], count: Size) -> List<Square> {
  proved require 0 < letters.size <= count and are_letters(letters)
  claim hold_in_order(result, letters[0].start, letters[letters.size - 1].end)
  claim blanks_follow_letters(result)
  claim every square in result { is_blank_or_among(square, letters) }

  var squares = List<Square>()
  for index, letter in letters {
    invariant hold_in_order(
      squares,
      letters[0].start,
      if index == 0 { letters[0].start } else { letters[index - 1].end },
    )
    invariant blanks_follow_letters(squares)
    invariant every square in squares { is_blank_or_among(square, letters) }

    squares.push(Square { ..letter, bond: if index == 0 { :free } else { :word } })
    while squares.size < (index + 1) * count / letters.size {
      invariant squares.size > 0 and squares[squares.size - 1].may_end == letter.may_end
      invariant hold_in_order(squares, letters[0].start, letter.end)
      invariant blanks_follow_letters(squares)
      invariant every square in squares { is_blank_or_among(square, letters) }

      squares.push(Square {
        start: letter.end,
        end: letter.end,
        may_end: letter.may_end,
        bond: :guide,
      })
    }
  }

  squares
}

// Returns the squares for a guided word, and then those for the plain text that follows it.
//
// A guide that's too long for its word, as in 私《わたし》は, runs on beside one square of that
// text. If that isn't enough, the word is spaced out.
fn guided_squares(word: [Square], reading: Str, following: [Square]) -> List<Square> {
  spec letters = word + following
  proved require word.size > 0 and are_letters(word) and are_letters(following)
  proved require following.size == 0 or following[0].start == word[word.size - 1].end
  claim hold_in_order(result, word[0].start, letters[letters.size - 1].end)
  claim blanks_follow_letters(result)
  claim every square in result {
    is_blank_or_among(square, word) or is_blank_or_among(square, following)
  }

  guide_letters = unicode.graphemes(reading).list()
  needed = max(word.size, guide_letters.size.ceil_div(guide_letters_per_square))
  runs_on = needed > word.size and not following.is_empty()

  var squares = spread(word, if runs_on { needed - 1 } else { needed })
  squares.extend(following)
  if runs_on { squares[needed - 1].bond = :guide }
  spec bare = squares
  prove hold_in_order(bare, word[0].start, letters[letters.size - 1].end)
  prove blanks_follow_letters(bare)
  prove every square in bare {
    is_blank_or_among(square, word) or is_blank_or_among(square, following)
  }

  for index, letter in guide_letters {
    invariant squares.size == bare.size
    invariant every i in 0..bare.size {
      is_same_letter(squares[i], bare[i]) and squares[i].bond == bare[i].bond
    }

    squares[index * needed / guide_letters.size].guide.add(letter)
  }

  squares
}

pub fn fill(source: Paragraph, tables: Tables) -> List<Square> {
  claim hold_in_order(result, 0, source.chars.size)
  claim every square in result { follows_tables(square, source.chars, tables) }
  claim blanks_follow_letters(result)

  var squares = letter_squares(source.chars, 0, plain_text_end(source, 0), tables)
  for index, guide in source.guides {
    invariant hold_in_order(squares, 0, plain_text_end(source, index))
    invariant every square in squares { follows_tables(square, source.chars, tables) }
    invariant blanks_follow_letters(squares)

    word = letter_squares(source.chars, guide.start, guide.end, tables)
    following = letter_squares(source.chars, guide.end, plain_text_end(source, index + 1), tables)
    squares.append(guided_squares(word, guide.reading, following))
  }

  squares
}

// Returns where the plain text before the guide with this index ends.
fn plain_text_end(source: Paragraph, next_guide: Size) -> Size {
  source.guides.get(next_guide)?.start else source.chars.size
}
