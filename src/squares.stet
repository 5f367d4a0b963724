// Puts a paragraph into a run of squares. Each square carries the part of a guide that's written
// beside it, so no column break can leave a guide behind. The size of the grid plays no part yet.
part proofs/squares

import unicode
import ./marks { Tables }
import ./notation { is_kanji }
import ./paragraph { Guide, Paragraph, text_of }
import ./runs { is_digit_at, is_separator_at }
import ./squares_spec {
  are_letters, blanks_follow_letters, carry_guide, follows_tables, has_no_false_reading,
  hold_in_order, is_bare, is_beside_its_word, is_blank_or_among, is_same_letter, lane_of,
}

// A guide is written at half size.
const guide_letters_per_square = 2

// What ties a square to the one before it.
pub type Bond =
  | free
  // They hold letters of one guided word.
  | word
  // This square only makes room for the guide of the letter before it.
  | guide

// A square holds the characters at `start..end` of its paragraph. It has none if it only makes
// room for a long guide.
pub data Square {
  start: Size,
  end: Size,
  is_pair: Bool = false,
  may_start: Bool = true,
  may_end: Bool = true,
  bond: Bond = :free,
  guide: Text = "",
}

pub fn Square.is_spacer(self) -> Bool { @start == @end }

// Whether a number goes on at `at`, reading in the direction of `step`, as 3.14 and 12,000 do.
fn continues_number(chars: [Char], at: Int, step: Int) -> Bool {
  is_digit_at(chars, at) or (is_separator_at(chars, at) and is_digit_at(chars, at + step))
}

// Whether a number of exactly two digits starts at `at`.
fn is_short_number(chars: [Char], at: Size) -> Bool {
  is_digit_at(chars, at)
    and is_digit_at(chars, at + 1)
    and not continues_number(chars, at - 1, -1)
    and not continues_number(chars, at + 2, 1)
}

// A letter is what a reader sees as one, so it includes its accents and variation selectors.
fn letters_of(text: Str) -> List<Str> {
  claim result.flat_map(letter => letter.bytes) == text.bytes
  claim result.sum(letter => letter.char_count()) == text.char_count()
  claim every letter in result { letter.size > 0 }

  // Nothing says that `unicode.graphemes` goes on to the end of a text, so a proof couldn't use it.
  var letters = List<Str>(), rest = text
  letters.reserve(text.char_count())
  while not rest.is_empty() {
    invariant letters.flat_map(letter => letter.bytes) + rest.bytes == text.bytes

    letter = unicode.first_graphemes(rest, 1)
    proof char_counts_add_up(rest.bytes, letter.size)
    letters.push(letter)
    rest = rest[letter.size..]
  }

  letters
}

// Returns a square for each letter or short number in `from..to`.
fn letter_squares(chars: [Char], from: Size, to: Size, tables: Tables) -> List<Square> {
  claim hold_in_order(result, from, to)
  claim every square in result {
    square.start < square.end and follows_tables(square, chars, tables) and is_bare(square)
  }

  var squares = List<Square>(), start = from
  text = text_of(chars[from..to])
  letters = letters_of(text)
  squares.reserve(letters.size)
  for index, letter in letters {
    invariant start == from + letters[..index].sum(done => done.char_count())
    invariant hold_in_order(squares, from, start)

    end = start + letter.char_count()
    may_start = not tables.no_start.has(chars[start])
    may_end = not tables.no_end.has(chars[start])
    is_second_of_two = squares.last() is some(last) and last.start + 2 == end
    if is_second_of_two and is_short_number(chars, start - 1) {
      edit pair = squares[squares.size - 1]
      pair = Square {
        ..pair,
        end,
        is_pair: true,
        may_start: pair.may_start and may_start,
        may_end: pair.may_end and may_end,
      }
    } else {
      squares.push(Square { start, end, may_start, may_end })
    }

    start = end
  }

  squares
}

// Ties a word's letters together, and spaces them out over `count` squares.
fn spread(letters: [Square], count: Size) -> List<Square> {
  proved require 0 < letters.size <= count and are_letters(letters)
  proved require every letter in letters { is_bare(letter) }
  claim hold_in_order(result, letters[0].start, letters[letters.size - 1].end)
  claim blanks_follow_letters(result)
  claim every square in result { is_blank_or_among(square, letters) }
  claim result.size == count
  claim every i, square in result {
    square.guide.size == 0 and (square.bond is :free) == (i == 0)
  }

  var squares = List<Square>()
  for index, letter in letters {
    invariant hold_in_order(
      squares,
      letters[0].start,
      if index == 0 { letters[0].start } else { letters[index - 1].end },
    )
    invariant blanks_follow_letters(squares)
    invariant every square in squares { is_blank_or_among(square, letters) }
    invariant squares.size == index * count / letters.size and squares.size >= index
    invariant every i, square in squares {
      square.guide.size == 0 and (square.bond is :free) == (i == 0)
    }

    squares.push(Square { ..letter, bond: if index == 0 { :free } else { :word } })
    while squares.size < (index + 1) * count / letters.size {
      invariant squares.size > 0 and squares[squares.size - 1].may_end == letter.may_end

      squares.push(Square {
        start: letter.end,
        end: letter.end,
        may_end: letter.may_end,
        bond: :guide,
      })
    }
  }

  squares
}

// Shares a guide's letters evenly among the first `count` squares.
fn write_beside(edit squares: List<Square>, count: Size, letters: [Str]) {
  proved require 0 < count <= squares.size and letters.size > 0 and letters[0].size > 0
  proved require every square in squares { square.guide.size == 0 }
  claim squares.size == old squares.size
  claim every i, square in squares {
    is_same_letter(square, (old squares)[i]) and square.bond == (old squares)[i].bond
  }

  claim lane_of(squares[..count]) == letters.flat_map(letter => letter.bytes)
  claim squares[0].guide.size > 0 and every i in count..squares.size { squares[i].guide.size == 0 }

  for index, letter in letters {
    invariant index == 0 or squares[0].guide.size > 0

    // The letters go down the lane, and never back up it.
    invariant every i in index * count / letters.size + 1..squares.size {
      squares[i].guide.size == 0
    }

    at = index * count / letters.size
    spec before = squares[..count]
    squares[at].guide.add(letter)
    proof lane_grows(before, squares[..count], at, letter.bytes)
  }
}

// Returns the squares for a guided word, and then those for the plain text that follows it.
//
// A guide that's too long for its word, as in 私《わたし》は, runs on beside one square of that
// text if it `may_run_on`. If that isn't enough, the word is spaced out.
fn guided_squares(
  word: [Square],
  guide: Guide,
  following: [Square],
  may_run_on: Bool,
) -> List<Square> {
  spec letters = word + following
  proved require hold_in_order(word, guide.start, guide.end)
    and are_letters(word)
    and are_letters(following)
  proved require following.size == 0 or following[0].start == guide.end
  proved require (every square in word { is_bare(square) })
    and (every square in following { is_bare(square) })
  claim hold_in_order(result, guide.start, letters[letters.size - 1].end)
  claim blanks_follow_letters(result)
  claim every square in result {
    is_blank_or_among(square, word) or is_blank_or_among(square, following)
  }

  claim any end in 0..=result.size { carry_guide(result, 0, end, guide) }
  claim lane_of(result) == guide.reading.bytes
  claim every square in result {
    square.bond is :free or guide.start < square.start <= guide.end
  }

  claim every square in result {
    if square.guide.size > 0 and square.start < square.end {
      guide.start <= square.start < guide.end or (may_run_on and square.start == guide.end)
    }
  }

  guide_letters = letters_of(guide.reading)
  needed = max(word.size, guide_letters.size.ceil_div(guide_letters_per_square))
  runs_on = may_run_on and needed > word.size and not following.is_empty()

  var squares = spread(word, if runs_on { needed - 1 } else { needed })
  squares.extend(following)
  if runs_on { squares[needed - 1].bond = :guide }

  write_beside(edit squares, needed, guide_letters)
  proof lane_splits(squares, needed)
  proof bare_lane(squares[needed..])
  prove carry_guide(squares, 0, needed, guide)
  squares
}

pub fn fill(source: Paragraph, tables: Tables) -> List<Square> {
  claim hold_in_order(result, 0, source.chars.size)
  claim every square in result { follows_tables(square, source.chars, tables) }
  claim blanks_follow_letters(result)

  // Every guide is beside its word, the lane has nothing else, and only guides tie squares
  // together.
  claim every guide in source.guides { is_beside_its_word(guide, result) }
  claim lane_of(result) == source.guides.flat_map(guide => guide.reading.bytes)
  claim every square in result { has_no_false_reading(square, source) }
  claim every square in result {
    square.bond is :free or any guide in source.guides { guide.start < square.start <= guide.end }
  }

  var squares = letter_squares(source.chars, 0, plain_text_end(source, 0), tables)
  for index, guide in source.guides {
    invariant hold_in_order(squares, 0, plain_text_end(source, index))
    invariant lane_of(squares) == source.guides[..index].flat_map(done => done.reading.bytes)

    word = letter_squares(source.chars, guide.start, guide.end, tables)
    following = letter_squares(source.chars, guide.end, plain_text_end(source, index + 1), tables)

    // Beside a kanji, the end of a guide would look like that kanji's reading.
    may_run_on = source.chars.get(guide.end) is some(next) and not is_kanji(next)
    added = guided_squares(word, guide, following, may_run_on)
    prove every i in 0..=index { is_beside_its_word(source.guides[i], squares + added) } by {
      stays_beside(source.guides[i], squares, added)
    }

    squares.append(added)
  }

  squares
}

// Returns where the plain text before the guide with this index ends.
fn plain_text_end(source: Paragraph, next_guide: Size) -> Size {
  source.guides.get(next_guide)?.start else source.chars.size
}
