part of printer

// Whether a method was set up for this base, denominator and size of block.
spec fn suits(method: Method, base: Int, denominator: Int, block_digits: Int) -> Bool {
  match method {
    :binary(reciprocal) =>
      base == 2 and reciprocal.past_words.modulus == denominator and block_digits % 64 == 0
    :hexadecimal(reciprocal) =>
      base == 16 and reciprocal.past_words.modulus == denominator and block_digits % 16 == 0
    :eights(estimator) =>
      base <= 12 and estimator_suits(estimator, base, denominator, 8, block_digits)
    :fours(estimator) =>
      base <= 36 and estimator_suits(estimator, base, denominator, 4, block_digits)
    :small_numbers(estimator) =>
      36 < base <= 100 and estimator_suits(estimator, base, denominator, 4, block_digits)
    :numbers(words) => words.base == base and words.scale.modulus == denominator
  }
}

spec fn estimator_suits(
  estimator: Estimator,
  base: Int,
  denominator: Int,
  word_digits: Int,
  block_digits: Int,
) -> Bool {
  word_digits >= 1
    and block_digits % word_digits == 0
    and estimator.scale == base.power(word_digits)
    and estimator.denominator == denominator
}

spec fn Speller.division_at(self, remainder: u64) -> Division {
  Division {
    remainder: min(remainder, @next_block.modulus - 1),
    denominator: @next_block.modulus,
    base: @base,
  }
}

proof fn bits_are_spelled(text: [u8], words: [u64], division: Division, width: Int, count: Int) {
  require width == 1 or width == 4, division.base == 1 << width
  require 0 <= count <= text.size, count <= 64 / width * words.size
  require every j, word in words {
    word == bits.word_at(division.remainder, division.denominator, j)
  }

  require every i in 0..count { text[i] == notation.symbol(bits.digit_in(words, width, i)) }
  claim text[..count] == text_of(division, count)

  prove every i in 0..count { text[i] == notation.symbol(division.digit_at(i + 1)) } by {
    bits.words_give_digits(words, division, width, i)
  }
}

spec fn are_estimated(estimates: [u32], division: Division, scale: Int) -> Bool {
  every j, tail in estimates {
    tails.is_estimate(
      tail,
      division.remainder * scale.power(j) % division.denominator,
      division.denominator,
    )
  }
}

proof fn digit_is_estimated(
  estimates: [u32],
  division: Division,
  scale: Int,
  half_digits: Int,
  at: Int,
) {
  require (half_digits == 2 and division.base <= 100) or (half_digits == 4 and division.base <= 12)
  require scale == Int(division.base).power(2 * half_digits),
    are_estimated(estimates, division, scale)
  require 0 <= at < 2 * half_digits * (estimates.size - 1)
  claim tails.estimated_digit(estimates, division.base, half_digits, at)
    == division.digit_at(at + 1)

  prove every j, tail in estimates {
    tails.is_estimate(tail, division.remainder_after(2 * half_digits * j), division.denominator)
  } by {
    power_of_power(division.base, 2 * half_digits, j)
    remainder_by_power(division, 2 * half_digits * j)
  }

  power_grows_with_base(division.base, if half_digits == 2 { 100 } else { 12 }, half_digits)
  tails.estimates_give_digits(estimates, division, half_digits, at)
}

proof fn symbols_are_spelled(
  text: [u8],
  estimates: [u32],
  division: Division,
  scale: Int,
  half_digits: Int,
  count: Int,
) {
  require (half_digits == 2 and division.base <= 36) or (half_digits == 4 and division.base <= 12)
  require scale == Int(division.base).power(2 * half_digits),
    are_estimated(estimates, division, scale)
  require 0 <= count <= text.size, count <= 2 * half_digits * (estimates.size - 1)
  require every i in 0..count {
    text[i] == notation.symbol(tails.estimated_digit(estimates, division.base, half_digits, i))
  }

  claim text[..count] == text_of(division, count)

  prove every i in 0..count { text[i] == notation.symbol(division.digit_at(i + 1)) } by {
    digit_is_estimated(estimates, division, scale, half_digits, i)
  }
}

proof fn numerals_are_spelled(estimates: [u32], division: Division, scale: Int, count: Int) {
  require 36 < division.base <= 100, 0 <= count <= 4 * (estimates.size - 1)
  require scale == Int(division.base).power(4), are_estimated(estimates, division, scale)
  claim small_numerals.numerals_of(estimates, u16(division.base), count) == text_of(division, count)

  if count > 0 {
    numerals_are_spelled(estimates, division, scale, count - 1)
    digit_is_estimated(estimates, division, scale, 2, count - 1)
  }
}

spec fn joined(pieces: [Piece], count: Int) -> [u8] {
  if count <= 0 or count > pieces.size { return [] }

  piece = pieces[count - 1]
  joined(pieces, count - 1)
    + if piece.from <= piece.to <= piece.text.size { piece.text[piece.from..piece.to] } else { [] }
}

// Whether a piece is set to start after this many digits.
spec fn is_placed(piece: Piece, division: Division, place: Int) -> Bool {
  place >= 0
    and piece.remainder == division.remainder_after(place)
    and piece.from == Int(place == 0 and division.base > 36)
}

spec fn is_spelled(piece: Piece, division: Division, place: Int, count: Int) -> Bool {
  is_placed(piece, division, place)
    and piece.to <= piece.text.size
    and piece.text[..piece.to]
      == text_of(Division { ..division, remainder: piece.remainder }, count)
}

proof fn pieces_join(
  pieces: [Piece],
  division: Division,
  done: Int,
  digits: Int,
  piece_digits: Int,
  count: Int,
) {
  require done >= 0,
    digits >= 0,
    piece_digits >= 1,
    0 <= count <= pieces.size,
    (count - 1) * piece_digits < digits
  require every i in 0..count {
    is_spelled(
      pieces[i],
      division,
      done + i * piece_digits,
      min(digits - i * piece_digits, piece_digits),
    )
  }

  claim window(division, done + min(count * piece_digits, digits))
    == window(division, done) + joined(pieces, count)

  if count > 0 {
    pieces_join(pieces, division, done, digits, piece_digits, count - 1)
    (piece, earlier) = (pieces[count - 1], (count - 1) * piece_digits)
    prove is_spelled(piece, division, done + earlier, min(digits - earlier, piece_digits))
    texts_join(
      division,
      Division { ..division, remainder: piece.remainder },
      done + earlier,
      min(digits - earlier, piece_digits),
    )
  }
}

// A digit takes at most 21 bytes, and then a block has 4 digits to each word.
const max_block_bytes = 21 * 4 * tails.max_block_words

spec fn is_small(block_digits: Int, base: Base) -> Bool {
  block_digits * notation.max_digit_bytes(base) <= max_block_bytes
}
