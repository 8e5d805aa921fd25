part of bits

// The remainder after this many 64-bit words of numerator/denominator.
pub spec fn left_after(numerator: Int, denominator: Positive, words: Int) -> Int {
  claim if numerator >= 0 { 0 <= result < denominator }

  if words <= 0 {
    numerator % denominator
  } else {
    left_after(numerator, denominator, words - 1) * (1 << 64) % denominator
  }
}

pub spec fn word_at(numerator: Int, denominator: Positive, at: Int) -> Int {
  left_after(numerator, denominator, at) * (1 << 64) / denominator
}

// What the words from here on carry into the earlier ones, when 1/denominator is multiplied.
spec fn carry_at(numerator: Int, denominator: Positive, at: Int) -> Int {
  numerator * left_after(1, denominator, at) / denominator
}

spec fn is_done_from(
  at: Int,
  words: [u64],
  carry: u64,
  numerator: Int,
  denominator: Positive,
) -> Bool {
  at >= 0
    and carry == carry_at(numerator, denominator, at)
    and every j in at..words.size { words[j] == word_at(numerator, denominator, j) }
}

proof fn left_is_a_multiple(numerator: Int, denominator: Positive, words: Int) {
  require numerator >= 0, words >= 0
  claim left_after(numerator, denominator, words)
    == numerator * left_after(1, denominator, words) % denominator

  if words > 0 { left_is_a_multiple(numerator, denominator, words - 1) }
}

proof fn carry_moves_up(numerator: Int, denominator: Positive, at: Int) {
  require numerator >= 0, at >= 0
  claim 0 <= word_at(numerator, denominator, at) < 1 << 64
  claim carry_at(numerator, denominator, at) * (1 << 64) + word_at(numerator, denominator, at)
    == word_at(1, denominator, at) * numerator + carry_at(numerator, denominator, at + 1)

  unit = left_after(1, denominator, at)
  left_is_a_multiple(numerator, denominator, at)
  digits_split(numerator, denominator, max(unit, 1), 1 << 64)
  scaled = numerator * unit * (1 << 64)
  next = numerator * left_after(1, denominator, at + 1)
  division_is_unique(
    scaled,
    denominator,
    word_at(1, denominator, at) * numerator + next / denominator,
    next % denominator,
  )
}

proof fn words_carry_on(numerator: Int, denominator: Positive, words: Int, more: Int) {
  require numerator >= 0, words >= 0, more >= 0
  claim left_after(left_after(numerator, denominator, words), denominator, more)
    == left_after(numerator, denominator, words + more)

  if more > 0 { words_carry_on(numerator, denominator, words, more - 1) }
}

proof fn left_matches_long_division(division: Division, word_digits: Int, words: Int) {
  require word_digits >= 0, words >= 0, Int(division.base).power(word_digits) == 1 << 64
  claim left_after(division.remainder, division.denominator, words)
    == division.remainder_after(word_digits * words)

  if words > 0 {
    left_matches_long_division(division, word_digits, words - 1)
    moves_by_power(division, word_digits * (words - 1), word_digits)
  }
}

proof fn power_of_two(base: Int, width: Int, exponent: Int) {
  require width >= 0, exponent >= 0, base == 1 << width
  claim base.power(exponent) == 1 << (width * exponent)

  shift_is_power(width * exponent)
  power_of_power(2, width, exponent)
}

// A hexadecimal digit of the words that start at byte `from`, each of which has its low byte first.
spec fn nibble(bytes: [u8], from: Int, at: Int) -> Int {
  byte = bytes.get(from + at / 16 * 8 + 7 - at % 16 / 2) else 0
  if at % 2 == 0 { byte / 16 } else { byte % 16 }
}

proof fn nibble_of_byte(word: u64, at: Int) {
  require 0 <= at < 16

  spec byte = u8.wrap(word >> (8 * (7 - at / 2)))
  claim (if at % 2 == 0 { byte / 16 } else { byte % 16 }) == (word >> (4 * (15 - at))) % 16
}
