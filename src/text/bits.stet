// Spells a block of binary or hexadecimal digits, which are just the bits of 64-bit words.
import cpu/simd512
import /src/arithmetic/arithmetic_spec { digits_split }
import /src/arithmetic/division { Division, digit_of_word, moves_by_power }
import /src/arithmetic/modular { FixedFactor, Positive }
import ./notation { symbol }

part proofs/bits

// The loops that spell a block take this many words at a time.
pub const row_words = 8

pub const max_block_words = 256

const symbols = notation.symbol_table<16>()

// The words of r/denominator are r times those of 1/denominator, plus a carry from further on.
pub type Reciprocal {
  pub readonly words: List<u64>,
  // by the remainder that 1/denominator leaves after those words
  pub readonly past_words: FixedFactor,
}
  claim every j, word in @words { word == word_at(1, @past_words.modulus, j) }
  claim @past_words.factor == left_after(1, @past_words.modulus, @words.size)

// The table covers half of a block.
pub fn Reciprocal.new(denominator: Positive, block_words: Size) -> Reciprocal {
  claim result.past_words.modulus == denominator and result.words.size == block_words / 2

  var words = List<u64>(), remainder = 1 % denominator
  for at in 0..block_words / 2 {
    invariant words.size == at and remainder == left_after(1, denominator, at)
    invariant every j, word in words { word == word_at(1, denominator, j) }

    (word, left) = remainder.div_wide(0, denominator)
    words.push(word)
    remainder = left
  }

  Reciprocal { words, past_words: FixedFactor(remainder, denominator) }
}

// Works out the block that starts at this remainder. Its halves are done together, since each
// has to wait for its own carries. Meanwhile it fetches the `text` that they'll be spelled into.
pub fn Reciprocal.multiply(self, remainder: u64, edit block: [u64], text: [u8]) {
  require remainder < @past_words.modulus,
    block.size == 2 * @words.size,
    block.size % row_words == 0
  claim every j, word in block { word == word_at(remainder, @past_words.modulus, j) }

  spec denominator = @past_words.modulus
  half = @words.size
  (first_carry, middle) = @past_words.divide_product(remainder)
  var carries = (first_carry, @past_words.divide_product(middle).0)
  for row in reverse 0..half / 4 {
    // Each half is right from here to its end, and has the carry that those words give.
    invariant is_done_from(4 * row, block[..half], carries.0, remainder, denominator)
    invariant is_done_from(4 * row, block[half..], carries.1, middle, denominator)

    text.prefetch(128 * row)
    text.prefetch(128 * row + 64)
    for k in reverse 0..4 {
      invariant is_done_from(4 * row + k, block[..half], carries.0, remainder, denominator)
      invariant is_done_from(4 * row + k, block[half..], carries.1, middle, denominator)

      at = 4 * row + k
      proof carry_moves_up(remainder, denominator, at)
      proof carry_moves_up(middle, denominator, at)
      block[at] = multiply_word(@words[at], remainder, edit carries.0)
      block[half + at] = multiply_word(@words[at], middle, edit carries.1)
    }
  }

  prove every j in 0..half {
    word_at(middle, denominator, j) == word_at(remainder, denominator, half + j)
  } by {
    left_is_a_multiple(remainder, denominator, half)
    words_carry_on(remainder, denominator, half, j)
  }
}

inline fn multiply_word(word: u64, factor: u64, edit carry: u64) -> u64 {
  claim carry * (1 << 64) + result == word * factor + old carry

  low = word *% factor
  sum = low +% carry
  carry = word.mul_high(factor) +% u64(Int(sum < low))
  sum
}

pub simd fn spell_binary(words: [u64], edit text: [u8]) {
  require text.size == 64 * words.size
  claim every i in 0..text.size { text[i] == symbol(digit_in(words, 1, i)) }

  simd512.enable()
  for at, word in words {
    for k in 0..64 {
      text[64 * at + k] = if ((word >> (63 - k)) & 1) == 1 { '1' } else { '0' }
    }
  }
}

pub simd fn spell_hexadecimal(words: [u64], edit text: [u8]) {
  require text.size == 16 * words.size, words.size % row_words == 0
  claim every i in 0..text.size { text[i] == symbol(digit_in(words, 4, i)) }

  simd512.enable()
  for row in 0..words.size / row_words {
    var block = [u64(0); 8], bytes = [u8(0); 64]
    for k in 0..8 { block[k] = words[8 * row + k] }
    for k in 0..64 { bytes[k] = u8.wrap(block[k / 8] >> (8 * (k % 8))) }
    prove every k in 0..128 { nibble(bytes, 0, k) == digit_in(words, 4, 128 * row + k) } by {
      nibble_of_byte(words[8 * row + k / 16], k % 16)
    }

    spell_bytes(bytes, 0, edit text[128 * row..128 * row + 64])
    spell_bytes(bytes, 32, edit text[128 * row + 64..128 * row + 128])
  }
}

// Spells the 4 words that start at byte `from`, each from its highest byte down.
inline fn spell_bytes(bytes: [u8; 64], from: Int, edit text: [u8]) {
  require 0 <= from <= 32, text.size == 64
  claim every k in 0..64 { text[k] == symbol(nibble(bytes, from, k)) }

  var twice = [u8(0); 64], digits = [u8(0); 64]
  for k in 0..64 { twice[k] = bytes[from + k / 16 * 8 + 7 - k % 16 / 2] }
  for k in 0..64 {
    digits[k] = if k % 2 == 0 { twice[k] >> 4 } else { twice[k] }
  }

  for k in 0..64 { text[k] = symbols[Int(digits[k] & 15)] }
}

// A digit of these words, counting from 0, where each digit is `width` bits.
pub spec fn digit_in(words: [u64], width: Int, at: Int) -> Int {
  require width == 1 or width == 4

  count = 64 / width
  if 0 <= at < count * words.size {
    (words[at / count] >> (width * (count - 1 - at % count))) % (1 << width)
  } else {
    0
  }
}

// The digits of a division's words are long division's.
pub proof fn words_give_digits(words: [u64], division: Division, width: Int, at: Int) {
  require width == 1 or width == 4, division.base == 1 << width, 0 <= at < 64 / width * words.size
  require every j, word in words { word == word_at(division.remainder, division.denominator, j) }
  claim digit_in(words, width, at) == division.digit_at(at + 1)

  count = 64 / width
  later_digits = count - 1 - at % count
  power_of_two(division.base, width, later_digits)
  left_matches_long_division(division, count, at / count)
  digit_of_word(division, count * (at / count), count, at % count)
}
