// Spells a block of binary or hexadecimal digits, which are just the bits of 64-bit words.
import cpu/simd512
import ./modular { FixedFactor, Positive }
import ./notation

// The loops that spell a block take this many words at a time.
pub const row_words = 8

pub const max_block_words = 256

const symbols = notation.symbol_table<16>()

// The words of r/denominator are r times those of 1/denominator, plus a carry from further on.
pub type Reciprocal {
  words: List<u64>,
  past_words: FixedFactor,  // by the remainder that 1/denominator leaves after those words
}

// The table covers half of a block.
pub fn Reciprocal.new(denominator: Positive, block_words: Size) -> Reciprocal {
  var words = List<u64>(), remainder = 1 % denominator
  for _ in 0..block_words / 2 {
    (word, left) = remainder.div_wide(0, denominator)
    words.push(word)
    remainder = left
  }

  Reciprocal { words, past_words: FixedFactor(remainder, denominator) }
}

// Works out the block that starts at this remainder. Its halves are done together, since each
// has to wait for its own carries. Meanwhile it fetches the `text` that they'll be spelled into.
pub fn Reciprocal.multiply(self, remainder: u64, edit block: [u64], text: [u8]) {
  require remainder < @past_words.modulus, block.size == 2 * @words.size

  half = @words.size
  (first_carry, middle) = @past_words.divide_product(remainder)
  var carries = (first_carry, @past_words.divide_product(middle).0)
  for row in reverse 0..half / 4 {
    text.prefetch(128 * row)
    text.prefetch(128 * row + 64)
    for k in reverse 0..4 {
      at = 4 * row + k
      block[at] = multiply_word(@words[at], remainder, edit carries.0)
      block[half + at] = multiply_word(@words[at], middle, edit carries.1)
    }
  }
}

inline fn multiply_word(word: u64, factor: u64, edit carry: u64) -> u64 {
  low = word *% factor
  sum = low +% carry
  carry = word.mul_high(factor) +% u64(Int(sum < low))
  sum
}

pub simd fn spell_binary(words: [u64], edit text: [u8]) {
  require text.size == 64 * words.size

  simd512.enable()
  for at, word in words {
    for k in 0..64 {
      text[64 * at + k] = if ((word >> (63 - k)) & 1) == 1 { '1' } else { '0' }
    }
  }
}

pub simd fn spell_hexadecimal(words: [u64], edit text: [u8]) {
  require text.size == 16 * words.size

  simd512.enable()
  for row in 0..words.size / row_words {
    var block = [u64(0); 8], bytes = [u8(0); 64]
    for k in 0..8 { block[k] = words[8 * row + k] }
    for k in 0..64 { bytes[k] = u8.wrap(block[k / 8] >> (8 * (k % 8))) }
    spell_bytes(bytes, 0, edit text[128 * row..128 * row + 64])
    spell_bytes(bytes, 32, edit text[128 * row + 64..128 * row + 128])
  }
}

// Spells the 4 words that start at byte `from`, each from its highest byte down.
inline fn spell_bytes(bytes: [u8; 64], from: Int, edit text: [u8]) {
  require 0 <= from <= 32, text.size == 64

  var twice = [u8(0); 64], digits = [u8(0); 64]
  for k in 0..64 { twice[k] = bytes[from + k / 16 * 8 + 7 - k % 16 / 2] }
  for k in 0..64 {
    digits[k] = if k % 2 == 0 { twice[k] >> 4 } else { twice[k] }
  }

  for k in 0..64 { text[k] = symbols[Int(digits[k] & 15)] }
}
