// Spells digits as decimal numbers, each after a separator, in a base too large for vector lanes.
import ./division { Base }
import ./modular { FixedFactor, Positive }
import ./notation

// Takes a 64-bit word of digits at each step, in any base.
pub type Words {
  base: Base,
  word_digits: Size,
  scale: FixedFactor,
  reciprocal: (u64, u64),  // 2^128 over the scale, with its high word first
}

pub fn Words.new(base: Base, denominator: Positive) -> Words {
  // `spell` needs a spare bit, unless the word is a single digit.
  var word_digits = 1, scale = base
  while scale <= u64.max_value() / 2 / base {
    scale *= base
    word_digits += 1
  }

  (high, left) = u64(1).div_wide(0, scale)
  reciprocal = (high, left.div_wide(0, scale).0)
  Words { base, word_digits, scale: FixedFactor(scale, denominator), reciprocal }
}

// Spells the digits that follow from this remainder, and returns the size of their text.
pub fn Words.spell(self, start: u64, count: Size, edit text: [u8]) -> Size {
  require start < @scale.modulus

  (high, low) = @reciprocal
  var remainder = start, at = 0
  for done in 0..count by @word_digits {
    (word, left) = @scale.divide_product(remainder)
    remainder = left
    if @word_digits == 1 {
      at = put_digit(word, at, edit text)
      continue
    }

    // This is word/scale in units of 2^-64, too high by at most 2. Since the scale is below 2^63,
    // it stays short of the next word's value, so its leading digits are exactly this word's.
    var fraction = word *% high +% word.mul_high(low) +% 2
    for _ in 0..min(count - done, @word_digits) {
      at = put_digit(fraction.mul_high(@base), at, edit text)
      fraction = fraction *% @base
    }
  }

  at
}

// Returns where the digit's text ends.
inline fn put_digit(digit: u64, at: Size, edit text: [u8]) -> Size {
  text[at] = notation.separator
  end = at + 2 + max(digit, 1).ilog10()
  var left = digit
  for place in reverse at + 1..end {
    text[place] = '0' + u8(left % 10)
    left /= 10
  }

  end
}
