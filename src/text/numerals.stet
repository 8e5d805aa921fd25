// Spells digits as decimal numbers, each after a separator, in a base too large for vector lanes.
import /src/arithmetic/arithmetic_spec { digits_split }
import /src/arithmetic/division { Base, Division, digit_of_word, moves_by_power }
import /src/arithmetic/modular { FixedFactor, Positive }
import ./notation
import ./printer_spec { text_of }

part proofs/numerals

// Takes a 64-bit word of digits at each step.
pub type Words {
  pub readonly base: Base,
  word_digits: Size,
  pub readonly scale: FixedFactor,
  reciprocal: (u64, u64),  // 2^128 over the scale, with its high word first
}
  claim @word_digits >= 1 and @scale.factor == Int(@base).power(@word_digits)
  claim @word_digits == 1 or @scale.factor < 1 << 63
  claim @reciprocal.0 * (1 << 64) + @reciprocal.1 == (1 << 128) / max(@scale.factor, 1)

pub fn Words.new(base: Base, denominator: Positive) -> Words {
  claim result.base == base and result.scale.modulus == denominator

  // `spell` needs a spare bit, unless the word is a single digit.
  var word_digits = 1, scale = base
  while scale <= u64.max_value() / 2 / base {
    invariant word_digits >= 1 and scale == Int(base).power(word_digits) and scale >= base
    invariant word_digits == 1 or scale < 1 << 63

    scale *= base
    word_digits += 1
  }

  (high, left) = u64(1).div_wide(0, scale)
  reciprocal = (high, left.div_wide(0, scale).0)
  Words { base, word_digits, scale: FixedFactor(scale, denominator), reciprocal }
}

// Spells the digits that follow from this remainder, and returns the size of their text.
pub fn Words.spell(self, start: u64, count: Size, edit text: [u8]) -> Size {
  spec division = Division { remainder: start, denominator: @scale.modulus, base: @base }
  require start < @scale.modulus, not notation.has_symbols(@base)
  claim result <= text.size and text[..result] == text_of(division, count)

  (high, low) = @reciprocal
  var remainder = start, at = 0
  for done in 0..count by @word_digits {
    invariant remainder == division.remainder_after(done)
    invariant 0 <= at <= text.size and text[..at] == text_of(division, min(done, count))

    proof moves_by_power(division, done, @word_digits)
    (word, left) = @scale.divide_product(remainder)
    remainder = left
    if @word_digits == 1 {
      at = put_digit(word, at, edit text)
      continue
    }

    // This is word/scale in units of 2^-64, too high by at most 2. Since the scale is below 2^63,
    // it stays short of the next word's value, so its leading digits are exactly this word's.
    var fraction = word *% high +% word.mul_high(low) +% 2
    proof fraction_has_word(word, @scale.factor, high, low)
    prove fraction * @scale.factor / (1 << 64) == word
    for place in done..min(count, done + @word_digits) {
      invariant has_digits(fraction, division, place, done + @word_digits - place)
      invariant 0 <= at <= text.size and text[..at] == text_of(division, place)

      proof digit_comes_off(fraction, division, place, done + @word_digits - place)
      at = put_digit(fraction.mul_high(@base), at, edit text)
      fraction = fraction *% @base
    }
  }

  at
}

// Returns where the digit's text ends.
inline fn put_digit(digit: u64, at: Size, edit text: [u8]) -> Size {
  claim result <= text.size and text[..result] == (old text)[..at] + [':'] + decimal(digit)

  proof figures_of(digit)
  text[at] = notation.separator
  end = at + 2 + max(digit, 1).ilog10()
  var left = digit
  for place in reverse at + 1..end {
    invariant place == end or end <= text.size
    invariant if place == at + 1 {
      text[place..end] == decimal(digit)
    } else {
      decimal(left).size == place - at - 1
        and decimal(left) + text[min(place, text.size)..min(end, text.size)] == decimal(digit)
    }

    text[place] = '0' + u8(left % 10)
    left /= 10
  }

  end
}
