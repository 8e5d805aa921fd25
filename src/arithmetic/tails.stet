// Works out a block of a division's words side by side, so that they fill the lanes of a vector.
//
// A word's *tail* is the fraction that's spelled by all the digits from that word on, and is kept
// in units of 2^-32. If a block starts at remainder r, the tail of its word j is the fractional
// part of r * scale^j / denominator. So one table of scale^j / denominator serves every block.
import cpu/simd512
import ./arithmetic_spec { digits_split }
import ./division { Division, moves_by_power }
import ./modular { FixedFactor, Positive, mul_mod }

part proofs/tails, proofs/halves

// The loops that spell a block take this many words at a time. Two vectors' worth keeps the
// processor busy while each waits for its products.
pub const row_words = 32

// A block's tables have to stay in the first cache.
pub const max_block_words = 512

// An estimate of remainder/denominator is never too high, and is too low by less than 3.
pub spec fn is_estimate(tail: Int, remainder: Int, denominator: Int) -> Bool {
  tail * denominator <= remainder * (1 << 32) < (tail + 3) * denominator
}

// So one that's this high may belong to a tail just above 0, and have wrapped around.
const doubtful: u32 = 0xffff_fffe

// The tables have an entry for each word of a block, and one for the word after it.
pub type Estimator {
  pub readonly scale: u64,
  pub readonly denominator: Positive,
  pub readonly powers: List<u64>,
  for_low_half: Ratios,
  for_high_half: Ratios,
}
  claim every power in @powers { power < @denominator }
  claim every j, power in @powers { power == Int(@scale).power(j) % @denominator }
  claim @for_low_half.whole.size == @powers.size and @for_high_half.whole.size == @powers.size
  claim every j, power in @powers {
    @for_low_half.whole[j] == ratio(power, @denominator)
      and @for_high_half.whole[j] == ratio(power * (1 << 32) % @denominator, @denominator)
  }

// What half of a remainder is multiplied by, in units of 2^-64.
type Ratios { whole: List<u64>, top: List<u32> }
  claim @top.size == @whole.size and every j, top in @top { top == @whole[j] / (1 << 32) }

fn Ratios.new(numerators: [u64], denominator: Positive) -> Ratios {
  claim result.whole.size == numerators.size
  claim every j, numerator in numerators { result.whole[j] == ratio(numerator, denominator) }

  whole = numerators.map(numerator => numerator.div_wide(0, denominator).0)
  Ratios { top: whole.map(ratio => u32(ratio >> 32)), whole }
}

// `scale` is the power of the base that a word holds.
pub fn Estimator.new(scale: u64, denominator: Positive, block_words: Size) -> Estimator {
  claim result.scale == scale and result.denominator == denominator

  var powers: List<u64> = [1 % denominator]
  for word in 0..block_words { powers.push(mul_mod(powers[word], scale, denominator)) }

  Estimator {
    scale,
    denominator,
    for_low_half: Ratios(powers, denominator),
    for_high_half: Ratios(powers.map(power => mul_mod(power, 1 << 32, denominator)), denominator),
    powers,
  }
}

// Estimates the tails of the block that starts at this remainder, and of the word after it.
pub fn Estimator.estimate(self, remainder: u64, edit tails: [u32]) {
  claim every j, tail in tails {
    is_estimate(tail, remainder * Int(@scale).power(j) % @denominator, @denominator)
  }

  (low, high) = (u32.wrap(remainder), u32(remainder >> 32))
  highest = multiply(low, @for_low_half, high, @for_high_half, edit tails)
  prove every j, tail in tails {
    is_estimate_or_wrapped(tail, remainder * @powers[j] % @denominator, @denominator)
  } by {
    product_is_close(remainder, low, high, @powers[j], @denominator)
  }

  prove every j, power in @powers {
    power * remainder % @denominator == remainder * Int(@scale).power(j) % @denominator
  }

  if highest < doubtful { return }

  // That's rare, unless the digits have long runs of the lowest or the highest digit.
  start = FixedFactor(remainder, @denominator)
  spec rough = tails
  for word, edit tail in tails {
    invariant every j in 0..word {
      is_estimate(tails[j], remainder * @powers[j] % @denominator, @denominator)
    }

    invariant every j in word..tails.size { tails[j] == rough[j] }

    if tail >= doubtful and start.divide_product(@powers[word]).1 <= @denominator / 2 { tail = 0 }
  }
}

// Returns the highest estimate. Whole parts are meant to overflow, and so be dropped.
simd fn multiply(low: u32, for_low: Ratios, high: u32, for_high: Ratios, edit tails: [u32]) -> u32 {
  require for_low.whole.size == tails.size, for_low.top.size == tails.size
  require for_high.whole.size == tails.size, for_high.top.size == tails.size
  claim every j, tail in tails {
    tail == top_of_sum(low, for_low.whole[j], high, for_high.whole[j]) and tail <= result
  }

  simd512.enable()
  var highest: u32 = 0
  for word in 0..tails.size {
    fine = u64(low) * u32.wrap(for_low.whole[word]) +% u64(high) * u32.wrap(for_high.whole[word])
    tail = low *% for_low.top[word] +% high *% for_high.top[word] +% u32(fine >> 32)
    tails[word] = tail
    highest = max(highest, tail)
  }

  highest
}

// Splits rows of words into halves, each of which is a 16-bit fraction that starts with exactly
// that half's digits.
pub type Splitter { pub readonly half_scale: u32, word_shift: Shift, half_shift: Shift }
  claim @half_scale <= max_half_scale
  claim @word_shift == (@half_scale * @half_scale).bit_width()
  claim @half_shift == @half_scale.bit_width()

type Shift = Int where 0 <= it < 32

// Up to 12^4, a word leaves `center` the room that it needs.
pub const max_half_scale = 20_736

// `half_scale` is the power of the base that half of a word holds.
pub inline fn Splitter.new(half_scale: u32) -> Splitter {
  require half_scale <= max_half_scale
  claim result.half_scale == half_scale

  Splitter {
    half_scale,
    word_shift: (half_scale * half_scale).bit_width(),
    half_shift: half_scale.bit_width(),
  }
}

// Takes the tails of a row, and of the word after it.
pub inline fn Splitter.split(self, tails: [u32]) -> [u16; 64] {
  require tails.size == row_words + 1
  claim every k in 0..64 { result[k] == half_at(tails, @half_scale, k) }

  var words = [u32(0); 32], halves = [u16(0); 64]
  for k in 0..32 {
    invariant every j in 0..k {
      words[j] % (1 << 16) == first_half(tails[j], tails[j + 1], @half_scale)
        and words[j] / (1 << 16) == second_half(tails[j], tails[j + 1], @half_scale)
    }

    word = center(tails[k], tails[k + 1], @word_shift)
    second = word *% @half_scale
    prove second == word * @half_scale % (1 << 32) and @half_shift == width(@half_scale)
    words[k] = top_halves(center(word, second, @half_shift), second)
  }

  for k in 0..64 { halves[k] = u16.wrap(words[k / 2] >> (16 * (k % 2))) }
  halves
}

inline fn top_halves(low: u32, high: u32) -> u32 {
  claim result % (1 << 16) == low / (1 << 16) and result / (1 << 16) == high / (1 << 16)

  (low >> 16) | (high & 0xffff_0000)
}

// Returns a fraction that starts with exactly the word's digits, even if it's cut short a little.
// `shift` is the bit width of the word's scale.
//
// The fractions that start with those digits span 2^32 / scale units. An estimate can fall below
// that span only if the next tail is small, so this adds more the smaller that is. It never adds
// enough to reach the top of the span, and leaves at least 2^(32 - shift) - 4 units below it.
inline fn center(tail: u32, next_tail: u32, shift: Shift) -> u32 {
  claim result == centered(tail, next_tail, shift)

  tail +% (~next_tail >> shift)
}

// Returns a half's leading digits as one number, where `scale` is their power of the base.
pub inline fn leading(half: u16, scale: u16) -> u16 { u16((u32(half) * scale) >> 16) }

// The digit that a spelling loop takes from a block's halves, counting from 0.
pub spec fn estimated_digit(tails: [u32], base: Int, half_digits: Int, at: Int) -> Int {
  require half_digits >= 1, at >= 0

  digit_in(half_at(tails, base.power(half_digits), at / half_digits), base, at % half_digits)
}

pub spec fn digit_in(half: Int, base: Int, at: Int) -> Int {
  half * base.power(at) % (1 << 16) * base / (1 << 16)
}

// Whatever the estimates' errors, the digits that are taken from them are long division's.
pub proof fn estimates_give_digits(tails: [u32], division: Division, half_digits: Int, at: Int) {
  require half_digits >= 1, Int(division.base).power(half_digits) <= max_half_scale
  require 0 <= at, at / half_digits / 2 + 1 < tails.size
  require every j, tail in tails {
    is_estimate(tail, division.remainder_after(2 * half_digits * j), division.denominator)
  }

  claim estimated_digit(tails, division.base, half_digits, at) == division.digit_at(at + 1)

  half = at / half_digits
  half_is_exact(tails, division, half_digits, half)
  digit_is_exact(
    half_at(tails, Int(division.base).power(half_digits), half),
    division,
    half_digits * half,
    half_digits,
    at % half_digits,
  )
}
