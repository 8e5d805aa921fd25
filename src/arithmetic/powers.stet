// Numbers that are typed as A^B, A^B+C or A^B-C, or in full. A few figures can name a number that
// wouldn't fit in memory, so one is kept as it was typed until it's known to be small enough.
import big { Integer, Nat }
import system
import ./arithmetic_spec { library_power }
import ./modular { Positive }

part proofs/powers

// A number that's typed in full has the exponent 1.
pub data Power { base: Nat, exponent: Nat, offset: Integer }

pub spec fn Power.value(self) -> Int { @base.value().power(@exponent.value()) + @offset.value() }

// The number that the text stands for, or none if it has none of the four forms.
pub spec fn typed(text: [u8]) -> Int? {
  (base, some(rest)) = text.cut('^') else return figures(text)
  if rest.cut('+') is (exponent, some(added)) {
    (try figures(base)).power(try figures(exponent)) + (try figures(added))
  } else if rest.cut('-') is (exponent, some(taken)) {
    (try figures(base)).power(try figures(exponent)) - (try figures(taken))
  } else {
    (try figures(base)).power(try figures(rest))
  }
}

spec fn figures(text: [u8]) -> Int? {
  if text.size > 0 and every byte in text { '0' <= byte <= '9' } {
    value_of_digits(text, 10)
  } else {
    none
  }
}

pub fn parse(text: Str) -> Power? {
  claim (result is none) == (typed(text) is none)
  claim if result is some(power) { typed(text) == power.value() }

  (base, after_caret) = text.cut('^')
  rest = after_caret else "1"
  is_negative = not rest.has('+')
  (exponent, offset) = rest.cut(if is_negative { '-' } else { '+' })
  Power {
    base: try parse_figures(base),
    exponent: try parse_figures(exponent),
    offset: Integer.from_sign_and_magnitude(is_negative, try parse_figures(offset else "0")),
  }
}

fn parse_figures(text: Str) -> Nat? {
  claim (result is none) == (figures(text) is none)
  claim if result is some(number) { figures(text) == number.value() }

  Nat.parse_decimal(text, system.no_limit)
}

// Works the number out if it's below 2^bits. The work is in proportion to that and to what was
// typed, however large the number is.
pub fn Power.below(self, bits: u32) -> Integer? {
  claim (result is not none) == (@value() < 2.power(bits))
  claim if result is some(number) { number.value() == @value() }

  // Taking the offset away can't bring a power of this many bits back into range.
  too_many = max(Int(bits), @offset.magnitude.bit_length()) + 1
  proof offset_is_outweighed(bits, @offset.magnitude.bit_length(), too_many)
  number = (try raise(@base, @exponent, too_many)).to_integer().add(@offset)
  proof fits_in_bits(number.magnitude.value(), number.magnitude.bit_length(), bits)
  if number.negative or number.magnitude.bit_length() <= bits { number } else { none }
}

// May give up on a power of 2^bits or more, and never works out one with over twice as many bits.
fn raise(base: Nat, exponent: Nat, bits: Size) -> Nat? {
  spec power = base.value().power(exponent.value())
  claim if result is some(number) { number.value() == power } else { power >= 2.power(bits) }

  if exponent.is_zero() { return Nat.from_u64(1) }
  doublings = base.bit_length() - 1
  proof library_power(2, doublings)
  proof size_of_power(base.value(), exponent.value(), doublings, bits)
  if doublings <= 0 { return base }  // The powers of 0 and 1 are themselves.
  if exponent.compare(Nat.from_u64(u64(bits / doublings))) > 0 { return none }
  base.pow(Size(exponent.to_u64() else panic("it's no more than the number of bits")))
}

pub fn read_u64(text: Str) -> u64? {
  claim (result is not none) == (typed(text) is some(value) and 0 <= value < 1 << 64)
  claim if result is some(number) { typed(text) == Int(number) }

  number = try (try parse(text)).below(64)
  if number.negative { none } else { number.magnitude.to_u64() }
}

pub fn read_positive(text: Str) -> Power? {
  claim (result is not none) == (typed(text) is some(value) and value >= 1)
  claim if result is some(power) { typed(text) == power.value() }

  power = try parse(text)
  is_below_one = power.below(0) is not none
  if is_below_one { none } else { power }
}

pub fn Power.minus(self, amount: u64) -> Power {
  claim result.value() == @value() - amount

  Power { ..self, offset: @offset.sub(Nat.from_u64(amount).to_integer()) }
}

// Finds the remainder without working the number out.
pub fn Power.modulo(self, modulus: Positive) -> u64 {
  claim result == @value().floor_mod(modulus)

  divisor = Nat.from_u64(modulus)
  power = big.pow_mod(@base, @exponent, divisor) else panic("no exponent in memory is too long")
  sum = power.to_integer().add(@offset)
  parts = sum.div_rem_floor(divisor.to_integer()) else panic("the modulus isn't 0")
  proof library_power(@base.value(), @exponent.value())
  proof sum_by_remainder(@base.value().power(@exponent.value()), @offset.value(), modulus)
  proof is_floor_mod(sum.value(), modulus, parts.quotient.value(), parts.remainder.value())
  parts.remainder.magnitude.to_u64() else panic("a remainder is below the modulus")
}

// The three forms stand for what they say, whatever their figures are.
pub proof fn forms_have_their_values(a: [u8], b: [u8], c: [u8]) {
  require figures(a) is not none, figures(b) is not none, figures(c) is not none

  spec power = value_of_digits(a, 10).power(value_of_digits(b, 10))
  claim typed(a + "^" + b) == power
  claim typed(a + "^" + b + "+" + c) == power + value_of_digits(c, 10)
  claim typed(a + "^" + b + "-" + c) == power - value_of_digits(c, 10)
}

// A number can be typed in full instead. A command's answer depends only on what `typed` gives.
pub proof fn same_in_full(text: [u8]) {
  claim if typed(text) is some(value) and value >= 0 { typed(decimal(value)) == value }
}
