// The terms from number theory that the claims use. None of this is built into the program.
import big

// A whole number with no upper limit, for a claim about every place or exponent, however large.
pub spec data Count { value: Int }

pub spec fn is_prime(number: Int) -> Bool {
  number >= 2 and every divisor in 2..number { number % divisor != 0 }
}

pub spec fn product(factors: [u64]) -> Int {
  claim result >= 0

  if factors.size == 0 { 1 } else { factors[0] * product(factors[1..]) }
}

// The number that these digits make, from the highest down.
pub spec fn number_of(digits: [Int], base: Int) -> Int {
  if digits.size == 0 { return 0 }
  number_of(digits[..digits.size - 1], base) * base + digits[digits.size - 1]
}

pub proof fn numbers_join(high: [Int], low: [Int], base: Int) {
  claim number_of(high + low, base)
    == number_of(high, base) * base.power(low.size) + number_of(low, base)

  if low.size > 0 { numbers_join(high, low[..low.size - 1], base) }
}

pub proof fn symbols_join(high: [u8], low: [u8], base: Int) {
  claim value_of_digits(high + low, base)
    == value_of_digits(high, base) * base.power(low.size) + value_of_digits(low, base)

  if low.size > 0 { symbols_join(high, low[..low.size - 1], base) }
}

pub proof fn symbols_fit(text: [u8], base: Int) {
  require base >= 1, every byte in text { digit_of(byte) < base }
  claim value_of_digits(text, base) < base.power(text.size)

  if text.size > 0 { symbols_fit(text[..text.size - 1], base) }
}

pub proof fn library_power(base: Int, exponent: Int) {
  claim big.power(base, exponent) == base.power(exponent)
}

pub spec fn gcd(a: Int, b: Int) -> Int {
  decreases b

  if b <= 0 { a } else { gcd(b, a % b) }
}

pub proof fn gcd_divides(a: Int, b: Int) {
  require a >= 0, b >= 0, a + b > 0
  decreases b
  claim gcd(a, b) >= 1 and a % gcd(a, b) == 0 and b % gcd(a, b) == 0

  if b > 0 { gcd_divides(b, a % b) }
}

pub proof fn product_with(factors: [u64], at: Int, factor: u64) {
  require 0 <= at <= factors.size
  claim product(factors[..at] + [factor] + factors[at..]) == factor * product(factors)

  if at > 0 { product_with(factors[1..], at - 1, factor) }
}

// Dividing by the gcd leaves no common factor.
pub proof fn lowest_terms(a: Int, b: Int) {
  require a >= 0, b >= 1

  spec common = gcd(a, b)
  claim common >= 1 and a == a / common * common and b == b / common * common
  claim b / common >= 1 and gcd(a / common, b / common) == 1

  gcd_divides(a, b)
  gcd_scales(a / common, b / common, common)
}

proof fn gcd_scales(a: Int, b: Int, scale: Int) {
  require a >= 0, b >= 0, scale >= 1
  decreases b
  claim gcd(a * scale, b * scale) == gcd(a, b) * scale

  if b > 0 { gcd_scales(b, a % b, scale) }
}

// Euclid's algorithm does find the greatest: every other common divisor divides what it finds.
pub proof fn gcd_is_greatest(a: Int, b: Int, divisor: Int) {
  require a >= 0, b >= 0, divisor >= 1, a % divisor == 0, b % divisor == 0
  claim gcd(a, b) % divisor == 0

  divides_scaled_gcd(divisor, a, b, 1)
}

// A fraction times a number is whole just if its reduced denominator divides that number.
pub proof fn cancel_gcd(numerator: Int, denominator: Int, scale: Int) {
  require numerator >= 0, denominator >= 1, scale >= 0

  spec common = gcd(numerator, denominator)
  claim common >= 1 and denominator / common >= 1
  claim (numerator * scale % denominator == 0) == (scale % (denominator / common) == 0)

  gcd_divides(numerator, denominator)
  reduced = denominator / common
  if numerator * scale % denominator == 0 {
    divides_scaled_gcd(denominator, numerator, denominator, scale)
    times = common * scale / denominator
    prove common * scale == common * (times * reduced)
  }
}

proof fn divides_scaled_gcd(divisor: Int, a: Int, b: Int, scale: Int) {
  require divisor >= 1,
    a >= 0,
    b >= 0,
    scale >= 0,
    a * scale % divisor == 0,
    b * scale % divisor == 0
  decreases b
  claim gcd(a, b) * scale % divisor == 0

  if b > 0 { divides_scaled_gcd(divisor, b, a % b, scale) }
}

// The digits that a product of two scales holds are those of the first, and then of the second.
pub proof fn digits_split(above: Int, below: Int, early: Int, late: Int) {
  require above >= 0, below >= 1, early >= 1, late >= 1

  spec digits = above * (early * late) / below
  spec rest = above * early % below
  claim digits / late == above * early / below and digits % late == rest * late / below
  claim above * (early * late) % below == rest * late % below

  division_is_unique(
    above * (early * late),
    below,
    above * early / below * late + rest * late / below,
    rest * late % below,
  )
}
