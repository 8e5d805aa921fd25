// Arithmetic on words, modulo a word. Products have 128 bits, so every modulus is allowed.

pub type Positive = u64 where it >= 1

pub fn mul_mod(a: u64, b: u64, modulus: Positive) -> u64 {
  require a < modulus
  claim result == a * b % modulus

  a.mul_high(b).div_wide(a *% b, modulus).1
}

pub fn pow_mod(base: u64, exponent: u64, modulus: Positive) -> u64 {
  claim result == Int(base).power(exponent) % modulus

  proof reduce_power(1, base, exponent, modulus)
  proof reduce_factor(1, Int(base % modulus).power(exponent), modulus)
  var product = 1 % modulus, square = base % modulus, left = exponent
  while left > 0 {
    invariant product * Int(square).power(left) % modulus == Int(base).power(exponent) % modulus

    proof squaring_halves_exponent(product, square, left, modulus)
    if left % 2 == 1 { product = mul_mod(product, square, modulus) }
    square = mul_mod(square, square, modulus)
    left /= 2
  }

  product
}

// Multiplies many numbers by one factor, and divides each product by one modulus. It works out
// factor/modulus to 64 binary places beforehand, and then only has to multiply (Shoup's method).
pub type FixedFactor {
  pub readonly factor: u64,
  pub readonly modulus: Positive,
  whole: u64,
  places: u64,
}
  claim @whole * (1 << 64) + @places == @factor * (1 << 64) / @modulus

pub fn FixedFactor.new(factor: u64, modulus: Positive) -> FixedFactor {
  claim result.factor == factor and result.modulus == modulus

  (places, _) = (factor % modulus).div_wide(0, modulus)
  FixedFactor { factor, modulus, whole: factor / modulus, places }
}

// Returns the quotient and the remainder of `a * factor` over the modulus.
pub inline fn FixedFactor.divide_product(self, a: u64) -> (u64, u64) {
  proved require a < @modulus
  tested claim result.0 == a * @factor / @modulus and result.1 == a * @factor % @modulus

  // The quotient is this guess or one less. If it's less, the remainder wraps below 0, and that's
  // just when it comes out above the part of `a * places` that the guess dropped.
  guess = a *% @whole +% a.mul_high(@places) +% 1
  left = a *% @factor -% guess *% @modulus
  excess = u64(Int(left > a *% @places))
  (guess -% excess, left +% (@modulus & (0 -% excess)))
}

// A factor may be reduced before it's multiplied.
pub proof fn reduce_factor(a: Int, b: Int, modulus: Int) {
  require a >= 0, b >= 0, modulus >= 1
  claim a % modulus * b % modulus == a * b % modulus

  rest = a % modulus * b
  division_is_unique(a * b, modulus, a / modulus * b + rest / modulus, rest % modulus)
}

// So may the base of a power.
proof fn reduce_power(a: Int, base: Int, exponent: Int, modulus: Int) {
  require a >= 0, base >= 0, modulus >= 1
  claim (base % modulus).power(exponent) >= 0
  claim a * (base % modulus).power(exponent) % modulus == a * base.power(exponent) % modulus

  power_of_remainder(base, exponent, modulus)
  reduce_factor(base.power(exponent), a, modulus)
  reduce_factor((base % modulus).power(exponent), a, modulus)
}

proof fn squaring_halves_exponent(a: Int, base: Int, exponent: Int, modulus: Int) {
  require 0 <= a < modulus, base >= 0, exponent >= 0
  claim a * base.power(exponent) % modulus
    == (if exponent % 2 == 1 { a * base % modulus } else { a })
      * (base * base % modulus).power(exponent / 2) % modulus

  half = exponent / 2
  power_of_product(base, base, half)
  power_of_sum(base, half, half)
  reduce_power(a, base * base, half, modulus)
  reduce_power(a * base, base * base, half, modulus)
  reduce_factor(a * base, (base * base % modulus).power(half), modulus)
}
