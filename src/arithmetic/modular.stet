// Arithmetic on words, modulo a word. Products have 128 bits, so every modulus is allowed.
part proofs/modular

pub type Positive = u64 where it >= 1

pub fn mul_mod(a: u64, b: u64, modulus: Positive) -> u64 {
  require a < modulus
  claim result == a * b % modulus

  a.mul_high(b).div_wide(a *% b, modulus).1
}

pub fn pow_mod(base: u64, exponent: u64, modulus: Positive) -> u64 {
  claim result == Int(base).power(exponent) % modulus

  proof reduce_power(1, base, exponent, modulus)
  var product = 1 % modulus, square = base % modulus, left = exponent
  while left > 0 {
    invariant product * Int(square).power(left) % modulus == Int(base).power(exponent) % modulus

    proof squaring_halves_exponent(product, square, left, modulus)
    if left % 2 == 1 { product = mul_mod(product, square, modulus) }
    square = mul_mod(square, square, modulus)
    left /= 2
  }

  product
}

// Multiplies many numbers by one factor, and divides each product by one modulus. It works out
// factor/modulus to 64 binary places beforehand, and then only has to multiply (Shoup's method).
pub type FixedFactor {
  pub readonly factor: u64,
  pub readonly modulus: Positive,
  whole: u64,
  places: u64,
}
  claim @whole * (1 << 64) + @places == @factor * (1 << 64) / @modulus

pub fn FixedFactor.new(factor: u64, modulus: Positive) -> FixedFactor {
  claim result.factor == factor and result.modulus == modulus

  (places, _) = (factor % modulus).div_wide(0, modulus)
  FixedFactor { factor, modulus, whole: factor / modulus, places }
}

// Returns the quotient and the remainder of `a * factor` over the modulus.
pub inline fn FixedFactor.divide_product(self, a: u64) -> (u64, u64) {
  proved require a < @modulus
  claim result.0 == a * @factor / @modulus and result.1 == a * @factor % @modulus

  // The quotient is this guess or one less. If it's less, the remainder wraps below 0, and that's
  // just when it comes out above the part of `a * places` that the guess dropped.
  guess = a *% @whole +% a.mul_high(@places) +% 1
  left = a *% @factor -% guess *% @modulus
  excess = u64(Int(left > a *% @places))
  spec exact_guess = a * @whole + a * @places / (1 << 64) + 1
  spec exact_left = a * @factor - exact_guess * @modulus
  proof guess_is_close(a, @factor, @modulus, @whole, @places)
  prove left == (exact_left + (1 << 64)) % (1 << 64)
  proof division_is_unique(
    a * @factor,
    @modulus,
    exact_guess - excess,
    exact_left + excess * @modulus,
  )
  (guess -% excess, left +% (@modulus & (0 -% excess)))
}
