part of modular

// A factor may be reduced before it's multiplied.
pub proof fn reduce_factor(a: Int, b: Int, modulus: Int) {
  require a >= 0, b >= 0, modulus >= 1
  claim a % modulus * b % modulus == a * b % modulus
}

// So may the base of a power.
pub proof fn reduce_power(a: Int, base: Int, exponent: Int, modulus: Int) {
  require a >= 0, base >= 0, modulus >= 1
  claim (base % modulus).power(exponent) >= 0
  claim a * (base % modulus).power(exponent) % modulus == a * base.power(exponent) % modulus
}

proof fn squaring_halves_exponent(a: Int, base: Int, exponent: Int, modulus: Int) {
  require 0 <= a < modulus, base >= 0, exponent >= 0
  claim a * base.power(exponent) % modulus
    == (if exponent % 2 == 1 { a * base % modulus } else { a })
      * (base * base % modulus).power(exponent / 2) % modulus

  half = exponent / 2
  power_of_product(base, base, half)
  power_of_sum(base, half, half)
  reduce_power(a, base * base, half, modulus)
}

// What `FixedFactor.divide_product` relies on, before anything wraps.
proof fn guess_is_close(a: Int, factor: Int, modulus: Int, whole: Int, places: Int) {
  require 0 <= a < modulus < 1 << 64, 0 <= factor < 1 << 64, 0 <= whole, 0 <= places
  require whole * (1 << 64) + places == factor * (1 << 64) / modulus

  spec guess = a * whole + a * places / (1 << 64) + 1
  spec dropped = a * places % (1 << 64)
  spec left = a * factor - guess * modulus
  claim -modulus <= left < modulus and 1 <= guess < 1 << 64
  claim if left < 0 { left + (1 << 64) > dropped } else { left <= dropped }

  error = factor * (1 << 64) % modulus

  // The true remainder of the smaller guess is what the two roundings lost.
  prove (left + modulus) * (1 << 64) == dropped * modulus + a * error
  prove 0 <= a * error < modulus * (1 << 64)
  prove 0 <= dropped * modulus <= dropped * (1 << 64)
  prove dropped * modulus < modulus * (1 << 64)
  product_is_positive((1 << 64) - dropped, (1 << 64) - modulus)
}

proof fn product_is_positive(a: Int, b: Int) {
  require a > 0, b > 0
  claim a * b > 0
}
