import /src/arithmetic/modular { mul_mod, pow_mod }

test "a Montgomery product is the product over 2^64" (a: u64, b: u64, number: u64) {
  modulus = number | 1
  scaled = Montgomery(modulus).mul(a % modulus, b % modulus)
  expect mul_mod(scaled, pow_mod(2, 64, modulus), modulus) == mul_mod(a % modulus, b, modulus)
}
