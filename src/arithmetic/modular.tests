import big { Nat }

const largest_prime: u64 = 18_446_744_073_709_551_557

test pow_mod {
  10, 0, 7                             => 1
  10, 5, 7                             => 5
  10, 0, 1                             => 0
  0, 0, 5                              => 1
  2, 64, u64.max_value()               => 1
  10, largest_prime - 1, largest_prime => 1
}

test "a product may fill all 128 bits" {
  top = u64.max_value()
  expect FixedFactor(top, top).divide_product(top - 1) == (top - 1, 0)
  expect mul_mod(top - 1, top - 1, top) == 1
}

test "a power matches one of big integers" (base: u64, exponent: u64, modulus: Positive) {
  expected = big.pow_mod(Nat.from_u64(base), Nat.from_u64(exponent), Nat.from_u64(modulus))
  expect expected == Nat.from_u64(pow_mod(base, exponent, modulus))
}

test "a fixed factor matches the processor's division" (a: u64, factor: u64, modulus: Positive) {
  reduced = a % modulus
  expect FixedFactor(factor, modulus).divide_product(reduced)
    == reduced.mul_high(factor).div_wide(reduced *% factor, modulus)
}
