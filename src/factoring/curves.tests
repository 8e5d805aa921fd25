// A slip in a formula would only make the search slow, since rho takes over. So this counts the
// successes: about 17 in 100 with both stages, and 3 with the first alone.
test "curves often split a product of two 32-bit primes" {
  ring = Montgomery(u64(4_294_967_279) * 4_294_967_291)
  found = List.filled_by(100, i => divisor(ring, u64(6 + i)))
  expect found.all(number => ring.modulus % number == 0)
  expect found.count(number => 1 < number < ring.modulus) >= 10
}
