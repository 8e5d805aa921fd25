part of order

// Once it has come back, it does the same again.
pub proof fn repeats_after_return(division: Division, length: Int, times: Int, more: Int) {
  require length >= 0, times >= 0, more >= 0, comes_back(division, length)
  claim division.remainder_after(times * length + more) == division.remainder_after(more)

  if times > 0 {
    repeats_after_return(division, length, times - 1, more)
    carries_on(division, division, length, (times - 1) * length + more)
  }
}

// This follows Euclid's algorithm.
proof fn comes_back_after_gcd(division: Division, a: Int, b: Int, unit: Int) {
  require a >= 0, b >= 0, unit >= 0, comes_back(division, a * unit), comes_back(division, b * unit)
  decreases b
  claim comes_back(division, gcd(a, b) * unit)

  if b > 0 {
    repeats_after_return(division, b * unit, a / b, a % b * unit)
    comes_back_after_gcd(division, b, a % b, unit)
  }
}

// A return that lacked the prime would share a shorter return with this one, and that's ruled out.
proof fn prime_divides_return(division: Division, kept: Int, prime: Int, rest: Int, places: Int) {
  require kept >= 1, rest >= 0, is_prime(prime), places >= 0, places % kept == 0
  require comes_back(division, kept * rest * prime), not comes_back(division, kept * rest)
  require comes_back(division, places)
  claim places % (kept * prime) == 0

  times = places / kept
  repeats_after_return(division, places, rest, 0)
  comes_back_after_gcd(division, times, prime, kept * rest)
  arithmetic_spec.gcd_divides(times, prime)
  prove gcd(times, prime) != 1
}

proof fn prime_is_needed(division: Division, kept: Int, prime: Int, rest: Int) {
  require divides_every_return(division, kept), rest >= 0, is_prime(prime)
  require comes_back(division, kept * rest * prime), not comes_back(division, kept * rest)
  claim divides_every_return(division, kept * prime)

  prove every places: Count {
    if places.value >= 0 and comes_back(division, places.value) {
      places.value % (kept * prime) == 0
    }
  } by {
    prime_divides_return(division, kept, prime, rest, places.value)
  }
}
