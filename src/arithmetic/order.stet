// Finds how soon a division comes back to the remainder that it started from. In lowest terms,
// that's the multiplicative order of the base.
import ./arithmetic_spec { Count, gcd, is_prime, product }
import ./division { Division, carries_on }
import ./modular { Positive }

part proofs/order

pub spec fn comes_back(division: Division, places: Int) -> Bool {
  division.remainder_after(places) == division.remainder
}

// Whether it comes back only after multiples of this many places.
pub spec fn divides_every_return(division: Division, step: Int) -> Bool {
  step >= 1 and every places: Count {
    if places.value >= 0 and comes_back(division, places.value) { places.value % step == 0 }
  }
}

// Whether it comes back after this many places, with no remainder twice on the way.
pub spec fn has_period(division: Division, length: Int) -> Bool {
  length >= 1 and comes_back(division, length) and every late in 0..length {
    every early in 0..late {
      division.remainder_after(early) != division.remainder_after(late)
    }
  }
}

pub fn returns_after(division: Division, places: u64) -> Bool {
  claim result == comes_back(division, places)

  division.skip(places).remainder == division.remainder
}

// Given any number of places that it comes back after, and that number's prime factors, this
// divides out each factor that it can do without.
pub fn first_return(division: Division, multiple: Positive, factors: [u64]) -> Positive {
  proved require comes_back(division, multiple)
  proved require product(factors) == multiple, every prime in factors { is_prime(prime) }
  claim comes_back(division, result) and divides_every_return(division, result)

  var places = multiple
  spec var kept = 1
  for at, prime in factors {
    // `kept` is the product of the factors that had to stay, and no return can do without them.
    invariant comes_back(division, places) and divides_every_return(division, kept)
    invariant places == kept * product(factors[at..])

    spec rest = product(factors[at + 1..])
    prove places == kept * rest * prime
    if returns_after(division, places / prime) {
      places /= prime
    } else {
      proof prime_is_needed(division, kept, prime, rest)
      spec kept = kept * prime
    }
  }

  places
}
