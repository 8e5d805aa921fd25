// Factors any 64-bit number, by Miller and Rabin's prime test and Pollard's rho. Those only
// propose primes. Each one is then confirmed by Lucas's test, which is proved to pass no composite.
import ./division { Division, same_from_here }
import ./modular { Positive, mul_mod, pow_mod }
import ./numbers { Count, is_prime, product }
import ./order

part proofs/primes

// No composite below 3 * 10^23 passes Miller and Rabin's test for all of these (Sorenson and
// Webster, 2015).
const small_primes: [u64; 12] = [2, 3, 5, 7, 11, 13, 17, 19, 23, 29, 31, 37]

// A gcd costs as much as dozens of steps, so rho takes one for this many.
const steps_per_gcd = 128

// Returns the prime factors from the smallest up, each as often as it divides the number.
pub fn factors(number: Positive) -> List<u64> {
  claim product(result) == number and every prime in result { is_prime(prime) }

  var found = List<u64>(), left = number
  while left > 1 {
    invariant left * product(found) == number and every prime in found { is_prime(prime) }

    prime = prime_divisor(left)
    if prime < 2 or left % prime != 0 or not is_confirmed_prime(prime) {
      panic("the search only finds prime divisors")
    }

    at = found.count(earlier => earlier < prime)
    proof numbers.product_with(found, at, prime)
    found.insert(at, prime)
    left /= prime
  }

  found
}

// Lucas's test: a number is prime just if, in some base, dividing 1 by it goes through every
// remainder but 0 before it comes back.
fn is_confirmed_prime(number: u64) -> Bool {
  require number >= 2
  claim if result { is_prime(number) }

  if number == 2 { return true }

  below = factors(number - 1)
  for base in 2..number {
    reciprocal = Division { remainder: 1, denominator: number, base }
    if not order.returns_after(reciprocal, number - 1) { return false }
    if order.first_return(reciprocal, number - 1, below) == number - 1 {
      proof full_cycle_means_prime(reciprocal)
      return true
    }
  }

  false
}

fn prime_divisor(number: u64) -> u64 {
  require number >= 2

  if small_primes.first_where(prime => number % prime == 0) is some(prime) { return prime }

  var divisor = number
  while not small_primes.all(witness => is_strong_probable_prime(divisor, witness)) {
    divisor = proper_divisor(divisor)
  }

  divisor
}

fn is_strong_probable_prime(number: u64, witness: u64) -> Bool {
  require number > witness

  twos = (number - 1).trailing_zeros()
  var power = pow_mod(witness, (number - 1) >> twos, number)
  if power == 1 { return true }

  for _ in 0..twos {
    if power == number - 1 { return true }
    power = mul_mod(power, power, number)
  }

  false
}

fn proper_divisor(odd_composite: u64) -> u64 {
  var offset: u64 = 1
  loop {
    divisor = rho(Montgomery(odd_composite), offset)
    if divisor < odd_composite { return divisor }
    offset += 1
  }
}

// Follows x -> x^2 - offset until it loops modulo some prime factor, which Brent's method notices
// by comparing with a point that's saved at each power of two. Returns a divisor above 1, which is
// the modulus itself if all of its factors looped at the same step.
fn rho(ring: Montgomery, offset: u64) -> u64 {
  var point: u64 = 2, batches = 1
  loop {
    saved = point
    for _ in 0..batches {
      var again = point, gaps: u64 = 1
      for _ in 0..steps_per_gcd {
        point = ring.square_minus(point, offset)
        gaps = ring.mul(gaps, ring.sub(point, saved))
      }

      if gaps.gcd(ring.modulus) == 1 { continue }

      // Several factors may have looped in this batch, so find the first step that shows one.
      loop {
        again = ring.square_minus(again, offset)
        divisor = ring.sub(again, saved).gcd(ring.modulus)
        if divisor > 1 { return divisor }
      }
    }

    batches *= 2
  }
}

// Multiplies modulo an odd number without dividing. Each product comes out divided by 2^64, which
// doesn't matter to rho, since it changes no gcd with the modulus.
type Montgomery { modulus: u64, inverse: u64 }

fn Montgomery.new(modulus: u64) -> Montgomery {
  require modulus % 2 == 1

  // An odd number is its own inverse in the lowest 3 bits, and each Newton step doubles that.
  var inverse = modulus
  for _ in 0..5 { inverse = inverse *% (2 -% modulus *% inverse) }
  Montgomery { modulus, inverse }
}

fn Montgomery.mul(self, a: u64, b: u64) -> u64 {
  @sub(a.mul_high(b), (a *% b *% @inverse).mul_high(@modulus))
}

fn Montgomery.sub(self, a: u64, b: u64) -> u64 {
  a -% b +% if a < b { @modulus } else { 0 }
}

fn Montgomery.square_minus(self, a: u64, offset: u64) -> u64 { @sub(@mul(a, a), offset) }
