// Looks for a prime divisor of any 64-bit number. Nothing here is proved, so `primes` confirms
// whatever it finds.
import ./curves
import ./montgomery { Montgomery }

const small_primes: [u64; 12] = [2, 3, 5, 7, 11, 13, 17, 19, 23, 29, 31, 37]

// No composite passes Miller and Rabin's test for all of the first set below 2^32 (Jaeschke, 1993),
// or for all of the second below 2^64 (Sinclair, 2011).
const witnesses_32: [u64; 3] = [2, 7, 61]
const witnesses_64: [u64; 7] = [2, 325, 9375, 28_178, 450_775, 9_780_504, 1_795_265_022]

// A gcd costs as much as dozens of steps, so rho takes one for this many.
const steps_per_gcd = 128

// About one curve in ten finds a given factor of 32 bits.
const max_curves = 64

pub fn prime_divisor(number: u64) -> u64 {
  require number >= 2

  for prime in small_primes {
    if number % prime == 0 { return prime }
  }

  var ring = Montgomery(number)
  while not is_prime(ring) { ring = Montgomery(proper_divisor(ring)) }
  ring.modulus
}

// The modulus has none of the small primes as a factor.
fn is_prime(ring: Montgomery) -> Bool {
  if ring.modulus < 41 * 41 { return true }

  witnesses = if ring.modulus < 1 << 32 { witnesses_32[..] } else { witnesses_64[..] }
  witnesses.all(witness => is_strong_probable_prime(ring, witness))
}

fn is_strong_probable_prime(ring: Montgomery, witness: u64) -> Bool {
  one = ring.residue(1)
  twos = (ring.modulus - 1).trailing_zeros()
  var power = one, square = ring.residue(witness), left = (ring.modulus - 1) >> twos
  while left > 0 {
    power = ring.mul(power, if left % 2 == 1 { square } else { one })
    square = ring.square(square)
    left /= 2
  }

  if power == one { return true }

  for _ in 0..twos {
    if power == ring.modulus - one { return true }
    power = ring.square(power)
  }

  false
}

// Rho is quickest for small factors, and curves for large ones. Curves can't split a square, and
// tend to find small factors all at once, so rho also has the last word.
fn proper_divisor(ring: Montgomery) -> u64 {
  composite = ring.modulus
  root = composite.isqrt()
  if root * root == composite { return root }
  if rho(ring, 1, max_batches: 2) is some(divisor) and divisor < composite { return divisor }

  for seed in u64(6)..6 + max_curves {
    divisor = curves.divisor(ring, seed)
    if 1 < divisor < composite { return divisor }
    if divisor == composite and composite < 1 << 48 { break }
  }

  var offset: u64 = 2
  loop {
    if rho(ring, offset, Int.max_value()) is some(divisor) and divisor < composite {
      return divisor
    }

    offset += 1
  }
}

// Follows x -> x^2 - offset until it loops modulo some prime factor, which Brent's method notices
// by comparing with a point that's saved at each power of two. Returns a divisor above 1, which is
// the modulus itself if all of its factors looped at the same step. It gives up when a point would
// be kept for more than `max_batches`.
fn rho(ring: Montgomery, offset: u64, max_batches: Int) -> u64? {
  var point: u64 = 2, batches = 1
  while batches <= max_batches {
    saved = point
    for _ in 0..batches {
      var again = point, gaps: u64 = 1
      for _ in 0..steps_per_gcd {
        point = ring.sub(ring.square(point), offset)
        gaps = ring.mul(gaps, ring.sub(point, saved))
      }

      if gaps.gcd(ring.modulus) == 1 { continue }

      // Several factors may have looped in this batch, so find the first step that shows one.
      loop {
        again = ring.sub(ring.square(again), offset)
        divisor = ring.sub(again, saved).gcd(ring.modulus)
        if divisor > 1 { return divisor }
      }
    }

    batches *= 2
  }

  none
}
