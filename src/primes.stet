// Factors any 64-bit number. The search only proposes primes. Each one is then confirmed by Lucas's
// test, which is proved to pass no composite.
import ./division { Division, same_from_here }
import ./modular { Positive }
import ./numbers { Count, is_prime, product }
import ./order
import ./search

part proofs/primes

// Returns the prime factors from the smallest up, each as often as it divides the number.
pub fn factors(number: Positive) -> List<u64> {
  claim product(result) == number and every prime in result { is_prime(prime) }

  var found = List<u64>(), left = number
  while left > 1 {
    invariant left * product(found) == number and every prime in found { is_prime(prime) }

    prime = search.prime_divisor(left)
    if prime < 2 or left % prime != 0 or not is_confirmed_prime(prime) {
      panic("the search only finds prime divisors")
    }

    at = found.count(earlier => earlier < prime)
    proof numbers.product_with(found, at, prime)
    found.insert(at, prime)
    left /= prime
  }

  found
}

// Lucas's test: a number is prime just if, in some base, dividing 1 by it goes through every
// remainder but 0 before it comes back.
fn is_confirmed_prime(number: u64) -> Bool {
  require number >= 2
  claim if result { is_prime(number) }

  if number == 2 { return true }

  below = factors(number - 1)
  for base in 2..number {
    reciprocal = Division { remainder: 1, denominator: number, base }
    if not order.returns_after(reciprocal, number - 1) { return false }
    if order.first_return(reciprocal, number - 1, below) == number - 1 {
      proof full_cycle_means_prime(reciprocal)
      return true
    }
  }

  false
}
