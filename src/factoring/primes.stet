// Factors any 64-bit number. `divisors` only proposes primes. Each one is then confirmed by trial
// division or by Lucas's test, which are proved to pass no composite.
import /src/arithmetic/arithmetic_spec { Count, is_prime, product }
import /src/arithmetic/division { Division, same_from_here }
import /src/arithmetic/modular { Positive }
import /src/arithmetic/order
import ./divisors

part proofs/primes

// Up to here, trying every divisor is quicker than Lucas's test.
const max_for_trial = 1 << 20

// The primes that have been confirmed so far. Confirming a denominator's factors turns up most of
// its totient's, so those needn't be searched for again.
pub type Known { primes: List<u64> = [] }
  claim every prime in @primes { is_prime(prime) }

pub fn Known.new() -> Known { Known {} }

// Returns the prime factors from the smallest up, each as often as it divides the number.
pub fn Known.factors(edit self, number: Positive) -> List<u64> {
  claim product(result) == number and every prime in result { is_prime(prime) }

  var found = List<u64>(), left = number
  while left > 1 {
    invariant left * product(found) == number and every prime in found { is_prime(prime) }

    prime = @prime_divisor(left)
    at = found.count(earlier => earlier < prime)
    proof arithmetic_spec.product_with(found, at, prime)
    found.insert(at, prime)
    left /= prime
  }

  found
}

fn Known.prime_divisor(edit self, number: u64) -> u64 {
  require number >= 2
  claim is_prime(result) and number % result == 0

  for prime in @primes {
    if number % prime == 0 { return prime }
  }

  prime = divisors.prime_divisor(number)
  if prime < 2 or number % prime != 0 or not @is_confirmed_prime(prime) {
    panic("the search only finds prime divisors")
  }

  @primes.push(prime)
  prime
}

fn Known.is_confirmed_prime(edit self, number: u64) -> Bool {
  require number >= 2
  claim if result { is_prime(number) }

  if number <= max_for_trial { has_no_divisor(u32(number)) } else { @passes_lucas(number) }
}

fn has_no_divisor(number: u32) -> Bool {
  require 2 <= number <= max_for_trial
  claim result == is_prime(number)

  var divisor: u32 = 2
  while divisor * divisor <= number {
    if number % divisor == 0 { return false }
    divisor += 1
  }

  proof small_divisors_suffice(number, divisor)
  true
}

// Lucas's test: a number is prime just if, in some base, dividing 1 by it goes through every
// remainder but 0 before it comes back.
fn Known.passes_lucas(edit self, number: u64) -> Bool {
  require number >= 3
  claim if result { is_prime(number) }

  below = @factors(number - 1)
  for base in 2..number {
    reciprocal = Division { remainder: 1, denominator: number, base }
    if order.returns_after(reciprocal, (number - 1) / 2) { continue }  // Half of all bases do.
    if not order.returns_after(reciprocal, number - 1) { return false }
    if order.first_return(reciprocal, number - 1, below) == number - 1 {
      proof full_cycle_means_prime(reciprocal)
      return true
    }
  }

  false
}
