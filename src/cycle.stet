// Finds where a division's digits start repeating, and how long their cycle is.
import ./division { Division }
import ./modular { Positive }
import ./order
import ./primes

// The first `lead_in` digits come once, and the `length` digits after them repeat forever. An
// expansion that terminates repeats a single 0.
pub data Cycle { lead_in: u64, length: Positive, terminates: Bool }

pub fn find(division: Division) -> Cycle {
  // By Euler's theorem, the cycle's length divides the totient of the denominator.
  multiple = totient(division.denominator)
  lead_in = lead_in_before(division, multiple)
  repeating = division.skip(lead_in)
  length = order.first_return(repeating, multiple, primes.factors(multiple))
  Cycle { lead_in, length, terminates: repeating.remainder == 0 }
}

fn totient(number: Positive) -> Positive {
  var distinct = primes.factors(number), count = number
  distinct.dedup()
  for prime in distinct { count = count / prime * (prime - 1) }
  count
}

// Returns the first place whose remainder comes back `length` places later.
fn lead_in_before(division: Division, length: u64) -> u64 {
  // Each digit of the lead-in cancels a factor of the denominator, which has fewer than 64.
  for places in u64(0)..64 {
    if order.returns_after(division.skip(places), length) { return places }
  }

  panic("the remainders repeat after as many places as the denominator's totient")
}
