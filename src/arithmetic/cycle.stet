// Finds where a division's digits start repeating, and how long their cycle is.
import /src/factoring/primes
import ./arithmetic_spec { Count, gcd }
import ./division { Division, carries_on, remainder_by_power, same_from_here }
import ./modular { Positive }
import ./order { comes_back }

part proofs/cycle

// The first `lead_in` digits come once, and the `length` digits after them repeat forever. An
// expansion that terminates repeats a single 0.
pub data Cycle { lead_in: u64, length: Positive, terminates: Bool }

// Whether every digit past the lead-in is the same as the one that's `length` places on.
spec fn repeats(division: Division, lead_in: Int, length: Int) -> Bool {
  lead_in >= 0 and length >= 1 and every place: Count {
    if place.value > lead_in {
      division.digit_at(place.value) == division.digit_at(place.value + length)
    }
  }
}

spec fn is_shortest(division: Division, cycle: Cycle) -> Bool {
  every lead_in: Count {
    every length: Count {
      if repeats(division, lead_in.value, length.value) {
        lead_in.value >= cycle.lead_in and length.value >= cycle.length
      }
    }
  }
}

spec fn is_all_zeros_after(division: Division, lead_in: Int) -> Bool {
  every place: Count {
    if place.value > lead_in { division.digit_at(place.value) == 0 }
  }
}

spec fn reduced_denominator(division: Division) -> Int {
  division.denominator / max(gcd(division.remainder, division.denominator), 1)
}

spec fn divides_power(divisor: Int, base: Int, exponent: Int) -> Bool {
  divisor >= 1 and exponent >= 0 and base.power(exponent) % divisor == 0
}

// Whether the digits repeat like this, and in no way that has a shorter lead-in or a shorter cycle.
// It terminates just if the reduced denominator divides a power of the base, and calling it
// terminating never hides a digit.
pub spec fn Cycle.is_of(self, division: Division) -> Bool {
  opaque
  repeats(division, @lead_in, @length)
    and is_shortest(division, self)
    and (not @terminates or is_all_zeros_after(division, @lead_in))
    and @terminates == any exponent: Count {
      divides_power(reduced_denominator(division), division.base, exponent.value)
    }
}

pub fn find(division: Division, edit known: primes.Known) -> Cycle {
  claim result.is_of(division)

  // By Euler's theorem, the cycle's length divides the totient of the denominator.
  multiple = totient(division.denominator, edit known)
  lead_in = lead_in_before(division, multiple)
  repeating = division.skip(lead_in)
  proof carries_on(division, repeating, lead_in, multiple)
  length = order.first_return(repeating, multiple, known.factors(multiple))
  cycle = Cycle { lead_in, length, terminates: repeating.remainder == 0 }
  proof carries_on(division, repeating, lead_in, length)
  proof digits_follow_remainders(division, lead_in, length)
  proof none_is_shorter(division, repeating, multiple, cycle)
  proof ends_at_lead_in_or_never(division, lead_in, length)
  cycle
}

fn totient(number: Positive, edit known: primes.Known) -> Positive {
  var distinct = known.factors(number), count = number
  distinct.dedup()
  for prime in distinct { count = count / prime * (prime - 1) }
  count
}

// Returns the first place whose remainder comes back `length` places later.
fn lead_in_before(division: Division, length: u64) -> u64 {
  claim recurs(division, result, length)
  claim every earlier in 0..result { not recurs(division, earlier, length) }

  // Each digit of the lead-in cancels a factor of the denominator, which has fewer than 64.
  for places in u64(0)..64 {
    proof carries_on(division, division.skip(places), places, length)
    if order.returns_after(division.skip(places), length) { return places }
  }

  panic("the remainders repeat after as many places as the denominator's totient")
}
