// The terms from number theory that the claims use. None of this is built into the program.

// A whole number with no upper limit, for a claim about every place or exponent, however large.
pub spec data Count { value: Int }

pub spec fn is_prime(number: Int) -> Bool {
  number >= 2 and every divisor in 2..number { number % divisor != 0 }
}

pub spec fn product(factors: [u64]) -> Int {
  claim result >= 0

  if factors.size == 0 { 1 } else { factors[0] * product(factors[1..]) }
}

pub spec fn gcd(a: Int, b: Int) -> Int {
  decreases b

  if b <= 0 { a } else { gcd(b, a % b) }
}

pub proof fn gcd_divides(a: Int, b: Int) {
  require a >= 0, b >= 0, a + b > 0
  decreases b
  claim gcd(a, b) >= 1 and a % gcd(a, b) == 0 and b % gcd(a, b) == 0

  if b > 0 {
    gcd_divides(b, a % b)
    common = gcd(a, b)
    division_is_unique(a, common, a / b * (b / common) + a % b / common, 0)
  }
}

pub proof fn divides_in_turn(small: Int, middle: Int, large: Int) {
  require small >= 1, middle >= 1, large >= 0, middle % small == 0, large % middle == 0
  claim large % small == 0

  division_is_unique(large, small, large / middle * (middle / small), 0)
}

pub proof fn product_with(factors: [u64], at: Int, factor: u64) {
  require 0 <= at <= factors.size
  claim product(factors[..at] + [factor] + factors[at..]) == factor * product(factors)

  if at > 0 {
    product_with(factors[1..], at - 1, factor)
    prove (factors[..at] + [factor] + factors[at..])[1..]
      == factors[1..][..at - 1] + [factor] + factors[1..][at - 1..]
  }
}
