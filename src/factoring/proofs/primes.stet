part of primes

// The remainders are all different, so any proper divisor of the denominator would be one of them.
// But it would divide every later remainder too, and they come back to 1.
proof fn full_cycle_means_prime(reciprocal: Division) {
  spec number = Int(reciprocal.denominator)

  require reciprocal.remainder == 1, order.comes_back(reciprocal, number - 1)
  require order.divides_every_return(reciprocal, number - 1)

  claim is_prime(number)

  places = range_list(0, number - 1)
  prove every i in 0..number - 1 { reciprocal.remainder_after(i) != 0 } by {
    divisor_stays(reciprocal, number, i, number - 1)
  }

  prove every j in 0..number - 1 {
    every i in 0..j {
      reciprocal.remainder_after(i) != reciprocal.remainder_after(j)
    }
  } by {
    remainders_differ(reciprocal, number - 1, i, j)
  }

  pigeonhole_in_range(places, i => reciprocal.remainder_after(i), 1, number)
  prove every divisor in 2..number { number % divisor != 0 } by {
    prove any i in places { reciprocal.remainder_after(i) == divisor }
    if places.first_where(i => reciprocal.remainder_after(i) == divisor) is some(i)
        and number % divisor == 0 {
      divisor_stays(reciprocal, divisor, i, number - 1)
    }
  }
}

proof fn remainders_differ(division: Division, length: Int, early: Int, late: Int) {
  require 0 <= early < late < length
  require order.comes_back(division, length), order.divides_every_return(division, length)
  claim division.remainder_after(early) != division.remainder_after(late)

  if division.remainder_after(early) == division.remainder_after(late) {
    same_from_here(division, early, late, length - late)
  }
}

proof fn divisor_stays(division: Division, divisor: Int, early: Int, late: Int) {
  require divisor >= 1, division.denominator % divisor == 0, 0 <= early <= late
  claim if division.remainder_after(early) % divisor == 0 {
    division.remainder_after(late) % divisor == 0
  }

  if early < late { divisor_stays(division, divisor, early, late - 1) }
}

// A divisor that's past the square root would leave a quotient that's below it.
proof fn small_divisors_suffice(number: Int, limit: Int) {
  require number >= 2, limit >= 2, limit * limit > number
  require every divisor in 2..limit { number % divisor != 0 }
  claim is_prime(number)

  prove every divisor in 2..number { number % divisor != 0 } by {
    if divisor >= limit and number % divisor == 0 {
      quotient = number / divisor
      prove number % quotient == 0
    }
  }
}
