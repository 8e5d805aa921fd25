import /src/plain
import ./division { Base }

fn find_afresh(division: Division) -> Cycle {
  var known = primes.Known()
  find(division, edit known)
}

// Divides until a remainder comes up for the second time.
fn find_by_dividing(start: Division) -> Cycle {
  var state = copy start, seen = Map<u64, u64>()
  loop {
    places = u64(seen.size)
    if seen.get(state.remainder) is some(lead_in) {
      return Cycle { lead_in, length: places - lead_in, terminates: state.remainder == 0 }
    }

    seen[state.remainder] = places
    _ = plain.next_digit(edit state)
  }
}

fn unit_cycle(denominator: Positive, base: Base) -> (u64, u64, Bool) {
  cycle = find_afresh(plain.division(1, denominator, base))
  (cycle.lead_in, cycle.length, cycle.terminates)
}

test unit_cycle {
  1, 10                            => (0, 1, true)
  3, 10                            => (0, 1, false)
  8, 10                            => (3, 1, true)
  28, 10                           => (2, 6, false)
  10, 2                            => (1, 4, false)
  487 * 487, 10                    => (0, 486, false)
  1093 * 1093, 2                   => (0, 364, false)
  u64(1) << 63, 10                 => (63, 1, true)
  u64(1) << 63, 3                  => (0, 0x2000_0000_0000_0000, false)
  u64(3) << 62, 2                  => (62, 2, false)
  u64(3).pow(40), 10               => (0, 1_350_851_717_672_992_089, false)
  u64.max_value(), 2               => (0, 64, false)
  u64.max_value(), u64.max_value() => (1, 1, true)
  18_446_744_073_709_551_557, 2    => (0, 18_446_744_073_709_551_556, false)
}

test "every small fraction matches long division, in lowest terms or not" {
  for base in [2, 3, 10, 12, 60] {
    for denominator in 1..=64 {
      for numerator in 0..denominator {
        division = plain.division(u64(numerator), u64(denominator), u64(base))
        expect find_afresh(division) == find_by_dividing(division)
      }
    }
  }
}

type Small = u64 where 1 <= it <= 2000

// The power of the base makes the denominator large without making the cycle long.
test "a long lead-in matches long division" (numerator: u64, part: Small, base: Base, power: u8) {
  var denominator: Positive = part
  for _ in 0..power { denominator = denominator.checked_mul(base) else break }
  division = plain.division(numerator, denominator, base)
  expect find_afresh(division) == find_by_dividing(division)
}

test "it terminates just when the reduced denominator divides a power of the base" (
  numerator: u64,
  denominator: Positive,
  base: Base,
) {
  var left = denominator / numerator.gcd(denominator)
  while left.gcd(base) > 1 { left /= left.gcd(base) }
  expect find_afresh(plain.division(numerator, denominator, base)).terminates == (left == 1)
}
