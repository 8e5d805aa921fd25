import /src/arithmetic/cycle
import /src/arithmetic/division { Base }
import /src/factoring/primes
import /src/plain

fn in_cycle(start: Division) -> (Division, Positive) {
  var known = primes.Known()
  found = cycle.find(start, edit known)
  (start.skip(found.lead_in), found.length)
}

test "every remainder of a small denominator is found where long division has it, or not at all" (
  numerator: u8,
  denominator_less_one: u8,
  base: Base,
  most: u8,
) {
  denominator = u64(denominator_less_one) + 1
  (start, length) = in_cycle(plain.division(numerator, denominator, base))
  limit = min(u64(most) + 1, length)
  var state = copy start, remainders = List<u64>()
  for _ in 0..limit {
    remainders.push(state.remainder)
    _ = plain.next_digit(edit state)
  }

  for target in 0..denominator {
    expect distance(start, length, target, limit) == remainders.find(target).map(at => u64(at))
  }
}

test "a distant remainder is found only if it's below the limit" (
  numerator: u64,
  denominator: Positive,
  base: Base,
  places: u16,
) {
  (start, length) = in_cycle(plain.division(numerator, denominator, base))
  far = u64(places) % length
  target = start.skip(far).remainder
  expect distance(start, length, target, far + 1) == far
  if far > 0 { expect distance(start, length, target, far) is none }
}
