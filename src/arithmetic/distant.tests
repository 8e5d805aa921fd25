import big { Integer, Nat }
import /src/plain
import ./division { Base }
import ./modular { Positive }

fn power(text: Str) -> Power { powers.parse(text) else panic("it has one of the forms") }

// Multiplying the denominator by the base gives it a lead-in.
test "leaving out whole turns lands where the direct jump does" (
  numerator: u64,
  factor: Positive,
  base: Base,
  lead_in: u8,
  parts: (u8, u8, Int),
) {
  var denominator = factor
  for _ in 0..lead_in % 64 { denominator = denominator.checked_mul(base) else break }

  start = plain.division(numerator, denominator, base)
  (root, exponent) = (Nat.from_u64(u64(parts.0) + 2), Int(parts.1) + 65)
  offset = Integer.from_int(parts.2)
  places = Power { base: root, exponent: Nat.from_u64(u64(exponent)), offset }
  expect skip_turns(start, places)
    == start.skip_far(root.pow(exponent).to_integer().add(offset).magnitude)
}

test "the two ways agree where one takes over from the other" {
  start = Division { remainder: 5, denominator: 28, base: 10 }
  expect skip(start, power("2^{max_direct_bits}-1")).skip(1)
    == skip(start, power("2^{max_direct_bits}"))
}

test "a distance that's a multiple of the cycle's length doesn't land in the lead-in" {
  start = Division { remainder: 5, denominator: 28, base: 10 }
  expect skip(start, power("6^1000000000000")) == start.skip(6)
  expect skip(start, power("6^1000000000000+1")) == start.skip(7)
  expect skip(Division { ..start, denominator: 8 }, power("6^1000000000000")).remainder == 0
}
