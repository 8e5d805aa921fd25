import /src/arithmetic/modular { Positive }
import /src/plain

test "the first digits give away any fraction with a 64-bit denominator" (
  numerator: u64,
  denominator: Positive,
  base: Base,
) {
  division = plain.division(numerator, denominator, base)
  common = division.remainder.gcd(denominator)
  expect guess_division(plain.window(division, telling_digits + 1), base)
    == Division { remainder: division.remainder / common, denominator: denominator / common, base }
}
