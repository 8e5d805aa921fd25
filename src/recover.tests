import ./expand
import ./modular { Positive }
import ./plain

fn recovered(text: Str, base: Base) -> Text { "{fraction_of(text, base)}" }

test recovered {
  "0.1(6)", 10                    => "1/6"
  "-3.(142857)", 10               => "-22/7"
  "+.125", 10                     => "1/8"
  " 12.\r\n", 10                  => "12/1"
  "-0.0(0)", 10                   => "0/1"
  "0.(9)", 10                     => "1/1"
  "0.24(9)", 10                   => "1/4"
  "00.33(3333)", 10               => "1/3"
  "0.(000000000000000000001)", 10 => "1/999999999999999999999"
  "0.0(0011)", 2                  => "1/10"
  "Aa.(5)", 16                    => "511/3"
  "1:30.04(17:08:34)", 60         => "1261/14"
  "0.(9223372036854775807)", 18_446_744_073_709_551_615 => "1/2"
}

test "what isn't an expansion is refused" {
  text = each(
    "",
    ".",
    "-",
    "0.()",
    "0.(3",
    "0.3)",
    "1(3)",
    "0.(3)3",
    "0.(3)(3)",
    "0.333...",
    "1/3",
    "--1",
    "-+1",
    "0.-1",
    "0.(+1)",
    "1 2",
    "0.é",
  )

  expect fraction_of(text, u64(each(10, 60))) fails :malformed
}

test "a digit has to be one of the base's" {
  expect fraction_of(each("2", "0.2", "0.(2)", "0.a", "1:1"), 2) fails :not_a_symbol
  expect fraction_of(
    each("60", "0.1:60", "0.(a)", "0.1:", "0.1::2", "0.(99999999999999999999)"),
    60,
  ) fails :not_below_base
}

type Small = u64 where 1 <= it <= 500

test "expanding a fraction and recovering it gives it back" (
  numerator: Int,
  denominator: Small,
  base: Base,
) {
  original = fraction.parse("{numerator}/{denominator}")
  var written = List<u8>()
  expand.write(original, base, piece => written.extend(piece))
  expect fraction_of(written.utf8_lossy(), base) == original
}

// Long division never ends in the highest digit repeated, so the cycle here ends with a 0.
test "dividing the recovered fraction gives the written digits" (
  before: List<u64>,
  repeated: List<u64>,
  base: Base,
) {
  lead_in = before.map(number => number % base)
  cycle = repeated.map(number => number % base) + [u64(0)]
  found = fraction_of("0.{plain.spell(lead_in, base)}({plain.spell(cycle, base)})", base)

  var remainder = found.numerator, remainders = List<Nat>()
  for digit in lead_in + cycle {
    remainders.push(remainder)
    step = remainder.mul(Nat.from_u64(base)).div_rem(found.denominator) else panic("it isn't 0")
    expect step.quotient == Nat.from_u64(digit)
    remainder = step.remainder
  }

  expect remainder == remainders[lead_in.size]
}

test "the first digits give away any fraction with a 64-bit denominator" (
  numerator: u64,
  denominator: Positive,
  base: Base,
) {
  division = plain.division(numerator, denominator, base)
  common = division.remainder.gcd(denominator)
  expect guess_division(plain.window(division, telling_digits + 1), base)
    == Division { remainder: division.remainder / common, denominator: denominator / common, base }
}

test "a long cycle that isn't quite a small fraction's keeps its own value" {
  base = u64(each(10, 16, 60))
  var state = plain.division(1, 983, base)
  right = List.filled_by(982, _ => plain.next_digit(edit state))
  var cycles: List<List<u64>> = [right, right[..981], List.filled(200, base - 1)]
  for at in [130, 981] {
    cycles.push(right[..at] + [(right[at] + 1) % base] + right[at + 1..])
  }

  for cycle in cycles {
    nines = plain.value(List.filled(cycle.size, base - 1), base)
    expect fraction_of("0.({plain.spell(cycle, base).upper_ascii()})", base)
      == Fraction(false, plain.value(cycle, base), nines)
  }
}

test "the end of a long cycle is read as strictly as its start" {
  expect fraction_of("0.({"3".repeat(200)}a)", 10) fails :not_a_symbol
  expect fraction_of("0.({"3".repeat(129)}é3)", 10) fails :malformed
  expect fraction_of("0.({"20:".repeat(200)}200)", 60) fails :not_below_base
}
