import big { Nat }
import /src/arithmetic/rational
import /src/capture { expanded }
import /src/plain
import ./reading { fraction_of }

test fraction_of {
  "0.1(6)", 10                    => "1/6"
  "-3.(142857)", 10               => "-22/7"
  "+.125", 10                     => "1/8"
  " 12.\r\n", 10                  => "12/1"
  "-0.0(0)", 10                   => "0/1"
  "0.(9)", 10                     => "1/1"
  "0.24(9)", 10                   => "1/4"
  "00.33(3333)", 10               => "1/3"
  "0.(000000000000000000001)", 10 => "1/999999999999999999999"
  "0.0(0011)", 2                  => "1/10"
  "Aa.(5)", 16                    => "511/3"
  "1:30.04(17:08:34)", 60         => "1261/14"
  "0.(9223372036854775807)", 18_446_744_073_709_551_615 => "1/2"
}

type Small = u64 where 1 <= it <= 500

test "expanding a fraction and recovering it gives it back" (
  numerator: Int,
  denominator: Small,
  base: Base,
) {
  original = "{numerator}/{denominator}"
  expect fraction_of(expanded(original, base), base) == "{rational.parse(original)}"
}

// Long division never ends in the highest digit repeated, so the cycle here ends with a 0.
test "dividing the recovered fraction gives the written digits" (
  before: List<u64>,
  repeated: List<u64>,
  base: Base,
) {
  lead_in = before.map(number => number % base)
  cycle = repeated.map(number => number % base) + [u64(0)]
  text = fraction_of("0.{plain.spell(lead_in, base)}({plain.spell(cycle, base)})", base)
  found = rational.parse(text)
  expect text == "{found}"

  var remainder = found.numerator, remainders = List<Nat>()
  for digit in lead_in + cycle {
    remainders.push(remainder)
    step = remainder.mul(Nat.from_u64(base)).div_rem(found.denominator) else panic("it isn't 0")
    expect step.quotient == Nat.from_u64(digit)
    remainder = step.remainder
  }

  expect remainder == remainders[lead_in.size]
}

// A short expansion doesn't go the long way, but a short part of a long one does.
test "the long way agrees with the proved one" (
  numbers: [List<u64>; 3],
  base: Base,
  is_negative: Bool,
) {
  texts = numbers.map(run => plain.spell(run.map(number => number % base), base))
  cycle: written.WrittenCycle = if texts[2].is_empty() { :absent } else { :digits(texts[2]) }
  parts = Written { is_negative, whole: texts[0], lead_in: texts[1], cycle }
  expect spell_long(parts, base) == "{parts.fraction(base)}"
}
