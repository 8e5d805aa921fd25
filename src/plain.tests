// Slow and obvious versions for the tests to compare with. They call none of the program's code.
import big { Integer, Nat }
import random
import system
import ./arithmetic/division { Base, Division }
import ./arithmetic/modular { Positive }
import ./commands/fraction/huge/huge { Huge }

// Makes a division out of any generated numbers.
pub fn division(numerator: u64, denominator: Positive, base: Base) -> Division {
  Division { remainder: numerator % denominator, denominator, base }
}

// Does one step of long division, and returns the digit.
pub fn next_digit(edit state: Division) -> u64 {
  product = Nat.from_u64(state.remainder).mul(Nat.from_u64(state.base))
  step = product.div_rem(Nat.from_u64(state.denominator)) else panic("a denominator isn't 0")
  state.remainder = step.remainder.to_u64() else panic("a remainder is below the denominator")
  step.quotient.to_u64() else panic("a digit is below the base")
}

pub fn spell(digits: [u64], base: Base) -> Text {
  if base <= 36 {
    digits.map(digit => digit.to_radix(Int(base))).join("")
  } else {
    digits.map(digit => "{digit}").join(":")
  }
}

// Returns the next digits, by long division.
pub fn next_digits(start: Division, count: Int) -> List<u64> {
  var state = copy start, found = List<u64>()
  for _ in 0..count { found.push(next_digit(edit state)) }
  found
}

pub fn window(start: Division, count: Int) -> Text { spell(next_digits(start, count), start.base) }

// The lines that `find` should print, for a small denominator in lowest terms.
pub fn search(start: Division, run: [u64], from: Int, count: Int, places: Int) -> Text {
  var state = copy start, remainders = List<u64>()
  while not remainders.has(state.remainder) {
    remainders.push(state.remainder)
    _ = next_digit(edit state)
  }

  lead_in = remainders.find(state.remainder) else panic("the loop ended on a repeat")
  digits = next_digits(start, from + places + remainders.size + run.size)
  var found = List<Int>()
  for position in from..from + places {
    if digits[position - 1..][..run.size] == run { found.push(position) }
  }

  lines = found.first_items(count).map(position => "{position}")
  if lines.size == count { return lines.join("\n") }

  has_turn = from + places - max(from, lead_in + 1) >= remainders.size - lead_in
  is_in_cycle = remainders[lead_in..].any(remainder => gives(start, remainder, run))
  is_in_any = List
    .filled_by(Int(start.denominator) - 1, i => u64(i + 1))
    .any(remainder => gives(start, remainder, run))
  last = if (has_turn and not is_in_cycle) or (state.remainder != 0 and not is_in_any) {
    "none from position {found.last().map(position => position + 1) else from} on"
  } else {
    "not searched from position {from + places} on"
  }

  (lines + [last]).join("\n")
}

fn gives(start: Division, remainder: u64, run: [u64]) -> Bool {
  next_digits(Division { ..start, remainder }, run.size) == run
}

pub fn value(digits: [u64], base: Base) -> Nat {
  var total = Nat.zero()
  for digit in digits {
    total = total.mul(Nat.from_u64(base)).add(Nat.from_u64(digit))
  }

  total
}

pub fn lowest_terms(above: Nat, below: Nat) -> Text {
  common = above.gcd(below)
  [above, below]
    .map(part => "{part.div_rem(common)?.quotient else panic("a gcd isn't 0")}")
    .join("/")
}

pub fn integer(digits: Str) -> Integer {
  Integer.parse_decimal("0{digits}", system.no_limit) else panic("they're decimal digits")
}

pub fn random_digits(count: Size, seed: u64) -> Text {
  var rng = random.new(seed), digits = ""
  for _ in 0..count { digits.push('0' + u8(rng.below(10))) }
  digits
}

// Makes decimal digits out of any generated bytes, with runs of the ones that cause carries.
pub fn awkward_digits(bytes: [u8]) -> Text {
  runs = ["0000", "9999", "5000", "4999", "00000000000000000000", "99999999999999999999"]
  bytes.map(byte => if byte < 120 { "{runs[byte % 6]}" } else { "{byte}" }).join("")
}

// Reads the limbs by themselves, without any of `Huge`'s arithmetic.
pub fn signed(number: Huge) -> Integer {
  var total = Integer.from_int(0)
  for limb in reverse number.limbs {
    if limb.abs() > 5100.0 { panic("a limb is too large for the transform's bound") }
    total = total.mul_int(10_000).add_int(limb.to_int() else panic("a limb is a whole number"))
  }

  total
}
