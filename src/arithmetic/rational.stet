// Fractions of any size, in lowest terms.
import big { Nat }
import system
import ./arithmetic_spec { gcd }
import ./division { Base, Division }

pub type Fraction {
  pub readonly is_negative: Bool,
  pub readonly numerator: Nat,
  pub readonly denominator: Nat,
}
  claim @denominator.value() >= 1 and gcd(@numerator.value(), @denominator.value()) == 1
  claim @numerator.value() > 0 or not @is_negative

pub table Invalid       | message: LogLine {
  malformed             | "write the fraction in decimal digits, such as 22/7"
  zero_denominator      | "the denominator is 0"
  denominator_too_large | "the denominator has more than 64 bits, even in lowest terms"
}

Fraction is Equal

pub Fraction is Shown {
  fn text(self) -> Text { @spelled() }
}

pub spec fn Fraction.signed_numerator(self) -> Int {
  if @is_negative { -@numerator.value() } else { @numerator.value() }
}

// Whether it's the same number as above/below.
pub spec fn Fraction.equals(self, above: Int, below: Int) -> Bool {
  below != 0 and @signed_numerator() * below == above * @denominator.value()
}

// Whether it's the number that's typed like this. A whole number is over 1.
pub spec fn Fraction.is_typed_as(self, text: [u8]) -> Bool {
  typed(text) is some((above, below)) and @equals(above, below)
}

spec fn typed(text: [u8]) -> (Int, Int)? {
  (above, below) = text.cut('/')
  (try parsed_int(above.trim()), if below is some(part) { try parsed_int(part.trim()) } else { 1 })
}

// How it's printed.
pub spec fn Fraction.text_of(self) -> [u8] {
  signed_decimal(@signed_numerator()) + "/" + decimal(@denominator.value())
}

pub fn Fraction.new(is_negative: Bool, numerator: Nat, denominator: Nat) -> Fraction {
  require not denominator.is_zero()
  claim result.equals(
    if is_negative { -numerator.value() } else { numerator.value() },
    denominator.value(),
  )

  common = euclid(numerator, denominator)
  proof arithmetic_spec.lowest_terms(numerator.value(), denominator.value())
  Fraction {
    is_negative: is_negative and not numerator.is_zero(),
    numerator: divide(numerator, common).quotient,
    denominator: divide(denominator, common).quotient,
  }
}

// The library's gcd is only tested.
pub fn euclid(a: Nat, b: Nat) -> Nat {
  claim result.value() == gcd(a.value(), b.value())

  var larger = copy a, smaller = copy b
  while larger.div_rem(smaller) is some(step) { larger = replace(edit smaller, step.remainder) }

  larger
}

// Reads a fraction such as -22/7, or a whole number.
pub fn parse(text: Str) -> Fraction {
  claim succeeds == (typed(text) is some((_, below)) and below != 0)
  claim if succeeds { result.is_typed_as(text) }

  (above, below) = text.cut('/')
  (is_above_negative, numerator) = parse_integer(above)
  (is_below_negative, denominator) = parse_integer(below else "1")
  prove below is not none or (denominator.value() == 1 and not is_below_negative)
  if denominator.is_zero() { fail Invalid.zero_denominator }
  Fraction(is_above_negative != is_below_negative, numerator, denominator)
}

// Returns whether it has a minus sign, and its magnitude.
fn parse_integer(text: Str) -> (Bool, Nat) {
  claim succeeds == (parsed_int(text.trim()) is not none)
  claim if succeeds {
    parsed_int(text.trim()) == if result.0 { -result.1.value() } else { result.1.value() }
  }

  signed = text.trim()
  is_negative = signed.starts_with("-")
  digits = signed.trim_prefix(if is_negative { "-" } else { "+" })
  (is_negative, Nat.parse_decimal(digits, system.no_limit) else fail Invalid.malformed)
}

pub fn Fraction.spelled(self) -> Text {
  claim result == @text_of()

  "{@sign()}{@numerator.decimal()}/{@denominator.decimal()}"
}

pub fn Fraction.sign(self) -> Str {
  if @is_negative { "-" } else { "" }
}

pub fn Fraction.whole_part(self) -> Nat {
  claim result.value() == @numerator.value() / @denominator.value()

  divide(@numerator, @denominator).quotient
}

// Whether this is the long division of what's left of the fraction after its whole part.
pub spec fn Fraction.has_division(self, division: Division, base: Base) -> Bool {
  division.base == base
    and division.denominator == @denominator.value()
    and division.remainder == @numerator.value() % division.denominator
}

// Returns the long division that gives the digits after the point.
pub fn Fraction.division(self, base: Base) -> Division {
  claim succeeds == (@denominator.value() < 1 << 64)
  claim if succeeds {
    @has_division(result, base) and gcd(result.remainder, result.denominator) == 1
  }

  denominator = @denominator.to_u64() else fail Invalid.denominator_too_large
  left = divide(@numerator, @denominator).remainder
  remainder = left.to_u64() else panic("a remainder is below the denominator")
  Division { remainder, denominator, base }
}

fn divide(number: Nat, divisor: Nat) -> big.NatDivision {
  number.div_rem(divisor) else panic("a divisor isn't 0")
}
