// Fractions of any size, in lowest terms.
import big { Integer, Nat }
import system
import ./division { Base, Division }

pub type Fraction {
  pub readonly is_negative: Bool,
  pub readonly numerator: Nat,
  pub readonly denominator: Nat,
}

pub table Invalid       | message: LogLine {
  malformed             | "write the fraction in decimal digits, such as 22/7"
  zero_denominator      | "the denominator is 0"
  denominator_too_large | "the denominator has more than 64 bits, even in lowest terms"
}

Fraction is Equal

pub Fraction is Shown {
  fn text(self) -> Text { "{@sign()}{@numerator}/{@denominator}" }
}

pub fn Fraction.new(is_negative: Bool, numerator: Nat, denominator: Nat) -> Fraction {
  require not denominator.is_zero()

  common = numerator.gcd(denominator)
  Fraction {
    is_negative: is_negative and not numerator.is_zero(),
    numerator: divide(numerator, common).quotient,
    denominator: divide(denominator, common).quotient,
  }
}

// Reads a fraction such as -22/7, or a whole number.
pub fn parse(text: Str) -> Fraction {
  (above, below) = text.cut('/')
  numerator = parse_integer(above)
  denominator = parse_integer(below else "1")
  if denominator.is_zero() { fail Invalid.zero_denominator }
  Fraction(numerator.negative != denominator.negative, numerator.magnitude, denominator.magnitude)
}

fn parse_integer(text: Str) -> Integer {
  Integer.parse_decimal(text.trim(), system.no_limit) else fail Invalid.malformed
}

pub fn Fraction.sign(self) -> Str {
  if @is_negative { "-" } else { "" }
}

pub fn Fraction.whole_part(self) -> Nat { divide(@numerator, @denominator).quotient }

// Returns the long division that gives the digits after the point.
pub fn Fraction.division(self, base: Base) -> Division {
  denominator = @denominator.to_u64() else fail Invalid.denominator_too_large
  left = divide(@numerator, @denominator).remainder
  remainder = left.to_u64() else panic("a remainder is below the denominator")
  Division { remainder, denominator, base }
}

fn divide(number: Nat, divisor: Nat) -> big.NatDivision {
  number.div_rem(divisor) else panic("a divisor isn't 0")
}
