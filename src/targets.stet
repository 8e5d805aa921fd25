// Turns a run of digits into the remainders that long division gives it from. The digits to come
// depend only on the remainder, and rise with it, so those remainders are a range.
import big { Nat }
import ./division { Base, Division }
import ./modular { Positive }

// The remainders from `low` up to just below `high`.
pub data Targets { low: u64, high: u64 } where low <= high

pub fn Targets.has(self, remainder: u64) -> Bool { @low <= remainder < @high }

pub fn Targets.size(self) -> u64 { @high - @low }

// Every remainder gives the empty run, so this starts there and puts one digit at a time in front.
pub fn of_run(run: [u64], denominator: Positive, base: Base) -> Targets {
  var low: u64 = 0, high: u64 = denominator
  for digit in reverse run {
    low = least_before(digit, low, denominator, base)
    high = least_before(digit, high, denominator, base)
  }

  Targets { low, high }
}

// The least remainder whose step gives this digit and leaves `left` or more, or gives a higher
// digit.
fn least_before(digit: u64, left: u64, denominator: Positive, base: Base) -> u64 {
  require digit < base, left <= denominator

  dividend = Nat.from_u64(digit).mul(Nat.from_u64(denominator)).add(Nat.from_u64(left))
  step = dividend.add(Nat.from_u64(base - 1)).div_rem(Nat.from_u64(base))
  step?.quotient.to_u64() else panic("it's no more than the denominator")
}
