// Turns a run of digits into the remainders that long division gives it from. The digits to come
// depend only on the remainder, and rise with it, so those remainders are a range.
import big { Nat }
import /src/arithmetic/division { Base, Division, carries_on }
import /src/arithmetic/modular { Positive }

part proofs/targets

// Whether long division gives the run after this many digits.
pub spec fn is_match(division: Division, run: [u64], offset: Int) -> Bool {
  every at, digit in run { division.digit_at(offset + at + 1) == digit }
}

// The remainders from `low` up to just below `high`.
pub data Targets { low: u64, high: u64 } where low <= high

pub fn Targets.has(self, remainder: u64) -> Bool { @low <= remainder < @high }

pub fn Targets.size(self) -> u64 { @high - @low }

// Whether these are just the remainders that give the run.
pub spec fn Targets.are_for(self, run: [u64], denominator: Positive, base: Base) -> Bool {
  opaque
  @high <= denominator and every remainder in u64(0)..denominator {
    @has(remainder) == is_match(Division { remainder, denominator, base }, run, 0)
  }
}

// The offsets in `from..to` at which the division's remainder is a target, in rising order.
pub spec fn Targets.offsets(self, start: Division, from: u64, to: u64) -> [u64] {
  decreases to
  claim result.size <= max(to - from, 0)

  if to <= from { return [] }
  @offsets(start, from, to - 1) + if @is_hit(start, to - 1) { [to - 1] } else { [] }
}

pub spec fn Targets.is_hit(self, start: Division, offset: Int) -> Bool {
  @low <= start.remainder_after(offset) < @high
}

// Every remainder gives the empty run, so this starts there and puts one digit at a time in front.
pub fn of_run(run: [u64], denominator: Positive, base: Base) -> Targets {
  claim result.are_for(run, denominator, base) and result.high <= denominator

  var low: u64 = 0, high: u64 = denominator
  for at, digit in reverse run {
    // These are the targets of the digits that are in place so far.
    invariant low <= high and Targets { low, high }.are_for(run[at..], denominator, base)

    spec later = Targets { low, high }
    low = least_before(digit, low, denominator, base)
    high = least_before(digit, high, denominator, base)
    proof digit_goes_in_front(Targets { low, high }, later, run[at..], denominator, base)
  }

  Targets { low, high }
}

// The least remainder whose step gives this digit and leaves `left` or more, or gives a higher
// digit.
fn least_before(digit: u64, left: u64, denominator: Positive, base: Base) -> u64 {
  require digit < base, left <= denominator
  claim result == (digit * denominator + left + base - 1) / base and result <= denominator

  dividend = Nat.from_u64(digit).mul(Nat.from_u64(denominator)).add(Nat.from_u64(left))
  raised = dividend.add(Nat.from_u64(base - 1))
  prove raised.value() == digit * denominator + left + base - 1
  step = raised.div_rem(Nat.from_u64(base)) else panic("a base isn't 0")
  proof division_is_unique(raised.value(), base, step.quotient.value(), step.remainder.value())
  step.quotient.to_u64() else panic("it's no more than the denominator")
}
