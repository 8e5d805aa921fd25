// Works out a long expansion's magnitude in lowest terms, with huge integers. Nothing here is
// proved, so `evaluation` checks the result.
import /src/arithmetic/division { Base }
import ./huge/gcd { gcd }
import ./huge/huge { Huge }
import ./huge/huge_division { divide }
import ./huge/huge_parsing { Scaled }
import ./written { Written }

// Returns the decimal digits of the numerator and the denominator.
pub fn in_decimal(parts: Written, base: Base) -> (Text, Text) {
  whole = huge_parsing.read(parts.whole, base).value
  lead_in = huge_parsing.read(parts.lead_in, base)
  Ratio { above: cycle_above, below: cycle_below } = match parts.cycle {
    :absent => Ratio { above: Huge.zero(), below: Huge.one() }
    :digits(cycle) => cycle_value(cycle, base)
    :known(division) => Ratio {
      above: from_word(division.remainder),
      below: from_word(division.denominator),
    }
  }

  // Moving the point past the lead-in leaves a whole number, plus the cycle's value. That's in
  // lowest terms, so only the move can bring in a common factor.
  moved = cycle_above.add(whole.mul(lead_in.scale).add(lead_in.value).mul(cycle_below))
  Ratio { above, below } = Ratio { above: moved, below: lead_in.scale }.in_lowest_terms()
  huge.both(above.size(), () => above.digits(), () => below.mul(cycle_below).digits())
}

data Ratio { above: Huge, below: Huge }

fn Ratio.in_lowest_terms(take self) -> Ratio {
  if @below.is_one() { return self }

  common = gcd(@above, @below)
  @over(common) else panic("a gcd divides both")
}

// Returns none if the numerator isn't a multiple of this factor of the denominator.
fn Ratio.over(take self, factor: Huge) -> Ratio? {
  if factor.is_one() { return self }

  (above, below) =
    huge.both(@below.size(), () => divide(@above, factor), () => divide(@below, factor))
  if not above.remainder.is_zero() { return none }
  Ratio { above: above.quotient, below: below.quotient }
}

// Returns 0.(cycle) in lowest terms. For 0.(27) that's 27/99, or 3/11.
fn cycle_value(cycle: Str, base: Base) -> Ratio {
  if huge_parsing.read_halves(cycle, base) is some((high, low)) {
    return even_cycle_value(high, low)
  }

  Ratio.of_cycle(huge_parsing.read(cycle, base)).in_lowest_terms()
}

fn Ratio.of_cycle(take run: Scaled) -> Ratio {
  Ratio { above: take run.value, below: (take run.scale).sub(Huge.one()) }
}

// If each half's scale is s, the denominator is (s + 1)(s - 1). Modulo those, the numerator is the
// difference and the sum of the halves. So two gcds of half the size will do, each on its own core.
fn even_cycle_value(high: Scaled, low: Scaled) -> Ratio {
  (of_difference, of_sum) = huge.both(
    low.scale.size(),
    () => gcd(low.value.sub(high.value), low.scale.add(Huge.one())),
    () => gcd(low.value.add(high.value), low.scale.sub(Huge.one())),
  )

  // In an odd base, both gcds may have counted the same factor of 2.
  common = of_difference.mul(of_sum)
  Ratio.of_cycle(high.join(low)).over(common)
    else Ratio.of_cycle(high.join(low)).over(divide(common, from_word(2)).quotient)
    else panic("s + 1 and s - 1 share no other factor")
}

fn from_word(word: u64) -> Huge { Huge.from_digits("{word}") }
