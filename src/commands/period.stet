// The `period` command, which describes a fraction's factors, lead-in and cycle.
import /src/arithmetic/arithmetic_spec { is_prime, product }
import /src/arithmetic/cycle { Cycle }
import /src/arithmetic/division { Base, Division }
import /src/arithmetic/rational { Fraction }
import /src/factoring/primes

spec fn cycle_lines(found: Cycle) -> [u8] {
  if found.terminates {
    return "expansion: terminating\ndigits after the point: " + decimal(found.lead_in) + "\n"
  }

  "expansion: repeating\nlead-in length: "
    + decimal(found.lead_in)
    + "\ncycle length: "
    + decimal(found.length)
    + "\ncycle starts at: "
    + decimal(found.lead_in + 1)
    + "\n"
}

// The wording of the factors is taken as it comes, and so is only tested.
spec fn fraction_lines(fraction: Fraction, base: Base, powers: [u8]) -> [u8] {
  "fraction: " + fraction.text_of() + "\nbase: " + decimal(base) + "\ndenominator: " + powers + "\n"
}

pub spec fn describes(text: [u8], fraction: Fraction, base: Base) -> Bool {
  opaque
  any division: Division {
    fraction.has_division(division, base) and any found: Cycle {
      found.is_of(division) and any factors: List<u64> {
        product(factors) == division.denominator
          and (every prime in factors { is_prime(prime) })
          and text == fraction_lines(fraction, base, factored(factors)) + cycle_lines(found)
      }
    }
  }
}

pub fn describe(fraction: Fraction, base: Base) -> Text {
  claim succeeds == (fraction.denominator.value() < 1 << 64)
  claim if succeeds { describes(result, fraction, base) }

  division = fraction.division(base)
  var known = primes.Known()
  found = cycle.find(division, edit known)
  factors = known.factors(division.denominator)
  describe_fraction(fraction, base, factored(factors)) + describe_cycle(found)
}

fn describe_fraction(fraction: Fraction, base: Base, powers: Str) -> Text {
  claim result == fraction_lines(fraction, base, powers)

  "fraction: {fraction.spelled()}\nbase: {base}\ndenominator: {powers}\n"
}

fn describe_cycle(found: Cycle) -> Text {
  claim result == cycle_lines(found)

  if found.terminates {
    return "expansion: terminating\ndigits after the point: {found.lead_in}\n"
  }

  """
    expansion: repeating
    lead-in length: {found.lead_in}
    cycle length: {found.length}
    cycle starts at: {found.lead_in + 1}

    """
}

fn factored(factors: [u64]) -> Text {
  if factors.is_empty() { return "1" }

  powers = factors.chunks_by(prime => prime).map(run => {
    if run.size == 1 { "{run[0]}" } else { "{run[0]}^{run.size}" }
  })

  powers.join(" * ")
}

test factored {
  []                 => "1"
  [7]                => "7"
  [2, 2, 2, 3, 3, 5] => "2^3 * 3^2 * 5"
}
