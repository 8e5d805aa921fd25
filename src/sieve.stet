// Tries every place in a stretch of a division, for the remainders that are among the targets.
import ./division { Division }
import ./modular { FixedFactor }
import ./targets { Targets }

pub type Sieve { start: Division, wanted: Targets, step: FixedFactor }

pub fn Sieve.new(start: Division, wanted: Targets) -> Sieve {
  Sieve { start, wanted, step: FixedFactor(start.base, start.denominator) }
}

// Returns the offsets in `from..to` whose remainders are targets, in rising order.
pub fn Sieve.matches(self, from: u64, to: u64) -> List<u64> {
  var found = List<u64>(), remainder = @start.skip(from).remainder
  for offset in from..to {
    if @wanted.has(remainder) { found.push(offset) }
    remainder = @step.divide_product(remainder).1
  }

  found
}
