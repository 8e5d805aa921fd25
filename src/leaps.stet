// Finds one remainder in a cycle without visiting every place, by baby steps and giant steps.
import ./division { Division }
import ./modular { FixedFactor, Positive, pow_mod }
import ./order

// A leap passes as many places as the table has remainders. This many take about 30 MB.
const max_table_size = 1 << 20

// Returns how many places on the target is, if that's below the limit. The division is in its
// cycle, which has this length.
pub fn distance(division: Division, length: Positive, target: u64, limit: Positive) -> u64? {
  require target < division.denominator, limit <= length

  if not could_be_in_cycle(division, length, target) { return none }

  stride = min(limit.isqrt(), max_table_size)
  step = FixedFactor(division.base, division.denominator)
  var places_of = Map<u64, u32>(), remainder = division.remainder
  places_of.reserve(Int(stride))
  for place in 0..stride {
    if remainder == target { return place }
    places_of[remainder] = u32(place)
    remainder = step.divide_product(remainder).1
  }

  // The target is moved back until it lands in the table. Going nearly round the cycle does that.
  scale = pow_mod(division.base, length - stride, division.denominator)
  back = FixedFactor(scale, division.denominator)
  var moved = target
  for leap in 0..limit.ceil_div(stride) {
    passed = leap * stride

    // It's confirmed by a jump, so a wrong entry could never give a false match.
    if places_of.get(moved) is some(place) and place < limit - passed {
      if division.skip(passed + place).remainder == target { return passed + place }
    }

    moved = back.divide_product(moved).1
  }

  none
}

// A cycle's remainders all come back after its length, and are all the same to that power. For a
// prime denominator no others are, so this saves going through a turn that could take days.
fn could_be_in_cycle(division: Division, length: Positive, target: u64) -> Bool {
  order.returns_after(Division { ..division, remainder: target }, length)
    and pow_mod(target, length, division.denominator)
      == pow_mod(division.remainder, length, division.denominator)
}
