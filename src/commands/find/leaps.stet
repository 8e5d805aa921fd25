// Finds one remainder in a cycle without visiting every place, by baby steps and giant steps.
import /src/arithmetic/division { Division, carries_on, is_jump, jump, jump_lands, moves_by_power }
import /src/arithmetic/modular { FixedFactor, Positive, pow_mod }
import /src/arithmetic/order { comes_back, has_period, repeats_after_return }

part proofs/leaps

// A leap passes as many places as the table has remainders. This many take about 30 MB.
const max_table_size = 1 << 20

// Whether none of the first places has the target as its remainder.
pub spec fn is_absent(division: Division, target: u64, places: Int) -> Bool {
  every place in 0..places { division.remainder_after(place) != target }
}

// Returns how many places on the target is, if that's below the limit. The division is in its
// cycle, which has this length.
pub fn distance(division: Division, length: Positive, target: u64, limit: Positive) -> u64? {
  require target < division.denominator, limit <= length
  proved require has_period(division, length)
  claim if result is some(place) { place < limit and division.remainder_after(place) == target }
  claim result is not none or is_absent(division, target, limit)

  if not could_be_in_cycle(division, length, target) { return none }

  stride = min(limit.isqrt(), max_table_size)
  step = FixedFactor(division.base, division.denominator)
  var places_of = Map<u64, u32>(), remainder = division.remainder
  places_of.reserve(Int(stride))
  for place in 0..stride {
    invariant remainder == division.remainder_after(place) and is_absent(division, target, place)
    invariant is_table(places_of, division, place)

    // However far the search goes, the table stays small.
    invariant places_of.size <= place <= 1 << 20

    if remainder == target { return place }
    places_of[remainder] = u32(place)
    remainder = step.divide_product(remainder).1
  }

  // The target is moved back until it lands in the table. Going nearly round the cycle does that.
  back = jump(division, length - stride)
  spec from_target = Division { ..division, remainder: target }
  var moved = target
  for leap in 0..limit.ceil_div(stride) {
    invariant moved == from_target.remainder_after(leap * (length - stride))
    invariant is_absent(division, target, min(leap * stride, limit))

    passed = leap * stride
    prove every place in passed..passed + stride {
      if division.remainder_after(place) == target {
        places_of.get(moved) is some(at) and passed + at == place
      }
    } by {
      lands_in_table(division, from_target, length, stride, leap, place - passed)
    }

    // It's confirmed by a jump, so a wrong entry could never give a false match.
    if places_of.get(moved) is some(place) and place < limit - passed {
      if division.skip(passed + place).remainder == target { return passed + place }
    }

    proof jump_lands(from_target, back, leap * (length - stride), length - stride)
    moved = back.divide_product(moved).1
  }

  none
}

// A cycle's remainders all come back after its length, and are all the same to that power. For a
// prime denominator no others are, so this saves going through a turn that could take days.
fn could_be_in_cycle(division: Division, length: Positive, target: u64) -> Bool {
  proved require comes_back(division, length)
  claim result or is_absent(division, target, length)

  prove every place in 0..length {
    if division.remainder_after(place) == target {
      comes_back(division.after(place), length)
        and Int(target).power(length) % division.denominator
          == Int(division.remainder).power(length) % division.denominator
    }
  } by {
    stays_in_cycle(division, length, place)
    powers_agree(division, length, place)
  }

  order.returns_after(Division { ..division, remainder: target }, length)
    and pow_mod(target, length, division.denominator)
      == pow_mod(division.remainder, length, division.denominator)
}
