// Divides huge integers by multiplying by a reciprocal.
import ./fourier
import ./huge { Huge }

pub data Quotient { quotient: Huge, remainder: Huge }

// Rounds to the nearest, or nearly: the remainder is at most 0.53 of the divisor, either way. So
// it's 0 whenever the division is exact.
pub fn divide(number: Huge, divisor: Huge) -> Quotient {
  require not divisor.is_zero()

  // The quotient is found in parts that are about as long as the divisor, or a transform's worth.
  places = min(max(number.size() - divisor.size(), 0) + 1, max(divisor.size(), 1000))
  divide_by_parts(number, divisor, reciprocal(divisor, places), places)
}

fn divide_by_parts(number: Huge, divisor: Huge, inverse: Huge, places: Size) -> Quotient {
  excess = number.size() - divisor.size()
  if excess < places {
    ignored = max(divisor.size() - 2, 0)
    quotient = number.high(ignored).mul(inverse).high(divisor.size() + places - ignored)
    return Quotient { remainder: number.sub(quotient.mul(divisor)), quotient }
  }

  place = (excess + 1) / 2
  high = divide_by_parts(number.high(place), divisor, inverse, places)
  low = divide_by_parts(number.low(place).add(high.remainder, place), divisor, inverse, places)
  Quotient { quotient: low.quotient.add(high.quotient, place), remainder: low.remainder }
}

// Returns 10,000^(size + places) over the divisor, to within 1, by Newton's method.
fn reciprocal(divisor: Huge, places: Size) -> Huge {
  top = divisor.high(max(divisor.size() - places - 3, 0))
  if places <= 2 {
    var leading = 0.0
    for limb in top.limbs { leading = leading / fourier.radix + F64(limb) }
    return Huge.from_float((fourier.radix.powi(places + 1) / leading).round())
  }

  rough_places = places / 2 + 1
  rough = reciprocal(top, rough_places)
  shortfall = Huge.power_of_ten(huge.limb_digits * (top.size() + rough_places)).sub(top.mul(rough))

  // The shortfall's lowest limbs are too small to count.
  ignored = max(top.size() + rough_places - places - 2, 0)
  correction = rough.mul(shortfall.high(ignored))
  correction.high(top.size() + 2 * rough_places - places - ignored)
    .add(rough, places - rough_places)
}
