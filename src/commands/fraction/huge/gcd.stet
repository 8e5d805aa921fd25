// The greatest common divisor of huge integers. The time is little more than linear up to a few
// million digits, and then tends to their square, since a pass's matrix has to fit in a transform.
//
// The steps that take n limbs off a pair depend only on its top 2n limbs. So they're found from
// those, in two halves, and applied to the rest as one matrix.
import /src/arithmetic/rational
import ./fourier
import ./huge { Huge }
import ./huge_division { divide }
import ./lehmer
import ./pairs { Matrix, Multiplier, Pair }
import ./residues { Residues }

// A budget is a number of limbs to take off. Lehmer's method takes this one, and the others are it
// times powers of two. It's a little under one itself, so that products just fit their transforms.
const least_budget = lehmer.max_size / 2 - 8

// The top of a pair has this many limbs to spare, so that the ones below it don't matter.
const guard_limbs = 4

// A fault in a step would most likely lose a common factor, which no later division would notice.
// So each pass is checked to leave sums of multiples of the two numbers, which keep every one.
pub fn gcd(take a: Huge, take b: Huge) -> Huge {
  var pair = Pair { first: a, second: b }, multiplier = Multiplier()
  var residues = Residues.of(pair)
  while pair.smaller_size() > 0 {
    size = pair.larger_size()
    if size <= lehmer.max_size {
      return Huge.from_nat(rational.euclid(pair.first.magnitude(), pair.second.magnitude()))
    }

    // A larger share would save passes, but its transforms would miss the cache.
    var budget = least_budget
    while 16 * budget <= size and 4 * budget <= fourier.max_length { budget *= 2 }
    steps = shrink_top(edit pair, budget, edit multiplier) else divide_once(edit pair)
    residues = residues.after(steps)
    if Residues.of(pair) != residues { panic("a pass of the gcd does what its matrix says") }
  }

  last = if pair.first.is_zero() { pair.second } else { pair.first }
  if last.is_negative() { Huge.zero().sub(last) } else { last }
}

// Takes nearly `budget` limbs off the smaller number, or more if it's left much the smaller.
// Returns the matrix that does so, or none if there was nothing to do.
fn shrink(edit pair: Pair, budget: Size, edit multiplier: Multiplier) -> Matrix? {
  floor = pair.larger_size() - budget
  var total: Matrix? = none
  while pair.smaller_size() > floor + budget / 16 + guard_limbs {
    found = if budget <= least_budget {
      lehmer.shrink(edit pair, floor)
    } else {
      shrink_top(edit pair, min(budget / 2, pair.larger_size() - floor), edit multiplier)
    }

    is_loaded = budget > least_budget and found is not none
    steps = found else divide_once(edit pair)
    if total is some(earlier) {
      if not is_loaded { multiplier.load(steps, earlier.size()) }
      total = multiplier.after(earlier)
    } else {
      total = steps
    }
  }

  total
}

// Shrinks the pair by way of its top alone. It leaves the multiplier loaded with any matrix found.
fn shrink_top(edit pair: Pair, budget: Size, edit multiplier: Multiplier) -> Matrix? {
  place = max(pair.larger_size() - 2 * budget - guard_limbs, 0)
  var top = pair.high(place)
  matrix = try shrink(edit top, budget, edit multiplier)
  multiplier.load(matrix, max(place, budget))
  pair = multiplier.apply(pair, place, top)
  matrix
}

// Takes one of Euclid's steps, whatever the size of its quotient.
fn divide_once(edit pair: Pair) -> Matrix {
  is_swapped = pair.first.size() < pair.second.size()
  if is_swapped { swap(edit pair.first, edit pair.second) }

  found = divide(pair.first, pair.second)
  pair.first = replace(edit pair.second, found.remainder)
  of_dividend = Pair { first: Huge.zero(), second: Huge.one() }
  of_divisor = Pair { first: Huge.one(), second: Huge.zero().sub(found.quotient) }
  if is_swapped {
    Matrix { left: of_divisor, right: of_dividend }
  } else {
    Matrix { left: of_dividend, right: of_divisor }
  }
}
