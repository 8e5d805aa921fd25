// Lehmer's method: it finds several of Euclid's steps from a pair's leading digits, and then
// applies them to the whole pair at once.
//
// Here a limb is a float that holds 8 digits. A step's factors for one number add up to at most
// `max_factors`, so with one carry a limb stays below 84 million, and a sum of products is exact.
import cpu/simd512
import ./fourier { round_product }
import ./huge { Huge }
import ./pairs { Matrix, Pair }

const radix = 100_000_000.0
const max_factors = 40_000_000.0

// The largest pair that this takes, in a Huge's limbs.
pub const max_size = 512

// Two numbers, with zeros above them. Now and then `size` counts one limb that's 0 in both.
type Wide { first: [F64; capacity], second: [F64; capacity], size: WideSize }

const capacity = max_size / 2 + 16

// A row of 8 has to fit above it, to take the carries.
type WideSize = Int where 0 <= it <= capacity - 8

// Takes steps until the pair is nearly down to `floor` limbs, or it meets a quotient that's too
// large. Returns the matrix of those steps, or none if it took none.
pub simd fn shrink(edit pair: Pair, floor: Size) -> Matrix? {
  require pair.larger_size() <= max_size + 8, floor >= 4

  simd512.enable()
  var numbers = Wide.of(pair.first.limbs, pair.second.limbs)
  var left = Wide.of([1.0], []), right = Wide.of([], [1.0]), has_stepped = false
  while 2 * numbers.size > floor + 3 {
    steps = find_steps(leading(numbers.first, numbers.size), leading(numbers.second, numbers.size))
      else break
    numbers.apply(steps)
    left.apply(steps)
    right.apply(steps)
    has_stepped = true
  }

  if not has_stepped { return none }

  pair = numbers.pair()
  Matrix { left: left.pair(), right: right.pair() }
}

inline fn leading(limbs: [F64], size: Size) -> F64 {
  high = limbs[size - 1].mul_add(radix, limbs[size - 2])
  high.mul_add(radix, limbs[size - 4].mul_add(1.0 / radix, limbs[size - 3]))
}

// One of the numbers in Euclid's algorithm, as a sum of multiples of the first two.
data Sum { value: F64, firsts: F64, seconds: F64 }

// Runs Euclid's algorithm with the nearest quotients, which takes fewer steps. Rounding errors can
// only make those steps less useful, since any whole quotient keeps the gcd.
inline fn find_steps(first: F64, second: F64) -> (Sum, Sum)? {
  var larger = Sum { value: first, firsts: 1.0, seconds: 0.0 }
  var smaller = Sum { value: second, firsts: 0.0, seconds: 1.0 }
  if first.abs() < second.abs() { (larger, smaller) = (smaller, larger) }

  var has_stepped = false
  loop {
    times = -fourier.round(larger.value / smaller.value)
    next = Sum {
      value: times.mul_add(smaller.value, larger.value),
      firsts: times.mul_add(smaller.firsts, larger.firsts),
      seconds: times.mul_add(smaller.seconds, larger.seconds),
    }

    // This also stops after dividing by 0, which leaves no numbers to compare.
    if not (next.firsts.abs() + next.seconds.abs() <= max_factors) { break }
    (larger, smaller, has_stepped) = (smaller, next, true)
  }

  if has_stepped { (larger, smaller) } else { none }
}

inline fn Wide.apply(edit self, steps: (Sum, Sum)) {
  var first_carries = [0.0; 8], second_carries = [0.0; 8]
  for row in 0..@size / 8 + 1 {
    var x = [0.0; 8], y = [0.0; 8]
    for k in 0..8 { (x[k], y[k]) = (@first[8 * row + k], @second[8 * row + k]) }
    combine(steps.0, x, y, edit first_carries, edit @first[8 * row..8 * row + 8])
    combine(steps.1, x, y, edit second_carries, edit @second[8 * row..8 * row + 8])
  }

  // The larger number changes by less than a limb's worth, and no branch could predict the size.
  @size = @size + Int(@has_limb(@size)) - Int(not (@has_limb(@size) | @has_limb(@size - 1)))
}

inline fn Wide.has_limb(self, at: Size) -> Bool { (@first[at] != 0.0) | (@second[at] != 0.0) }

// `earlier` has the carries of the row below, and then of this one.
inline fn combine(sum: Sum, x: [F64; 8], y: [F64; 8], edit earlier: [F64; 8], edit limbs: [F64]) {
  require limbs.size == 8

  var kept = [0.0; 8], carried = [0.0; 8]
  for k in 0..8 {
    whole = x[k].mul_add(sum.firsts, y[k] * sum.seconds)
    carried[k] = round_product(whole, 1.0 / radix)
    kept[k] = carried[k].mul_add(-radix, whole)
  }

  for k in 0..8 {
    kept[k] += if k == 0 { earlier[7] } else { carried[(k + 7) % 8] }
  }

  for k in 0..8 { limbs[k] = kept[k] }
  earlier = carried
}

inline fn Wide.of(first: [F32], second: [F32]) -> Wide {
  var wide = Wide {
    first: [0.0; capacity],
    second: [0.0; capacity],
    size: max(first.size, second.size).ceil_div(2),
  }

  widen(first, edit wide.first)
  widen(second, edit wide.second)
  wide
}

simd fn widen(limbs: [F32], edit wide: [F64]) {
  for at, edit limb in wide[..limbs.size / 2] {
    limb = F64(limbs[2 * at + 1]).mul_add(fourier.radix, F64(limbs[2 * at]))
  }

  if limbs.size % 2 == 1 { wide[limbs.size / 2] = F64(limbs[limbs.size - 1]) }
}

fn Wide.pair(self) -> Pair {
  Pair { first: narrow(@first[..@size]), second: narrow(@second[..@size]) }
}

simd fn narrow(wide: [F64]) -> Huge {
  var limbs = List.filled(2 * wide.size + 16, F32(0))
  for at, limb in wide {
    above = round_product(limb, 1.0 / fourier.radix)
    limbs[2 * at] = F32(above.mul_add(-fourier.radix, limb))
    limbs[2 * at + 1] = F32(above)
  }

  limbs.truncate(2 * wide.size)
  Huge.from_uncarried(limbs)
}
