// Lenstra's elliptic curve method. Modulo each prime factor, a curve's points form a group of some
// random size. If that size has only small factors, a multiple of any point is the group's zero,
// whose z is then divisible by the prime.
import ./montgomery { Montgomery }

// These suit factors of 32 bits, which are the hardest. A group's size may have any factors up to
// the first bound, and one more up to `giant_steps * stride`.
const first_bound = 200
const stride = 210
const giant_steps = 30

const multipliers = smooth_multipliers()

// Returns words whose product is the least common multiple of the numbers up to the first bound.
fn smooth_multipliers() -> List<u64> {
  var words: List<u64> = [], word: u64 = 1
  for prime in u64(2)..=first_bound {
    if any divisor in u64(2)..prime { prime % divisor == 0 } { continue }

    var power = prime
    while power * prime <= first_bound { power *= prime }
    if word.checked_mul(power) is none { words.push(replace(edit word, 1)) }
    word *= power
  }

  words + [word]
}

// Tries one of Suyama's curves, which is picked by a seed of 6 or more. Returns a divisor of the
// modulus, which is 1 if it found no factor, and the modulus if it found them all.
pub fn divisor(ring: Montgomery, seed: u64) -> u64 {
  (u, v) = (ring.residue(seed * seed - 5), ring.residue(4 * seed))
  var point = Point { x: cube(ring, u), z: cube(ring, v) }
  curve = Curve {
    ring,
    above: ring.mul(cube(ring, ring.sub(v, u)), ring.add(ring.add(u, u), ring.add(u, v))),
    below: ring.mul(point.x, ring.residue(64 * seed)),
  }

  for multiplier in multipliers { point = curve.multiple(point, multiplier) }
  found = point.z.gcd(ring.modulus)
  if found > 1 { found } else { curve.gaps(point).gcd(ring.modulus) }
}

fn cube(ring: Montgomery, a: u64) -> u64 { ring.mul(ring.square(a), a) }

// The curve y^2 = x^3 + A x^2 + x, where (A + 2) / 4 is above/below.
type Curve { ring: Montgomery, above: u64, below: u64 }

// Stands for the two points at x/z, which are each other's negatives.
data Point { x: u64, z: u64 }

inline fn Curve.double(self, point: Point) -> Point {
  sum = @ring.square(@ring.add(point.x, point.z))
  difference = @ring.square(@ring.sub(point.x, point.z))
  gap = @ring.sub(sum, difference)
  scaled = @ring.mul(difference, @below)
  Point { x: @ring.mul(sum, scaled), z: @ring.mul(gap, @ring.add(scaled, @ring.mul(gap, @above))) }
}

// Without y, two points can only be added if their difference is known.
inline fn Curve.sum(self, a: Point, b: Point, difference: Point) -> Point {
  one = @ring.mul(@ring.sub(a.x, a.z), @ring.add(b.x, b.z))
  other = @ring.mul(@ring.add(a.x, a.z), @ring.sub(b.x, b.z))
  Point {
    x: @ring.mul(difference.z, @ring.square(@ring.add(one, other))),
    z: @ring.mul(difference.x, @ring.square(@ring.sub(one, other))),
  }
}

// Montgomery's ladder, which keeps two multiples that differ by the point.
fn Curve.multiple(self, point: Point, times: u64) -> Point {
  var low = point, high = @double(point)
  for bit in reverse 0..times.bit_width() - 1 {
    is_set = ((times >> bit) & 1) == 1
    (middle, doubled) = (@sum(low, high, point), @double(if is_set { high } else { low }))
    (low, high) = if is_set { (middle, doubled) } else { (doubled, middle) }
  }

  low
}

// If the point's order is i * stride ± j, those two multiples of it have the same x. This returns
// the product of the gaps between all such pairs, for the j that could make that order a prime.
fn Curve.gaps(self, point: Point) -> u64 {
  twice = @double(point)
  var babies = List<(Point, u64)>(), previous = point, baby = point
  for times in 1..stride / 2 by 2 {
    if times.gcd(stride) == 1 { babies.push((baby, @ring.mul(baby.x, baby.z))) }
    (previous, baby) = (baby, @sum(baby, twice, previous))
  }

  step = @double(baby)
  var giant = step, next = @double(step), product: u64 = 1
  for _ in 0..giant_steps {
    // Given each point's own x * z, a gap takes only one multiplication.
    giant_product = @ring.mul(giant.x, giant.z)
    for (near, near_product) in babies {
      crossed = @ring.mul(@ring.sub(giant.x, near.x), @ring.add(giant.z, near.z))
      product = @ring.mul(product, @ring.sub(crossed, @ring.sub(giant_product, near_product)))
    }

    (giant, next) = (next, @sum(next, step, giant))
  }

  product
}
