// Multiplies long runs of limbs by the fast Fourier transform.
//
// A run of 2n limbs is taken as a complex polynomial modulo x^n - i, whose real parts are its first
// half. Each step splits a remainder modulo x^2m - w^2 into its remainders modulo x^m - w and
// x^m + w. The steps form a tree, in which node 1 is the root and node k has children 2k and
// 2k + 1.
import math { pi }
import cpu/simd512

pub const radix = 10_000.0

// With limbs of up to 5,100 and this length, Percival's bound (2003) on the rounding error of a sum
// of two products is about 0.1. So rounding always gives the exact answer.
pub const max_length = 1 << 17
pub const min_length = 64

// `add_to` writes this many limbs past a spectrum's length.
pub const spill = 8

// Each node's w.
const roots_re = root_angles().map(angle => angle.cos())
const roots_im = root_angles().map(angle => angle.sin())

// A node's children have the square roots of w and of -w. In half turns, the angles are exact.
fn root_angles() -> List<F64> {
  var half_turns: List<F64> = [0.0, 0.25]
  for node in 2..max_length / 2 {
    half_turns.push((half_turns[node / 2] - F64(node % 2)) / 2.0)
  }

  half_turns.map(angle => angle * pi)
}

// Eight complex numbers.
data Row { re: [F64; 8] = [0.0; 8], im: [F64; 8] = [0.0; 8] }

// Only the first `size` rows are in use. The rest are kept for when it's loaded again.
pub type Spectrum { rows: List<Row> = [], size: Size = 0 } where size <= rows.size

pub fn Spectrum.new() -> Spectrum { Spectrum {} }

// The length is in limbs, and a product has to fit in it.
pub fn Spectrum.load(edit self, limbs: [F32], length: Size) {
  require min_length <= length <= max_length, length.is_power_of_two(), limbs.size <= length

  @rows.grow_to(length / 16, Row {})
  @size = length / 16
  widen(limbs, edit @rows[..@size])
  split_all(edit @rows[..@size], 1)
}

pub simd fn Spectrum.multiply(edit self, other: Spectrum) {
  require other.size == @size

  simd512.enable()
  for at, edit row in @rows[..@size] { row = product(row, other.rows[at]) }
}

// Replaces x and y with ax + by and cx + dy, where the factors are a, b, c and d.
pub simd fn mix(factors: [Spectrum], edit x: Spectrum, edit y: Spectrum) {
  simd512.enable()
  size = x.size
  (a, b) = (factors[0].rows[..size], factors[1].rows[..size])
  (c, d) = (factors[2].rows[..size], factors[3].rows[..size])
  for at, edit second in y.rows[..size] {
    (one, other) = (x.rows[at], second)
    x.rows[at] = plus_product(product(a[at], one), b[at], other)
    second = plus_product(product(c[at], one), d[at], other)
  }
}

// Transforms the spectrum back, which uses it up, and adds it to these limbs. Each grows by less
// than 80,000, and is left for the caller to carry.
pub fn Spectrum.add_to(edit self, edit limbs: [F32]) {
  join_all(edit @rows[..@size], 1)
  narrow(@rows[..@size], edit limbs[..16 * @size + spill])
}

simd fn widen(limbs: [F32], edit rows: [Row]) {
  simd512.enable()
  half = 8 * rows.size
  for at, edit row in rows {
    row = Row { re: eight_at(limbs, 8 * at), im: eight_at(limbs, half + 8 * at) }
  }
}

// Any limbs past the end are 0.
inline fn eight_at(limbs: [F32], at: Size) -> [F64; 8] {
  var eight = [0.0; 8]
  if at + 8 <= limbs.size {
    for k in 0..8 { eight[k] = F64(limbs[at + k]) }
  } else if at < limbs.size {
    var last = [F32(0); 8]
    last[..limbs.size - at].copy_from(limbs[at..])
    for k in 0..8 { eight[k] = F64(last[k]) }
  }

  eight
}

simd fn narrow(rows: [Row], edit limbs: [F32]) {
  require limbs.size == 16 * rows.size + spill

  simd512.enable()
  half = 8 * rows.size
  scale = 1.0 / F64(half)
  var low = Carries {}, high = Carries {}
  for at, row in rows {
    low.add(row.re, scale, edit limbs[8 * at..8 * at + 8])
    high.add(row.im, scale, edit limbs[half + 8 * at..half + 8 * at + 8])
  }

  low.add([0.0; 8], scale, edit limbs[half..half + 8])
  high.add([0.0; 8], scale, edit limbs[2 * half..2 * half + 8])
}

// A coefficient is up to three limbs long. These are the second and third of the last eight.
type Carries { second: [F64; 8] = [0.0; 8], third: [F64; 8] = [0.0; 8] }

inline fn Carries.add(edit self, coefficients: [F64; 8], scale: F64, edit limbs: [F32]) {
  require limbs.size == 8

  var sum = [0.0; 8], second = [0.0; 8], third = [0.0; 8]
  for k in 0..8 {
    whole = round_product(coefficients[k], scale)
    above = round_product(whole, 1.0 / radix)
    third[k] = round_product(above, 1.0 / radix)
    second[k] = third[k].mul_add(-radix, above)
    sum[k] = above.mul_add(-radix, whole)
  }

  for k in 0..8 {
    sum[k] += if k < 1 { @second[(k + 7) % 8] } else { second[(k + 7) % 8] }
  }

  for k in 0..8 {
    sum[k] += if k < 2 { @third[(k + 6) % 8] } else { third[(k + 6) % 8] }
  }

  for k in 0..8 { limbs[k] += F32(sum[k]) }
  self = Carries { second, third }
}

// A float this large has no fraction, so adding it rounds any number of under 2^51.
const rounder = 6_755_399_441_055_744.0

pub inline fn round(a: F64) -> F64 { a + rounder - rounder }

pub inline fn round_product(a: F64, b: F64) -> F64 { a.mul_add(b, rounder) - rounder }

// Takes the rows through every step from this node down. Going deep first keeps them in the cache.
simd fn split_all(edit rows: [Row], node: Size) {
  simd512.enable()
  if rows.size.trailing_zeros() % 2 == 1 {
    half = rows.size / 2
    w = root(node)
    for at in 0..half {
      (rows[at], rows[half + at]) = split(rows[at], rows[half + at], w)
    }

    for child in 0..2 { split_all(edit rows.chunk(child, half), 2 * node + child) }
    return
  }

  quarter = rows.size / 4
  if quarter > 1 {
    (w, left, right) = (root(node), root(2 * node), root(2 * node + 1))
    for at in 0..quarter {
      (a, c) = split(rows[at], rows[2 * quarter + at], w)
      (b, d) = split(rows[quarter + at], rows[3 * quarter + at], w)
      (rows[at], rows[quarter + at]) = split(a, b, left)
      (rows[2 * quarter + at], rows[3 * quarter + at]) = split(c, d, right)
    }
  }

  if quarter > 4 {
    for child in 0..4 { split_all(edit rows.chunk(child, quarter), 4 * node + child) }
    return
  }

  for leaf in 0..quarter { split_leaf(edit rows.chunk(leaf, 4), quarter * node + leaf) }
}

// Undoes `split_all`, but leaves the rows multiplied by the number of complex numbers in them.
simd fn join_all(edit rows: [Row], node: Size) {
  simd512.enable()
  if rows.size.trailing_zeros() % 2 == 1 {
    half = rows.size / 2
    for child in 0..2 { join_all(edit rows.chunk(child, half), 2 * node + child) }
    w = root(node)
    for at in 0..half {
      (rows[at], rows[half + at]) = join(rows[at], rows[half + at], w)
    }

    return
  }

  quarter = rows.size / 4
  if quarter > 4 {
    for child in 0..4 { join_all(edit rows.chunk(child, quarter), 4 * node + child) }
  } else {
    for leaf in 0..quarter { join_leaf(edit rows.chunk(leaf, 4), quarter * node + leaf) }
  }

  if quarter > 1 {
    (w, left, right) = (root(node), root(2 * node), root(2 * node + 1))
    for at in 0..quarter {
      (a, b) = join(rows[at], rows[quarter + at], left)
      (c, d) = join(rows[2 * quarter + at], rows[3 * quarter + at], right)
      (rows[at], rows[2 * quarter + at]) = join(a, c, w)
      (rows[quarter + at], rows[3 * quarter + at]) = join(b, d, w)
    }
  }
}

// The last five steps, on four rows. The last three are between the lanes of a row, so each first
// zips two rows together, which puts the numbers that it pairs in the same lane.
inline fn split_leaf(edit rows: [Row], node: Size) {
  require rows.size == 4

  var (a, c) = split(rows[0], rows[2], root(node))
  var (b, d) = split(rows[1], rows[3], root(node))
  (a, b) = split(a, b, root(2 * node))
  (c, d) = split(c, d, root(2 * node + 1))
  (a, b) = split_lanes<2>(a, b, 2 * node)
  (c, d) = split_lanes<2>(c, d, 2 * node + 1)
  (a, b) = split_lanes<4>(a, b, 2 * node)
  (c, d) = split_lanes<4>(c, d, 2 * node + 1)
  (rows[0], rows[1]) = split_lanes<8>(a, b, 2 * node)
  (rows[2], rows[3]) = split_lanes<8>(c, d, 2 * node + 1)
}

inline fn join_leaf(edit rows: [Row], node: Size) {
  require rows.size == 4

  var (a, b) = join_lanes<8>(rows[0], rows[1], 2 * node)
  var (c, d) = join_lanes<8>(rows[2], rows[3], 2 * node + 1)
  (a, b) = join_lanes<4>(a, b, 2 * node)
  (c, d) = join_lanes<4>(c, d, 2 * node + 1)
  (a, b) = join_lanes<2>(a, b, 2 * node)
  (c, d) = join_lanes<2>(c, d, 2 * node + 1)
  (a, b) = join(a, b, root(2 * node))
  (c, d) = join(c, d, root(2 * node + 1))
  (rows[0], rows[2]) = join(a, c, root(node))
  (rows[1], rows[3]) = join(b, d, root(node))
}

// The step for the n nodes that are at one depth below this node.
inline fn split_lanes<n>(a: Row, b: Row, node: Size) -> (Row, Row) {
  ((low_re, high_re), (low_im, high_im)) = (zip(a.re, b.re), zip(a.im, b.im))
  split(Row { re: low_re, im: low_im }, Row { re: high_re, im: high_im }, roots<n>(n * node))
}

inline fn join_lanes<n>(a: Row, b: Row, node: Size) -> (Row, Row) {
  (low, high) = join(a, b, roots<n>(n * node))
  ((even_re, odd_re), (even_im, odd_im)) = (unzip(low.re, high.re), unzip(low.im, high.im))
  (Row { re: even_re, im: even_im }, Row { re: odd_re, im: odd_im })
}

inline fn zip(a: [F64; 8], b: [F64; 8]) -> ([F64; 8], [F64; 8]) {
  var low = [0.0; 8], high = [0.0; 8]
  for k in 0..8 {
    low[k] = if k % 2 == 0 { a[k / 2] } else { b[k / 2] }
  }

  for k in 0..8 {
    high[k] = if k % 2 == 0 { a[4 + k / 2] } else { b[4 + k / 2] }
  }

  (low, high)
}

inline fn unzip(low: [F64; 8], high: [F64; 8]) -> ([F64; 8], [F64; 8]) {
  var a = [0.0; 8], b = [0.0; 8]
  for k in 0..8 {
    a[k] = if k < 4 { low[2 * k % 8] } else { high[2 * k % 8] }
  }

  for k in 0..8 {
    b[k] = if k < 4 { low[2 * k % 8 + 1] } else { high[2 * k % 8 + 1] }
  }

  (a, b)
}

inline fn root(node: Size) -> Row { Row { re: [roots_re[node]; 8], im: [roots_im[node]; 8] } }

// The roots of n nodes in a row, over and over.
inline fn roots<n>(first: Size) -> Row {
  (re, im) = (roots_re[first..first + n], roots_im[first..first + n])
  var row = Row {}
  for k in 0..8 { (row.re[k], row.im[k]) = (re[k % n], im[k % n]) }
  row
}

// Returns a + wb and a - wb.
inline fn split(a: Row, b: Row, w: Row) -> (Row, Row) {
  sum = plus_product(a, w, b)
  var difference = Row {}
  for k in 0..8 {
    difference.re[k] = a.re[k].mul_add(2.0, -sum.re[k])
    difference.im[k] = a.im[k].mul_add(2.0, -sum.im[k])
  }

  (sum, difference)
}

// Returns a + b and (a - b) / w.
inline fn join(a: Row, b: Row, w: Row) -> (Row, Row) {
  var sum = Row {}, turned = Row {}
  for k in 0..8 {
    (sum.re[k], sum.im[k]) = (a.re[k] + b.re[k], a.im[k] + b.im[k])
    (re, im) = (a.re[k] - b.re[k], a.im[k] - b.im[k])
    turned.re[k] = re.mul_add(w.re[k], im * w.im[k])
    turned.im[k] = im.mul_add(w.re[k], -(re * w.im[k]))
  }

  (sum, turned)
}

inline fn product(a: Row, b: Row) -> Row {
  var row = Row {}
  for k in 0..8 {
    row.re[k] = a.re[k].mul_add(b.re[k], -(a.im[k] * b.im[k]))
    row.im[k] = a.re[k].mul_add(b.im[k], a.im[k] * b.re[k])
  }

  row
}

// Returns start + ab.
inline fn plus_product(start: Row, a: Row, b: Row) -> Row {
  var row = Row {}
  for k in 0..8 {
    row.re[k] = a.re[k].mul_add(b.re[k], (-a.im[k]).mul_add(b.im[k], start.re[k]))
    row.im[k] = a.re[k].mul_add(b.im[k], a.im[k].mul_add(b.re[k], start.im[k]))
  }

  row
}
