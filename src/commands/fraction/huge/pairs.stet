// The two numbers of Euclid's algorithm, and the matrices that take many of its steps at once.
import ./fourier { Spectrum }
import ./huge { Huge }

pub data Pair { first: Huge, second: Huge }

pub fn Pair.larger_size(self) -> Size { max(@first.size(), @second.size()) }

pub fn Pair.smaller_size(self) -> Size { min(@first.size(), @second.size()) }

pub fn Pair.high(self, place: Size) -> Pair {
  Pair { first: @first.high(place), second: @second.high(place) }
}

// Its determinant is always 1 or -1, so it never changes a pair's gcd. The columns are what it
// turns (1, 0) and (0, 1) into.
pub data Matrix { left: Pair, right: Pair }

pub fn Matrix.size(self) -> Size { max(@left.larger_size(), @right.larger_size()) }

// Multiplies pairs by the matrix that it was last loaded with. One serves a whole gcd, so that its
// memory is only allocated once.
pub type Multiplier {
  size: Size = 0,
  length: Size = 0,
  factors: List<Spectrum> = List.filled(4, Spectrum()),
  x: Spectrum = Spectrum(),
  y: Spectrum = Spectrum(),
}

pub fn Multiplier.new() -> Multiplier { Multiplier {} }

// `pair_size` is the size of the longest pair that it's meant for. A longer one could take so many
// parts that their sums in one limb would no longer be exact.
pub fn Multiplier.load(edit self, matrix: Matrix, pair_size: Size) {
  Matrix { left, right } = matrix
  @size = matrix.size()
  @length = huge.transform_length(@size, pair_size)
  @factors[0].load(left.first.limbs, @length)
  @factors[1].load(right.first.limbs, @length)
  @factors[2].load(left.second.limbs, @length)
  @factors[3].load(right.second.limbs, @length)
}

// Returns the matrix that does what the earlier one does, and then what this one does.
pub fn Multiplier.after(edit self, earlier: Matrix) -> Matrix {
  none_above = Pair { first: Huge.zero(), second: Huge.zero() }
  Matrix {
    left: @apply(earlier.left, earlier.left.larger_size(), none_above),
    right: @apply(earlier.right, earlier.right.larger_size(), none_above),
  }
}

// Multiplies a pair, given that its limbs from `place` up are known to turn into `above`.
pub fn Multiplier.apply(edit self, pair: Pair, place: Size, above: Pair) -> Pair {
  var first = @limbs_above(above.first, place), second = @limbs_above(above.second, place)
  part_size = @length - @size + 1
  for at in 0..place by part_size {
    end = min(at + part_size, place)
    @x.load(pair.first.limbs_between(at, end), @length)
    @y.load(pair.second.limbs_between(at, end), @length)
    fourier.mix(@factors, edit @x, edit @y)
    @x.add_to(edit first[at..])
    @y.add_to(edit second[at..])
  }

  size = place + max(@size + 1, above.larger_size())
  first.truncate(size)
  second.truncate(size)
  Pair { first: Huge.from_uncarried(first), second: Huge.from_uncarried(second) }
}

// Returns the number's limbs moved up to this place, with room to add the products.
fn Multiplier.limbs_above(self, number: Huge, place: Size) -> List<F32> {
  var limbs = List.filled(place + max(@length, number.size()) + 2 * fourier.spill, F32(0))
  limbs[place..place + number.size()].copy_from(number.limbs)
  limbs
}
