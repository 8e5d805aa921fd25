import big { Integer }
import random
import tasks
import /src/plain

test "digits are read and written back" (bytes: List<u8>) {
  digits = plain.awkward_digits(bytes)
  expect Huge.from_digits(digits).digits() == plain.integer(digits).decimal()
}

test "sums and products match the library's" (first: List<u8>, second: List<u8>, place: u8) {
  (a, b) = (plain.awkward_digits(first), plain.awkward_digits(second))
  (x, y) = (Huge.from_digits(a), Huge.from_digits(b))
  (left, right) = (plain.integer(a), plain.integer(b))
  expect plain.signed(x.sub(y).mul(y)) == left.sub(right).mul(right)
  expect plain.signed(x.add(y, place)) == left.add(right.mul(Integer.from_int(10_000).pow(place)))
  expect plain.signed(x.low(place).add(x.high(place), place)) == left
}

test "products of every length up to 4,096 limbs match the library's" {
  ratio = each(1, 3)
  for size in [1, 31, 32, 33, 64, 100, 250, 500, 1000, 2048] {
    (a, b) = (plain.random_digits(4 * size, 1), plain.random_digits(4 * size * ratio, 2))
    product = Huge.from_digits(a).mul(Huge.from_digits(b))
    expect plain.signed(product) == plain.integer(a).mul(plain.integer(b))
  }
}

// Limbs that are all as large as they can be give the most rounding. Since 9,999 times such a
// number is 5,000 times a run of nines, its square is easy to check.
test "the longest transform is exact, and so is a product that's too long for it" {
  size = fourier.max_length / 2 + each(0, 5)
  fives = Huge { limbs: List.filled(size, F32(5000)) }
  square = fives.mul(fives).mul(Huge.from_digits("99980001"))
  nines_squared =
    Huge.one().add(Huge.one(), 2 * size).sub(Huge.zero().add(Huge.from_digits("2"), size))
  expect square.sub(nines_squared.mul(Huge.from_digits("25000000"))).is_zero()
}

test "a power of ten adds zeros" (bytes: List<u8>, exponent: u8) {
  digits = plain.awkward_digits(bytes)
  expect plain.signed(Huge.from_digits(digits).mul(Huge.power_of_ten(exponent)))
    == plain.integer(digits + "0".repeat(exponent))
}

test "every limb of up to a million is carried exactly, and comes into range" {
  var limbs = List<F32>()
  for limb in -1_000_000..=1_000_000 { limbs += [F32(limb), 0.0] }
  expect carry(edit limbs)
  expect every i in 0..2_000_001 {
    (kept, carried) = (limbs[2 * i], limbs[2 * i + 1])
    F64(carried) * 10_000.0 + F64(kept) == F64(i - 1_000_000)
      and carried == carried.round()
      and kept.abs() <= 5000.0
      and carried.abs() <= 100.0
  }
}

test "a limb that one carry leaves out of range is noticed, in any lane" {
  var limbs = List.filled(40, F32(0))
  at = each(0..39)
  limbs[at] = F32(each(51_010_000, -51_010_000))
  expect not carry(edit limbs)
}

// A part that's all zeros takes no transform, which keeps this quick.
test "a product that's many transforms long isn't held many times over" {
  place = 16 * fourier.max_length
  number = Huge.one().add(Huge.from_digits("2345"), place)
  square = tasks.isolated(limits: tasks.Limits { memory: 100 << 20 }, () => number.mul(number))
  zeros = "0".repeat(limb_digits * place - 4)
  expect square.digits() == "5499025{zeros}4690{zeros}0001"
}

type Operation = sum | difference | product | spelling

fn size_of(operation: Operation, a: Huge, b: Huge) -> Size {
  match operation {
    :sum => a.add(b).size()
    :difference => a.sub(b).size()
    :product => a.mul(b).size()
    :spelling => a.digits().size
  }
}

// The limbs' signs and places are drawn, but few of them aren't 0.
fn long_sparse(edit rng: random.Rng) -> Huge {
  size = fourier.max_length * (12 + rng.below(8))
  var number = Huge.zero()
  for place in [rng.below(size), size] {
    number = number.add(Huge.from_float(F64(rng.below(1 << 30) - (1 << 29))), place)
  }

  number
}

test "arithmetic takes memory in proportion to its numbers, however long they are" {
  var rng = random.new(u64(each(0..12)))
  (a, b) = (long_sparse(edit rng), long_sparse(edit rng))
  limits = tasks.Limits { memory: 20 * (a.size() + b.size()) }
  for operation in Operation.all {
    expect tasks.isolated(limits: limits, () => size_of(operation, a, b)) succeeds
  }
}
