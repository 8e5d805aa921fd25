import big { Integer }
import /src/plain

test "a residue is the library's remainder" (bytes: List<u8>, times: u8, is_negative: Bool) {
  magnitude = Huge.from_digits(plain.awkward_digits(bytes).repeat(times % 32))
  number = if is_negative { Huge.zero().sub(magnitude) } else { magnitude }
  expect plain.signed(number).div_rem_floor(Integer.from_int(Int(prime)))?.remainder
    == Integer.from_int(Int(residue(number)))
}

expect (row_limbs * 10_000).checked_mul(Int(prime)) is not none

test "a step that's off by one in any limb is noticed" {
  (a, b) =
    (Huge.from_digits(plain.random_digits(5000, 1)), Huge.from_digits(plain.random_digits(4000, 2)))
  times = Huge.from_digits(plain.random_digits(900, 3))
  matrix = Matrix {
    left: Pair { first: Huge.zero(), second: Huge.one() },
    right: Pair { first: Huge.one(), second: Huge.zero().sub(times) },
  }

  expected = Residues.of(Pair { first: a, second: b }).after(matrix)
  left = a.sub(b.mul(times))
  expect Residues.of(Pair { first: b, second: left }) == expected
  for place in 0..=left.size() {
    expect Residues.of(Pair { first: b, second: left.add(Huge.one(), place) }) != expected
    expect Residues.of(Pair { first: b.add(Huge.one(), place), second: left }) != expected
  }
}
