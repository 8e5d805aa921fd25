import /src/plain

fn check(number: Huge, divisor: Huge) {
  found = divide(number, divisor)
  (remainder, whole) = (plain.signed(found.remainder), plain.signed(divisor))
  expect plain.signed(found.quotient).mul(whole).add(remainder) == plain.signed(number)
  expect remainder.abs().mul_int(100).compare(whole.abs().mul_int(53)) <= 0
}

test "the remainder is about half of the divisor at most" (first: List<u8>, second: List<u8>) {
  a = Huge.from_digits(plain.awkward_digits(first))
  b = Huge.from_digits(plain.awkward_digits(second)).add(Huge.one())
  check(a, b)
  check(a.mul(a).mul(b), Huge.zero().sub(b))
}

test "long numbers, whose quotients take one part or several" {
  number = Huge.from_digits(plain.random_digits(20_000, 1))
  for digits in [1, 4, 5, 30, 3999, 4001, 9000, 12_000, 19_999, 20_000, 20_010] {
    for leading in ["1", "5001", "4999"] {
      check(number, Huge.from_digits(leading + plain.random_digits(digits - 1, 2)))
    }
  }
}
