import /src/plain

test "a whole number is spelled with the digits that it's made of" (
  numbers: List<u64>,
  base: Base,
) {
  digits = [u64(1)] + numbers.map(number => number % base)
  expect spell_whole(plain.value(digits, base), base) == plain.spell(digits, base)
}

test "zeros are kept inside a number, and 0 is one digit" {
  expect spell_whole(Nat.from_u64(60).pow(40), 60) == "1" + ":0".repeat(40)
  expect spell_whole(Nat.zero(), u64(each(2, 36, 37))) == "0"
}

test "spelled digits read back one by one, in either case" (numbers: List<u64>, base: Base) {
  digits = [u64(0)] + numbers.map(number => number % base)
  text = plain.spell(digits, base)
  expect read_digits(text, base) == digits and read_digits(text.upper_ascii(), base) == digits
}
