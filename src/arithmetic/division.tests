import /src/plain

test "a jump lands where long division does" (
  numerator: u64,
  denominator: Positive,
  base: Base,
  places: u8,
) {
  start = plain.division(numerator, denominator, base)
  var state = copy start
  for _ in 0..places { _ = plain.next_digit(edit state) }
  expect start.skip(places) == state
  expect start.skip_far(Nat.from_u64(places)) == state
}

test "a googol places into a seventh" {
  seventh = Division { remainder: 1, denominator: 7, base: 10 }
  expect seventh.skip_far(Nat.from_u64(10).pow(100)).remainder == 4
}
