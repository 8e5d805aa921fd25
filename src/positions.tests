test "a position is spelled as the sum that it is" (limbs: List<u64>, offsets: List<u64>) {
  from = Nat.from_limbs(limbs)
  var positions = Positions(from)
  for offset in offsets {
    var text = ""
    positions.spell(offset, edit text)
    expect text == from.add(Nat.from_u64(offset)).decimal()
  }
}

test "a carry reaches the head" {
  nines = each(17, 18, 19, 40)
  var positions = Positions(Nat.parse_decimal("9".repeat(nines)) else panic("they're digits"))
  var text = ""
  positions.spell(0, edit text)
  positions.spell(1, edit text)
  expect text == "9".repeat(nines) + "1" + "0".repeat(nines)
}
