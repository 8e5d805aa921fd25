import sim

test "a position is spelled as the sum that it is" (limbs: List<u64>, offsets: List<u64>) {
  from = Nat.from_limbs(limbs)
  var positions = Positions(from)
  for offset in offsets {
    var text = ""
    positions.spell(offset, edit text)
    expect text == from.add(Nat.from_u64(offset)).decimal()
  }
}

test "a carry reaches the head" {
  nines = each(17, 18, 19, 40)
  var positions = Positions(Nat.parse_decimal("9".repeat(nines)) else panic("they're digits"))
  var text = ""
  positions.spell(0, edit text)
  positions.spell(1, edit text)
  expect text == "9".repeat(nines) + "1" + "0".repeat(nines)
}

// Spelling a huge number takes many times the memory of its figures. There's room for that before a
// search starts, but not on top of what the search has taken.
test "a position takes no memory but its line's, wherever it is" (
  limbs: List<u64>,
  offsets: List<u64>,
) {
  var positions = Positions(Nat.from_limbs(limbs + List.filled(200, u64.max_value())))
  for offset in offsets {
    var text = ""
    allocated = sim.bytes_allocated(() => positions.spell(offset, edit text))
    expect allocated <= text.size + 500
  }
}
