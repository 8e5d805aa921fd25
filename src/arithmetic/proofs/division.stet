part of division

pub proof fn remainder_by_power(division: Division, places: Int) {
  require places >= 0

  spec scale = Int(division.base).power(places)
  claim division.remainder_after(places) == division.remainder * scale % division.denominator
  claim division.remainder_after(places)
    == division.remainder * (scale % division.denominator) % division.denominator

  if places > 0 { remainder_by_power(division, places - 1) }
}

// The digits to come depend on nothing but the remainder.
pub proof fn carries_on(division: Division, later: Division, places: Int, more: Int) {
  require places >= 0, more >= 0, later.remainder == division.remainder_after(places)
  require later.denominator == division.denominator, later.base == division.base
  claim later.remainder_after(more) == division.remainder_after(places + more)

  if more > 0 { carries_on(division, later, places, more - 1) }
}

pub proof fn same_from_here(division: Division, one: Int, other: Int, more: Int) {
  require one >= 0, other >= 0, more >= 0
  require division.remainder_after(one) == division.remainder_after(other)
  claim division.remainder_after(one + more) == division.remainder_after(other + more)

  if more > 0 { same_from_here(division, one, other, more - 1) }
}

pub proof fn moves_by_power(division: Division, place: Int, more: Int) {
  require place >= 0, more >= 0
  claim division.remainder_after(place + more)
    == division.remainder_after(place) * Int(division.base).power(more) % division.denominator

  later = Division { ..division, remainder: u64(division.remainder_after(place)) }
  remainder_by_power(later, more)
}

// The digits that one step by a power of the base gives are that word's own, from the highest down.
pub proof fn digit_of_word(division: Division, place: Int, count: Int, at: Int) {
  spec base = Int(division.base)
  spec word = division.remainder_after(place) * base.power(count) / division.denominator

  require place >= 0, 0 <= at < count

  claim word / base.power(count - 1 - at) % base == division.digit_at(place + at + 1)

  remainder = division.remainder_after(place)
  power_of_sum(base, at + 1, count - 1 - at)
  digits_split(remainder, division.denominator, base.power(at + 1), base.power(count - 1 - at))
  digits_split(remainder, division.denominator, base.power(at), base)
  moves_by_power(division, place, at)
}

pub proof fn jump_lands(division: Division, jump: FixedFactor, place: Int, places: Int) {
  require place >= 0, places >= 0
  require is_jump(jump, division.base, places), jump.modulus == division.denominator
  claim division.remainder_after(place) * jump.factor % jump.modulus
    == division.remainder_after(place + places)

  moves_by_power(division, place, places)
}
