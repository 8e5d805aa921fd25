part of leaps

spec fn is_table(places_of: Map<u64, u32>, division: Division, size: Int) -> Bool {
  every place in 0..size {
    places_of.get(u64(division.remainder_after(place))) is some(at) and at == place
  }
}

// A target that's some leaps and a few places on is moved back to just those few places.
proof fn lands_in_table(
  division: Division,
  from_target: Division,
  length: Int,
  stride: Int,
  leaps: Int,
  place: Int,
) {
  require 0 <= stride <= length, leaps >= 0, place >= 0, comes_back(division, length)
  require from_target == division.after(leaps * stride + place)
  claim from_target.remainder_after(leaps * (length - stride)) == division.remainder_after(place)

  carries_on(division, from_target, leaps * stride + place, leaps * (length - stride))
  repeats_after_return(division, length, leaps, place)
}

proof fn stays_in_cycle(division: Division, length: Int, place: Int) {
  require length >= 0, place >= 0, comes_back(division, length)
  claim comes_back(division.after(place), length)

  carries_on(division, division.after(place), place, length)
  repeats_after_return(division, length, 1, place)
}

// A step multiplies the power by base^length, which changes no remainder of the cycle.
proof fn powers_agree(division: Division, length: Int, place: Int) {
  require length >= 1, place >= 0, comes_back(division, length)
  claim division.remainder_after(place).power(length) % division.denominator
    == Int(division.remainder).power(length) % division.denominator

  if place > 0 {
    powers_agree(division, length, place - 1)
    repeats_after_return(division, length, 1, place - 1)
    moves_by_power(division, place - 1, length)
    step_keeps_power(
      division.remainder_after(place - 1),
      division.base,
      length,
      division.denominator,
    )
  }
}

proof fn step_keeps_power(remainder: Int, base: Int, length: Int, modulus: Int) {
  require remainder >= 0, base >= 0, length >= 1, modulus >= 1
  require remainder * base.power(length) % modulus == remainder
  claim (remainder * base % modulus).power(length) % modulus == remainder.power(length) % modulus

  modular.reduce_power(1, remainder * base, length, modulus)
  power_of_product(remainder, base, length)
}
