// Long division, and jumping ahead in it.
import big { Nat }
import ./arithmetic_spec { digits_split }
import ./modular { FixedFactor, Positive, mul_mod, pow_mod }

part proofs/division

pub type Base = u64 where it >= 2

// A long division that's under way. The digits still to come are those of remainder/denominator.
pub data Division { remainder: u64, denominator: Positive, base: Base }
  where remainder < denominator

// Ordinary long division, a digit at a time, which the faster code is measured against.
pub spec fn Division.remainder_after(self, places: Int) -> Int {
  claim 0 <= result < @denominator

  if places <= 0 { @remainder } else { @remainder_after(places - 1) * @base % @denominator }
}

// Place 1 is the first after the point.
pub spec fn Division.digit_at(self, place: Int) -> Int {
  @remainder_after(place - 1) * @base / @denominator
}

// The long division as it stands after this many digits.
pub spec fn Division.after(self, places: Int) -> Division {
  Division { ..self, remainder: u64(@remainder_after(places)) }
}

// Returns the division as it will be after this many more digits, without working them out.
pub fn Division.skip(self, places: u64) -> Division {
  claim result.remainder == @remainder_after(places)
  claim result.denominator == @denominator and result.base == @base

  proof remainder_by_power(self, places)
  scale = pow_mod(@base, places, @denominator)
  Division { ..self, remainder: mul_mod(@remainder, scale, @denominator) }
}

// The same as `skip`, for a distance of any size.
pub fn Division.skip_far(self, places: Nat) -> Division {
  claim result.remainder == @remainder_after(places.value())
  claim result.denominator == @denominator and result.base == @base

  proof remainder_by_power(self, places.value())
  prove every n in 0..=places.value() { big.power(@base, n) == Int(@base).power(n) }
  power = big.pow_mod(Nat.from_u64(@base), places, Nat.from_u64(@denominator))
  scale = power?.to_u64() else panic("no distance that fits in memory is too far")
  Division { ..self, remainder: mul_mod(@remainder, scale, @denominator) }
}

pub spec fn is_jump(jump: FixedFactor, base: Int, places: Int) -> Bool {
  jump.factor == base.power(places) % jump.modulus
}

// What a remainder is multiplied by to move this many places on.
pub fn jump(division: Division, places: u64) -> FixedFactor {
  claim is_jump(result, division.base, places) and result.modulus == division.denominator

  FixedFactor(pow_mod(division.base, places, division.denominator), division.denominator)
}
