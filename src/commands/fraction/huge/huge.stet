// Integers of millions of digits. They're kept in decimal, so that printing one takes no
// arithmetic.
import big { Nat }
import parallel
import system
import cpu/simd512
import ./fourier { Spectrum }

// A limb is a whole number that stands for 4 digits, with the lowest first and no zeros on top.
// Limbs have signs, and may be up to 5,100 either way. That slack means that a carry never travels
// past the next limb, so vectors can do it. The top limb still outweighs all the rest.
pub type Huge { pub readonly limbs: List<F32> = [] }
  // The transform's bound on rounding depends on this.
  claim every limb in @limbs { limb.abs() <= max_limb }

pub const limb_digits = 4

const max_limb: F32 = 5100.0

// A longer factor doesn't fit in a transform, and is taken a part at a time.
const max_factor_size = fourier.max_length / 2

// Takes limbs of up to a million either way.
pub fn Huge.from_uncarried(take limbs: List<F32>) -> Huge {
  if not carry(edit limbs) { panic("one carry brings every limb into range") }
  limbs.truncate(significant_size(limbs))
  Huge { limbs }
}

// Returns whether that was enough to bring every limb into range.
fn carry(edit limbs: List<F32>) -> Bool {
  claim if result {
    every limb in limbs { limb.abs() <= max_limb }
  }

  limbs.grow_to((limbs.size + 1).round_up(16), 0.0)
  carry_rows(edit limbs)
}

simd fn carry_rows(edit limbs: [F32]) -> Bool {
  proved require limbs.size % 16 == 0
  claim if result {
    every limb in limbs { limb.abs() <= max_limb }
  }

  simd512.enable()
  var earlier = [F32(0); 16], strays = [u32(0); 16]
  for row in 0..limbs.size / 16 {
    invariant every i in 0..16 * row { strays[i % 16] != 0 or limbs[i].abs() <= max_limb }

    var kept = [F32(0); 16], carried = [F32(0); 16]
    for k in 0..16 {
      // A float this large has no fraction, so this rounds.
      carried[k] = limbs[16 * row + k].mul_add(0.0001, 12_582_912.0) - 12_582_912.0
      kept[k] = carried[k].mul_add(-10_000.0, limbs[16 * row + k])
    }

    for k in 0..16 {
      kept[k] += if k == 0 { earlier[15] } else { carried[(k + 15) % 16] }
    }

    for k in 0..16 { limbs[16 * row + k] = kept[k] }
    for k in 0..16 {
      strays[k] = if kept[k].abs() <= max_limb { strays[k] } else { 1 }
    }

    earlier = carried
  }

  strays.all(stray => stray == 0)
}

fn significant_size(limbs: [F32]) -> Size {
  (limbs.find_last_where(limb => limb != 0.0) else -1) + 1
}

pub fn Huge.zero() -> Huge { Huge {} }

pub fn Huge.one() -> Huge { Huge { limbs: [1.0] } }

pub fn Huge.power_of_ten(exponent: Size) -> Huge {
  var limbs = List.filled(exponent / limb_digits + 1, F32(0))
  limbs[exponent / limb_digits] = [F32(1), 10.0, 100.0, 1000.0][exponent % limb_digits]
  Huge { limbs }
}

// Takes a whole number of under 2^53.
pub fn Huge.from_float(number: F64) -> Huge {
  var limbs = List<F32>(), left = number
  while left != 0.0 {
    above = fourier.round_product(left, 1.0 / fourier.radix)
    limbs.push(F32(above.mul_add(-fourier.radix, left)))
    left = above
  }

  Huge.from_uncarried(limbs)
}

// Takes only the digits 0 to 9.
pub fn Huge.from_digits(digits: [u8]) -> Huge {
  var limbs = List.filled(digits.size / limb_digits + 16, F32(0))
  for at in 0..digits.size / limb_digits {
    four = digits.load_le32(digits.size - limb_digits * (at + 1)) - 0x3030_3030
    pairs = (four * 10 + (four >> 8)) & 0x00ff_00ff
    limbs[at] = F32((pairs & 0xff) * 100 + (pairs >> 16))
  }

  for digit in digits[..digits.size % limb_digits] {
    limbs[digits.size / limb_digits] = limbs[digits.size / limb_digits] * 10.0 + F32(digit - '0')
  }

  Huge.from_uncarried(limbs)
}

pub fn Huge.from_nat(number: Nat) -> Huge { Huge.from_digits(number.decimal()) }

pub fn Huge.magnitude(self) -> Nat {
  Nat.parse_decimal(@digits(), system.no_limit) else panic("they're decimal digits")
}

// The decimal digits of the magnitude.
pub fn Huge.digits(self) -> Text {
  sign: F32 = if @is_negative() { -1.0 } else { 1.0 }
  var text = List.filled(limb_digits * max(@size(), 1), u8('0')), borrow = 0
  for at, limb in @limbs {
    value = ((limb * sign).to_int() else panic("a limb is a whole number")) - borrow
    borrow = Int(value < 0)
    text.store_le32(text.size - limb_digits * (at + 1), four_digits(u32(value + 10_000 * borrow)))
  }

  text.remove_range(0, min(text.skip(0, "0"), text.size - 1))
  text.into_text() else panic("digits are ASCII")
}

// Has the first digit in the lowest byte.
inline fn four_digits(value: u32) -> u32 {
  require value < 10_000

  pairs = (value / 100) | ((value % 100) << 16)
  tens = ((pairs * 103) >> 10) & 0x000f_000f
  tens | ((pairs - tens * 10) << 8) | 0x3030_3030
}

pub fn Huge.size(self) -> Size { @limbs.size }

pub fn Huge.is_zero(self) -> Bool { @limbs.is_empty() }

pub fn Huge.is_one(self) -> Bool { @limbs is [limb] and limb == 1.0 }

pub fn Huge.is_negative(self) -> Bool { @limbs.last() is some(top) and top < 0.0 }

// The limbs from this place up. That's within 0.52 of the number over 10,000^place.
pub fn Huge.high(self, place: Size) -> Huge { Huge { limbs: @limbs[min(place, @size())..].list() } }

// The limbs in this range, apart from any zeros above the top.
pub fn Huge.limbs_between(self, from: Size, to: Size) -> [F32] {
  @limbs[min(from, @size())..min(to, @size())]
}

// What `high` leaves out.
pub fn Huge.low(self, place: Size) -> Huge {
  limbs = @limbs.first_items(place)
  Huge { limbs: limbs[..significant_size(limbs)].list() }
}

// Returns this plus the other times 10,000^place.
pub fn Huge.add(take self, other: Huge, place: Size = 0) -> Huge { @add_times(other, 1.0, place) }

pub fn Huge.sub(take self, other: Huge) -> Huge { @add_times(other, -1.0, 0) }

fn Huge.add_times(take self, other: Huge, factor: F32, place: Size) -> Huge {
  if other.is_zero() { return self }
  Huge.from_uncarried(add_limbs(take @limbs, other, factor, place))
}

simd fn add_limbs(take limbs: List<F32>, other: Huge, factor: F32, place: Size) -> List<F32> {
  limbs.grow_to(place + other.size(), 0.0)
  for at, edit limb in limbs[place..place + other.size()] { limb += factor * other.limbs[at] }
  limbs
}

pub fn Huge.mul(self, other: Huge) -> Huge {
  if @is_zero() or other.is_zero() { return Huge {} }
  if @is_one() { return copy other }
  if @is_round() {
    // The limbs reach 5 million, which takes a second carry.
    var limbs = add_limbs([], other, @limbs[@size() - 1], @size() - 1)
    _ = carry(edit limbs)
    return Huge.from_uncarried(limbs)
  }

  if @size() > other.size() or other.is_round() { return other.mul(self) }
  if @size() > max_factor_size {
    var total = Huge.zero()
    for at in 0..@size() by max_factor_size {
      total = total.add(@high(at).low(max_factor_size).mul(other), at)
    }

    return total
  }

  length = transform_length(@size(), other.size())
  var factor = Spectrum(), part = Spectrum()
  factor.load(@limbs, length)
  var limbs = List.filled(other.size() + length + fourier.spill, F32(0))
  for at in 0..other.size() by length - @size() + 1 {
    part.load(other.limbs[at..].first_items(length - @size() + 1), length)
    part.multiply(factor)
    part.add_to(edit limbs[at..])
  }

  limbs.truncate(@size() + other.size() + 1)
  Huge.from_uncarried(limbs)
}

// Whether it's just one small limb with zeros below, as a power of ten is.
fn Huge.is_round(self) -> Bool {
  @limbs.find_where(limb => limb != 0.0) == @size() - 1 and @limbs[@size() - 1].abs() <= 1000.0
}

// The length at which to multiply a number, a part at a time, by a factor of this size.
pub fn transform_length(factor_size: Size, size: Size) -> Size {
  require factor_size <= max_factor_size

  // A part is at least as long as the factor, and long enough to be worth the calls.
  needed = factor_size + min(size, max(factor_size, 128))
  max(1 << (needed - 1).bit_width(), fourier.min_length)
}

// Runs two jobs on numbers of this many limbs, each on its own core if that's worth starting one.
pub inline fn both<T: Owned, E>(
  size: Size,
  f: pure fn() -> T fails E,
  g: pure fn() -> T fails E,
) -> (T, T) fails E {
  if size < 2000 { (f(), g()) } else { parallel.both_complete(() => f(), () => g()) }
}
