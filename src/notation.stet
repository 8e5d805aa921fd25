// How digits are written. Up to base 36, each is one of 0 to 9 and a to z. In a larger base, each
// is a decimal number, with colons between them, as in a time of day.
import big { Nat }
import ./division { Base }

const symbols = "0123456789abcdefghijklmnopqrstuvwxyz"
pub const separator: u8 = ':'

pub fn has_symbols(base: Base) -> Bool { base <= symbols.size }

pub fn symbol(digit: u64) -> u8 { symbols[Int(digit)] }

pub fn spell_whole(number: Nat, base: Base) -> Text {
  if has_symbols(base) { return number.to_radix(Int(base)) }
  digits_of(number, base).map(digit => "{digit}").join(":")
}

// Returns the digits from the highest down. Splitting them in halves keeps a long number quick.
fn digits_of(number: Nat, base: Base) -> List<u64> {
  if number.to_u64() is some(digit) and digit < base { return [digit] }

  low_count = max(number.bit_length() / base.bit_width() / 2, 1)
  halves = number.div_rem(Nat.from_u64(base).pow(low_count)) else panic("a power isn't 0")
  low = digits_of(halves.remainder, base)
  digits_of(halves.quotient, base) + List.filled(low_count - low.size, u64(0)) + low
}
