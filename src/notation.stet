// How digits are written. Up to base 36, each is one of 0 to 9 and a to z. In a larger base, each
// is a decimal number, with colons between them, as in a time of day.
import big { Nat }
import ./division { Base }

const symbols = "0123456789abcdefghijklmnopqrstuvwxyz"
pub const separator: u8 = ':'

pub table Unreadable | message: LogLine {
  malformed          | "write the expansion with its cycle in parentheses, such as 0.1(6)"
  not_a_symbol       | "the expansion has a digit that isn't one of this base's"
  not_below_base     | "above base 36, write each digit as a number below the base, as in 0.(8:34:17)"
}

pub fn has_symbols(base: Base) -> Bool { base <= symbols.size }

// The character for a digit below 36, as the claims have it.
pub spec fn symbol(digit: Int) -> u8 {
  if 0 <= digit < 10 {
    u8('0' + digit)
  } else if 10 <= digit < 36 {
    u8('a' + digit - 10)
  } else {
    '?'
  }
}

// The most bytes that a digit can take, with its separator.
pub fn max_digit_bytes(base: Base) -> Size {
  if has_symbols(base) { 1 } else { (base - 1).ilog10() + 2 }
}

// Returns the first symbols as a table that a vector can hold. Any entries past the last are 0.
pub fn symbol_table<n>() -> [u8; n] {
  var entries = [u8(0); n]
  for digit in 0..min(n, symbols.size) { entries[digit] = symbols[digit] }
  entries
}

pub fn spell_whole(number: Nat, base: Base) -> Text {
  if has_symbols(base) { return number.to_radix(Int(base)) }
  digits_of(number, base).map(digit => "{digit}").join(":")
}

// Returns the digits from the highest down. Splitting them in halves keeps a long number quick.
fn digits_of(number: Nat, base: Base) -> List<u64> {
  if number.to_u64() is some(digit) and digit < base { return [digit] }

  low_count = max(number.bit_length() / base.bit_width() / 2, 1)
  halves = number.div_rem(Nat.from_u64(base).pow(low_count)) else panic("a power isn't 0")
  low = digits_of(halves.remainder, base)
  digits_of(halves.quotient, base) + List.filled(low_count - low.size, u64(0)) + low
}

pub fn digit_count(text: Str, base: Base) -> Size {
  if has_symbols(base) or text.is_empty() { text.size } else { text.count(":") + 1 }
}

// Returns the text of the first `count` digits, or none unless more follow.
pub fn first_digits(text: Str, count: Size, base: Base) -> Str? {
  if has_symbols(base) {
    return if text.size > count { text.first_bytes(count) } else { none }
  }

  var separators = 0
  for at, byte in text.bytes {
    if byte == separator {
      separators += 1
      if separators == count { return text[..at] }
    }
  }

  none
}

const digit_characters = ascii_set_where(c => c is '0'..='9' | 'a'..='z' | 'A'..='Z' | ':')

// Refuses text that couldn't be a run of digits in any base.
pub fn check_characters(text: Str) {
  if text.skip(0, digit_characters) < text.size { fail Unreadable.malformed }
}

// Reads a run of digits as a whole number. An empty run is 0.
pub fn read_whole(text: Str, base: Base) -> Nat {
  if text.is_empty() { return Nat.zero() }
  check_characters(text)
  if has_symbols(base) {
    return Nat.parse_radix(text, Int(base), text.size) else fail Unreadable.not_a_symbol
  }

  var digits = List<u64>()
  for part in text.split(separator) {
    digit = part.to_u64() else fail Unreadable.not_below_base
    if digit >= base { fail Unreadable.not_below_base }
    digits.push(digit)
  }

  value_of(digits, base)
}

// This undoes `digits_of`, and also works in halves.
fn value_of(digits: [u64], base: Base) -> Nat {
  require digits.size > 0

  if digits is [digit] { return Nat.from_u64(digit) }

  (high, low) = (digits[..digits.size / 2], digits[digits.size / 2..])
  value_of(high, base).mul(Nat.from_u64(base).pow(low.size)).add(value_of(low, base))
}
