// How digits are written. Up to base 36, each is one of 0 to 9 and a to z. In a larger base, each
// is a decimal number, with colons between them, as in a time of day.
import big { Nat }
import /src/arithmetic/arithmetic_spec {
  library_power, number_of, numbers_join, symbols_fit, symbols_join,
}
import /src/arithmetic/division { Base }

const symbols = "0123456789abcdefghijklmnopqrstuvwxyz"
pub const separator: u8 = ':'

pub table Unreadable | message: LogLine {
  malformed          | "write the expansion with its cycle in parentheses, such as 0.1(6)"
  space_inside       | "the expansion has space or a line break inside it"
  not_a_symbol       | "the expansion has a digit that isn't one of this base's"
  not_below_base     | "above base 36, write each digit as a number below the base, as in 0.(8:34:17)"
}

pub fn has_symbols(base: Base) -> Bool { base <= symbols.size }

// The character for a digit below 36, as the claims have it.
pub spec fn symbol(digit: Int) -> u8 {
  if 0 <= digit < 10 {
    u8('0' + digit)
  } else if 10 <= digit < 36 {
    u8('a' + digit - 10)
  } else {
    '?'
  }
}

// The most bytes that a digit can take, with its separator.
pub fn max_digit_bytes(base: Base) -> Size {
  if has_symbols(base) { 1 } else { (base - 1).ilog10() + 2 }
}

// Returns the first symbols as a table that a vector can hold. Any entries past the last are 0.
pub fn symbol_table<n>() -> [u8; n] {
  var entries = [u8(0); n]
  for digit in 0..min(n, symbols.size) { entries[digit] = symbols[digit] }
  entries
}

pub fn spell_whole(number: Nat, base: Base) -> Text {
  if has_symbols(base) { return number.to_radix(Int(base)) }
  digits_of(number, base).map(digit => "{digit}").join(":")
}

// Returns the digits from the highest down. Splitting them in halves keeps a long number quick.
fn digits_of(number: Nat, base: Base) -> List<u64> {
  if number.to_u64() is some(digit) and digit < base { return [digit] }

  low_count = max(number.bit_length() / base.bit_width() / 2, 1)
  halves = number.div_rem(Nat.from_u64(base).pow(low_count)) else panic("a power isn't 0")
  low = digits_of(halves.remainder, base)
  digits_of(halves.quotient, base) + List.filled(low_count - low.size, u64(0)) + low
}

// Whether the text is a run of this base's digits. It may be empty.
pub spec fn is_run(text: [u8], base: Int) -> Bool {
  if base <= 36 {
    return every byte in text { digit_of(byte) < base }
  }

  text.size == 0 or every part in text.parts(':') { is_numeral(part, base) }
}

pub spec fn is_numeral(text: [u8], base: Int) -> Bool {
  text.size > 0
    and (every byte in text { digit_of(byte) < 10 })
    and value_of_digits(text, 10) < base
}

pub spec fn numerals_in(text: [u8]) -> [Int] {
  if text.size == 0 { [] } else { text.parts(':').map(part => value_of_digits(part, 10)) }
}

// How many digits a run has.
pub spec fn length_of(text: [u8], base: Int) -> Int {
  if base <= 36 { text.size } else { numerals_in(text).size }
}

// The whole number that a run spells.
pub spec fn number_in(text: [u8], base: Int) -> Int {
  if base <= 36 { value_of_digits(text, base) } else { number_of(numerals_in(text), base) }
}

// The digits that a run spells.
pub spec fn digits_in(text: [u8], base: Int) -> [Int] {
  if base <= 36 { text.map(byte => digit_of(byte)) } else { numerals_in(text) }
}

pub fn digit_count(text: Str, base: Base) -> Size {
  claim result == length_of(text, base)

  if has_symbols(base) or text.is_empty() { text.size } else { text.count(":") + 1 }
}

// Returns the text of the first `count` digits, or none unless more follow.
pub fn first_digits(text: Str, count: Size, base: Base) -> Str? {
  if has_symbols(base) {
    return if text.size > count { text.first_bytes(count) } else { none }
  }

  var separators = 0
  for at, byte in text.bytes {
    if byte == separator {
      separators += 1
      if separators == count { return text[..at] }
    }
  }

  none
}

pub const digit_characters = ascii_set_where(c => c is '0'..='9' | 'a'..='z' | 'A'..='Z' | ':')

// Refuses text that couldn't be a run of digits in any base.
pub fn check_characters(text: Str) {
  claim succeeds == every byte in text.bytes { digit_of(byte) < 36 or byte == ':' }

  if text.skip(0, digit_characters) < text.size { fail Unreadable.malformed }
}

// Refuses text that isn't a run of this base's digits.
pub fn check_run(text: Str, base: Base) {
  claim succeeds == is_run(text, base)

  if text.is_empty() { return }
  proof if base > 36 and is_run(text, base) { numerals_have_digit_characters(text) }
  check_characters(text)
  if has_symbols(base) {
    if text.bytes.any(byte => byte.to_digit(Int(base)) is none) { fail Unreadable.not_a_symbol }
    return
  }

  for part in text.split(separator) { _ = read_numeral(part, base) }
}

fn read_numeral(text: Str, base: Base) -> u64 {
  claim succeeds == is_numeral(text, base)
  claim if succeeds { result == value_of_digits(text, 10) }

  digit = text.to_u64() else fail Unreadable.not_below_base
  if digit >= base { fail Unreadable.not_below_base }
  digit
}

// This many symbols fit in a word, in any base.
pub const word_symbols = 12

// Reads a few symbols, and also returns the base to the power of their number.
pub inline fn read_word(text: [u8], base: Base) -> (u64, u64)? {
  require base <= 36, 1 <= text.size <= word_symbols
  claim (result is not none) == is_run(text, base)
  claim if result is some((value, scale)) {
    value == value_of_digits(text, base) and scale == Int(base).power(text.size)
  }

  proof if is_run(text, base) { symbols_fit(text, base) }
  proof power_grows_with_base(base, 36, text.size)
  (try text.parse_digits_u64(Int(base)), base.pow(text.size))
}

// Reads a run of digits as a whole number. An empty run is 0. A long run of symbols is slow.
pub fn read_whole(text: Str, base: Base) -> Nat {
  claim succeeds == is_run(text, base)
  claim if succeeds { result.value() == number_in(text, base) }

  if text.is_empty() { return Nat.zero() }
  proof if base > 36 and is_run(text, base) { numerals_have_digit_characters(text) }
  check_characters(text)
  if has_symbols(base) {
    read_symbols(text, base)
  } else {
    value_of(read_numerals(text, base), base)
  }
}

fn read_symbols(text: [u8], base: Base) -> Nat {
  require base <= 36
  claim succeeds == is_run(text, base)
  claim if succeeds { result.value() == value_of_digits(text, base) }

  var total = Nat.zero()
  for at in 0..text.size by word_symbols {
    spec done = text[..min(at, text.size)]

    word = text[at..min(at + word_symbols, text.size)]
    (value, scale) = read_word(word, base) else fail Unreadable.not_a_symbol
    proof symbols_join(done, word, base)
    total = total.mul(Nat.from_u64(scale)).add(Nat.from_u64(value))
  }

  total
}

// Reads a run's digits one by one.
pub fn read_digits(text: Str, base: Base) -> List<u64> {
  require not text.is_empty()
  claim succeeds == is_run(text, base)
  claim if succeeds { result.map(digit => Int(digit)) == digits_in(text, base) }

  if not has_symbols(base) { return read_numerals(text, base) }

  var digits = List<u64>()
  for byte in text.bytes {
    digits.push(u64(byte.to_digit(Int(base)) else fail Unreadable.not_a_symbol))
  }

  digits
}

fn read_numerals(text: Str, base: Base) -> List<u64> {
  require not text.is_empty(), base > 36
  claim succeeds == is_run(text, base)
  claim if succeeds { result.map(digit => Int(digit)) == numerals_in(text) }

  spec parts = text.bytes.parts(':')
  var digits = List<u64>()
  for part in text.split(separator) {
    invariant digits.size <= parts.size and _rest.remaining() == parts[digits.size..]
    invariant every i, digit in digits {
      is_numeral(parts[i], base) and digit == value_of_digits(parts[i], 10)
    }

    digits.push(read_numeral(part, base))
  }

  digits
}

// This undoes `digits_of`, and also works in halves.
fn value_of(digits: [u64], base: Base) -> Nat {
  require digits.size > 0
  claim result.value() == number_of(digits.map(digit => Int(digit)), base)

  if digits is [digit] { return Nat.from_u64(digit) }

  (high, low) = (digits[..digits.size / 2], digits[digits.size / 2..])
  proof numbers_join(high.map(digit => Int(digit)), low.map(digit => Int(digit)), base)
  proof library_power(base, low.size)
  value_of(high, base).mul(Nat.from_u64(base).pow(low.size)).add(value_of(low, base))
}

proof fn numerals_have_digit_characters(text: [u8]) {
  require every part in text.parts(':') {
    every byte in part { digit_of(byte) < 10 }
  }

  decreases text.size
  claim every byte in text { digit_of(byte) < 10 or byte == ':' }

  (first, after) = text.cut(':')
  if after is some(rest) { numerals_have_digit_characters(rest) }
}
