// Reads a run of digits of any length, in any base, as a huge integer.
import big { Nat }
import ./division { Base }
import ./huge { Huge }
import ./notation { Unreadable }

// Up to this many bytes, the library's integers are as quick.
const max_short_size = 1000

const decimal_digits = ascii_set("0123456789")

// `scale` is the base to the power of the number of digits.
pub data Run { value: Huge, scale: Huge }

// An empty run is 0.
pub fn read(text: Str, base: Base) -> Run {
  notation.check_characters(text)
  if base != 10 { return read_in_halves(text, base) }
  if text.skip(0, decimal_digits) < text.size { fail Unreadable.not_a_symbol }

  Run { value: Huge.from_digits(text), scale: Huge.power_of_ten(text.size) }
}

fn read_in_halves(text: Str, base: Base) -> Run {
  if text.size > max_short_size and cut_near_middle(text, base) is some((early, late)) {
    (high, low) = (read_in_halves(early, base), read_in_halves(late, base))
    return Run { value: high.value.mul(low.scale).add(low.value), scale: high.scale.mul(low.scale) }
  }

  Run {
    value: Huge.from_nat(notation.read_whole(text, base)),
    scale: Huge.from_nat(Nat.from_u64(base).pow(notation.digit_count(text, base))),
  }
}

// Neither part is empty, which would hide a missing digit.
fn cut_near_middle(text: Str, base: Base) -> (Str, Str)? {
  middle = text.size / 2
  if notation.has_symbols(base) { return (text[..middle], text[middle..]) }

  at = middle + try text.bytes[middle..text.size - 1].find(notation.separator)
  (text[..at], text[at + 1..])
}
