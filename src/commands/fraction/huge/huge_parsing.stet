// Reads a run of digits of any length, in any base, as a huge integer.
import big { Nat }
import /src/arithmetic/division { Base }
import /src/text/notation { Unreadable }
import ./huge { Huge }

// Up to this many bytes, the library's integers are as quick.
const max_library_bytes = 1000

const decimal_digits = ascii_set("0123456789")

// `scale` is the base to the power of the number of digits.
pub data Scaled { value: Huge, scale: Huge }

// An empty run is 0.
pub fn read(text: Str, base: Base) -> Scaled {
  notation.check_characters(text)
  read_checked(text, base)
}

// Reads the two halves of a long run that has an even number of digits.
pub fn read_halves(text: Str, base: Base) -> (Scaled, Scaled)? {
  count = notation.digit_count(text, base)
  if text.size <= max_library_bytes or count % 2 == 1 { return none }

  notation.check_characters(text)
  early = try notation.first_digits(text, count / 2, base)
  late = text[early.size + Int(not notation.has_symbols(base))..]
  if early.is_empty() or late.is_empty() { return none }
  huge.both(
    early.size / huge.limb_digits,
    () => read_checked(early, base),
    () => read_checked(late, base),
  )
}

// Returns this run with the other's digits after it.
pub fn Scaled.join(self, later: Scaled) -> Scaled {
  Scaled { value: @value.mul(later.scale).add(later.value), scale: @scale.mul(later.scale) }
}

fn read_checked(text: Str, base: Base) -> Scaled {
  if base == 10 {
    if text.skip(0, decimal_digits) < text.size { fail Unreadable.not_a_symbol }
    return Scaled { value: Huge.from_digits(text), scale: Huge.power_of_ten(text.size) }
  }

  if text.size > max_library_bytes and cut_near_middle(text, base) is some((early, late)) {
    return read_checked(early, base).join(read_checked(late, base))
  }

  Scaled {
    value: Huge.from_nat(notation.read_whole(text, base)),
    scale: Huge.from_nat(Nat.from_u64(base).pow(notation.digit_count(text, base))),
  }
}

// Neither part is empty, which would hide a missing digit.
fn cut_near_middle(text: Str, base: Base) -> (Str, Str)? {
  middle = text.size / 2
  if notation.has_symbols(base) { return (text[..middle], text[middle..]) }

  at = middle + try text.bytes[middle..text.size - 1].find(notation.separator)
  (text[..at], text[at + 1..])
}
