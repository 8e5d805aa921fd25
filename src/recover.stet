// Turns a written expansion, such as 0.1(6), back into a fraction.
import big { Nat }
import ./division { Base }
import ./fraction { Fraction }
import ./notation { Unreadable }

// The text of each run of digits. Any of them may be empty.
data Written { is_negative: Bool, whole: Str, lead_in: Str, cycle: Str }

pub fn fraction_of(text: Str, base: Base) -> Fraction {
  written = split(text.trim())
  whole = notation.read_whole(written.whole, base)
  lead_in = notation.read_whole(written.lead_in, base)
  (above, below) = cycle_value(written.cycle, base)

  // Moving the point past the lead-in leaves a whole number, plus the cycle's value.
  shift = scale_of(written.lead_in, base)
  numerator = whole.mul(shift).add(lead_in).mul(below).add(above)
  Fraction(written.is_negative, numerator, shift.mul(below))
}

fn split(text: Str) -> Written {
  is_negative = text.starts_with("-")
  (whole, after_point) = text.trim_prefix(if is_negative { "-" } else { "+" }).cut('.')
  (lead_in, after_opening) = (after_point else "").cut('(')
  var cycle: Str = ""
  if after_opening is some(rest) {
    cycle = rest.strip_suffix(")") else fail Unreadable.malformed
    if cycle.is_empty() { fail Unreadable.malformed }
  }

  if whole.is_empty() and lead_in.is_empty() and cycle.is_empty() { fail Unreadable.malformed }
  Written { is_negative, whole, lead_in, cycle }
}

// Returns the numerator and the denominator of 0.(cycle), such as 27 and 99 for 0.(27).
fn cycle_value(cycle: Str, base: Base) -> (Nat, Nat) {
  one = Nat.from_u64(1)
  if cycle.is_empty() { return (Nat.zero(), one) }

  nines = scale_of(cycle, base).checked_sub(one) else panic("a power is at least 1")
  (notation.read_whole(cycle, base), nines)
}

fn scale_of(digits: Str, base: Base) -> Nat {
  Nat.from_u64(base).pow(notation.digit_count(digits, base))
}
