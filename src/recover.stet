// Turns a written expansion, such as 0.1(6), back into a fraction.
import big { Nat }
import ./digits
import ./division { Base, Division }
import ./fraction { Fraction }
import ./notation { Unreadable }

// In any base, this many digits fix a number to within 2^-130. That's close enough to tell apart
// all the fractions with 64-bit denominators.
const telling_digits = 130

// The text of each run of digits. Any of them may be empty.
data Written { is_negative: Bool, whole: Str, lead_in: Str, cycle: Str }

pub fn fraction_of(text: Str, base: Base) -> Fraction {
  written = split(text.trim())
  whole = notation.read_whole(written.whole, base)
  lead_in = notation.read_whole(written.lead_in, base)
  (above, below) = cycle_value(written.cycle, base)

  // Moving the point past the lead-in leaves a whole number, plus the cycle's value.
  shift = scale_of(written.lead_in, base)
  numerator = whole.mul(shift).add(lead_in).mul(below).add(above)
  Fraction(written.is_negative, numerator, shift.mul(below))
}

fn split(text: Str) -> Written {
  is_negative = text.starts_with("-")
  (whole, after_point) = text.trim_prefix(if is_negative { "-" } else { "+" }).cut('.')
  (lead_in, after_opening) = (after_point else "").cut('(')
  var cycle: Str = ""
  if after_opening is some(rest) {
    cycle = rest.strip_suffix(")") else fail Unreadable.malformed
    if cycle.is_empty() { fail Unreadable.malformed }
  }

  if whole.is_empty() and lead_in.is_empty() and cycle.is_empty() { fail Unreadable.malformed }
  Written { is_negative, whole, lead_in, cycle }
}

// Returns the numerator and the denominator of 0.(cycle), such as 27 and 99 for 0.(27).
fn cycle_value(cycle: Str, base: Base) -> (Nat, Nat) {
  one = Nat.from_u64(1)
  if cycle.is_empty() { return (Nat.zero(), one) }
  if guess_division(cycle, base) is some(guess) and has_cycle(guess, cycle) {
    return (Nat.from_u64(guess.remainder), Nat.from_u64(guess.denominator))
  }

  nines = scale_of(cycle, base).checked_sub(one) else panic("a power is at least 1")
  (notation.read_whole(cycle, base), nines)
}

// A long cycle usually comes from a 64-bit denominator, and then its first digits give that away.
// Checking the guess takes one pass over the text, where big integers would take far longer.
fn guess_division(cycle: Str, base: Base) -> Division? {
  start = try notation.first_digits(cycle, telling_digits, base)
  (numerator, denominator) =
    last_convergent(notation.read_whole(start, base), scale_of(start, base))
  if numerator < denominator { Division { remainder: numerator, denominator, base } } else { none }
}

// Follows the continued fraction of a number below 1 for as long as its denominators fit in a word.
fn last_convergent(take above: Nat, take below: Nat) -> (u64, u64) {
  var previous = (u64(1), u64(0)), current = (u64(0), u64(1))
  while below.div_rem(above) is some(step) {
    term = step.quotient.to_u64() else break
    denominator = term.checked_mul(current.1)?.checked_add(previous.1) else break
    (previous, current) = (current, (term * current.0 + previous.0, denominator))
    below = replace(edit above, step.remainder)
  }

  current
}

type Mismatch {}

// Whether the division's digits are just this text, over and over.
fn has_cycle(division: Division, cycle: Str) -> Bool {
  count = u64(notation.digit_count(cycle, division.base))
  if division.skip(count) != division { return false }

  var at = 0
  digits.write(division, count, piece => {
    written = cycle.bytes.slice(at, at + piece.size) else fail Mismatch {}
    if written != piece and not written.equals_no_case_ascii(piece) { fail Mismatch {} }
    at += piece.size
  }) catch Mismatch(_) {
    return false
  }

  at == cycle.size
}

fn scale_of(text: Str, base: Base) -> Nat {
  Nat.from_u64(base).pow(notation.digit_count(text, base))
}
