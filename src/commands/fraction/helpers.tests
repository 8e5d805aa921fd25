// What the tests of `fraction` share.
import big { Nat }
import random
import /src/arithmetic/division { Base }
import /src/plain
import /src/text/notation { Unreadable }
import ./reading { Reader }

pub type Outcome = answered(Text) | refused_early(Unreadable) | refused_at_end(Unreadable)

// Reads the text in pieces of this size.
pub fn outcome(text: Str, piece_size: Size, base: Base) -> Outcome {
  var reader = Reader(base), has_ended = false
  {
    for piece in text.bytes.chunks(piece_size) { reader.add(piece) }
    has_ended = true
    Outcome.answered(reader.finish())
  } catch Unreadable(reason) {
    if has_ended { :refused_at_end(reason) } else { :refused_early(reason) }
  }
}

// This is the whole of the slow and plain way, with the library's integers.
pub fn plain_fraction(whole: [u64], lead_in: [u64], cycle: [u64], base: Base) -> Text {
  shift = Nat.from_u64(base).pow(lead_in.size)
  nines = plain.value(List.filled(cycle.size, base - 1), base)
  numerator = plain.value(whole + lead_in, base).mul(nines).add(plain.value(cycle, base))
  plain.lowest_terms(numerator, shift.mul(nines))
}

// Zeros, repeats and highest digits give the numerator large factors in common with the
// denominator.
pub fn any_run(edit rng: random.Rng, base: Base, most: Size) -> List<u64> {
  pattern = List.filled_by(1 + rng.below(most), _ => u64(rng.below(1 << 62)) % base)
  match rng.below(5) {
    0 => pattern.first_items(most / 6).repeat(1 + rng.below(6))
    1 => pattern + List.filled(rng.below(most), u64(0))
    2 => pattern + pattern.map(digit => base - 1 - digit)
    else => pattern
  }
}

// Six digits are a whole number of turns of the cycle, and more digits can follow them.
pub fn sevenths(base: Base) -> Text {
  plain.window(plain.division(1, 7, base), 6) + if base > 36 { ":" } else { "" }
}

// Up to two marks, which may or may not belong in an expansion.
pub fn noise(edit rng: random.Rng) -> Text {
  marks = ["0", "1", "9", "60", "a", "Z", ":", ".", ")", "-", " ", "\n", "é"]
  var text = ""
  for _ in 0..rng.below(3) { text.add(marks[rng.below(marks.size)]) }
  text
}
