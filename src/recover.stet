// Turns a written expansion, such as 0.1(6), back into a fraction.
import big { Nat }
import ./division { Base, Division }
import ./follower { Follower, telling_bytes }
import ./fraction { Fraction }
import ./notation { Unreadable }

// Takes an expansion a piece at a time.
//
// A long cycle usually comes from a 64-bit denominator, and then its first digits give that away.
// The text that bears the guess out isn't kept, since it can be spelled again.
pub type Reader {
  base: Base,
  head: List<u8> = [],  // all up to the first opening parenthesis, and that too
  has_guessed: Bool = false,
  follower: Follower? = none,
  rest: List<u8> = [],  // all after the head, and after what the follower matched
}

pub fn Reader.new(base: Base) -> Reader { Reader { base } }

pub fn Reader.add(edit self, piece: [u8]) {
  if not @head.ends_with("(") {
    (before, after) = piece.cut('(')
    @head.extend(before)
    if after is some(cycle) {
      @head.push('(')
      @add(cycle)
    }
  } else if @rest.is_empty() and edit @follower is some(following) {
    @rest.extend(piece[following.follow(piece)..])
  } else {
    @rest.extend(piece)
    if not @has_guessed and @rest.size >= telling_bytes {
      @has_guessed = true
      @follower = Follower.guessed_from(@rest, @base)
      @add(replace(edit @rest, []))
    }
  }
}

pub fn Reader.finish(take self) -> Fraction {
  Reader { base, head, follower: followed, rest, .. } = take self
  var text = head, known: Division? = none
  if followed is some(following) {
    if rest.trim_end() == ")".bytes and following.has_come_around() {
      // This digit only stands in for the cycle, so that the rest is read as usual.
      text.push('0')
      known = following.guess
    } else {
      following.add_matched(edit text)
    }
  }

  text.append(rest)
  written = split((text.utf8() else fail Unreadable.malformed).trim())
  whole = notation.read_whole(written.whole, base)
  lead_in = notation.read_whole(written.lead_in, base)
  (above, below) = if known is some(division) {
    (Nat.from_u64(division.remainder), Nat.from_u64(division.denominator))
  } else {
    cycle_value(written.cycle, base)
  }

  // Moving the point past the lead-in leaves a whole number, plus the cycle's value.
  shift = scale_of(written.lead_in, base)
  numerator = whole.mul(shift).add(lead_in).mul(below).add(above)
  Fraction(written.is_negative, numerator, shift.mul(below))
}

pub fn fraction_of(text: Str, base: Base) -> Fraction {
  var reader = Reader(base)
  reader.add(text)
  reader.finish()
}

// The text of each run of digits. Any of them may be empty.
data Written { is_negative: Bool, whole: Str, lead_in: Str, cycle: Str }

fn split(text: Str) -> Written {
  is_negative = text.starts_with("-")
  (whole, after_point) = text.trim_prefix(if is_negative { "-" } else { "+" }).cut('.')
  (lead_in, after_opening) = (after_point else "").cut('(')
  var cycle: Str = ""
  if after_opening is some(rest) {
    cycle = rest.strip_suffix(")") else fail Unreadable.malformed
    if cycle.is_empty() { fail Unreadable.malformed }
  }

  if whole.is_empty() and lead_in.is_empty() and cycle.is_empty() { fail Unreadable.malformed }
  Written { is_negative, whole, lead_in, cycle }
}

// Returns the numerator and the denominator of 0.(cycle), such as 27 and 99 for 0.(27).
fn cycle_value(cycle: Str, base: Base) -> (Nat, Nat) {
  one = Nat.from_u64(1)
  if cycle.is_empty() { return (Nat.zero(), one) }

  nines = scale_of(cycle, base).checked_sub(one) else panic("a power is at least 1")
  (notation.read_whole(cycle, base), nines)
}

fn scale_of(text: Str, base: Base) -> Nat {
  Nat.from_u64(base).pow(notation.digit_count(text, base))
}
