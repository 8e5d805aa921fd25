// Reads a long cycle without holding it, for as long as it's the cycle of a 64-bit denominator.
import big { Nat }
import ./digits
import ./division { Base, Division }
import ./notation { Unreadable }

// In any base, this many digits fix a number to within 2^-130. That's close enough to tell apart
// all the fractions with 64-bit denominators.
pub const telling_digits = 130

// Enough text for that many digits and one more, in the largest base.
pub const telling_bytes = 21 * (telling_digits + 1)

// Compares text with the digits of the division that its first digits gave away.
pub type Follower {
  pub readonly guess: Division,
  expected: digits.Source,
  at: Size = 0,  // where the next byte is in the piece that `expected` spelled last
  matched_bytes: Int = 0,
  matched_separators: Int = 0,
}

// Takes the start of a cycle, which it only looks at.
pub fn Follower.guessed_from(start: [u8], base: Base) -> Follower? {
  guess = try guess_division(start.first_items(telling_bytes).utf8_lossy(), base)
  var expected = digits.Source(guess, u64.max_value())
  _ = expected.advance()
  Follower { guess, expected }
}

fn guess_division(cycle: Str, base: Base) -> Division? {
  start = try notation.first_digits(cycle, telling_digits, base)
  value = notation.read_whole(start, base) catch Unreadable(_) { return none }
  (numerator, denominator) = last_convergent(value, Nat.from_u64(base).pow(telling_digits))
  if numerator < denominator { Division { remainder: numerator, denominator, base } } else { none }
}

// Follows the continued fraction of a number below 1 for as long as its denominators fit in a word.
fn last_convergent(take above: Nat, take below: Nat) -> (u64, u64) {
  var previous = (u64(1), u64(0)), current = (u64(0), u64(1))
  while below.div_rem(above) is some(step) {
    term = step.quotient.to_u64() else break
    denominator = term.checked_mul(current.1)?.checked_add(previous.1) else break
    (previous, current) = (current, (term * current.0 + previous.0, denominator))
    below = replace(edit above, step.remainder)
  }

  current
}

// Moves past the start of this text that's as expected, and returns its size.
pub fn Follower.follow(edit self, text: [u8]) -> Size {
  var done = 0
  while done < text.size {
    piece = @expected.text(0)
    size = min(piece.size - @at, text.size - done)
    same = piece[@at..@at + matching_size(piece[@at..@at + size], text[done..done + size])]
    if not notation.has_symbols(@guess.base) {
      @matched_separators += same.count(byte => byte == notation.separator)
    }

    @matched_bytes += same.size
    @at += same.size
    done += same.size
    if same.size < size { break }
    if @at == piece.size {
      _ = @expected.advance()
      @at = 0
    }
  }

  done
}

fn matching_size(expected: [u8], written: [u8]) -> Size {
  require expected.size == written.size

  if written == expected or written.equals_no_case_ascii(expected) { return written.size }
  expected.common_prefix(written.lower_ascii()).size
}

// Whether the guess's digits are just the text so far, over and over.
pub fn Follower.has_come_around(self) -> Bool {
  is_between_digits =
    notation.has_symbols(@guess.base) or @expected.text(0)[@at] == notation.separator
  is_between_digits and @guess.skip(@digits_begun()) == @guess
}

// Spells the text so far again, in lower case.
pub fn Follower.add_matched(self, edit text: List<u8>) {
  end = text.size + @matched_bytes
  var source = digits.Source(@guess, @digits_begun())
  while source.advance() > 0 { text.extend(source.text(0)) }
  text.truncate(end)
}

fn Follower.digits_begun(self) -> u64 {
  u64(if notation.has_symbols(@guess.base) { @matched_bytes } else { @matched_separators + 1 })
}
