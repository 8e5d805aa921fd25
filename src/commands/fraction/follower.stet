// Reads a long cycle without holding it, for as long as it's the cycle of a 64-bit denominator.
import big { Nat }
import /src/arithmetic/arithmetic_spec { Count, gcd }
import /src/arithmetic/division { Base, Division }
import /src/arithmetic/order { comes_back }
import /src/arithmetic/rational { Fraction }
import /src/text/notation { Unreadable }
import /src/text/printer
import /src/text/printer_spec { window }

// In any base, this many digits fix a number to within 2^-130. That's close enough to tell apart
// all the fractions with 64-bit denominators.
pub const telling_digits = 130

// Enough text for that many digits and one more, in the largest base.
pub const telling_bytes = 21 * (telling_digits + 1)

// Compares text with the digits of the division that its first digits gave away.
pub type Follower {
  pub readonly guess: Division,
  expected: printer.Source,
  at: Size = 0,  // where the next byte is in the piece that `expected` spelled last
  matched_bytes: Int = 0,
  matched_separators: Int = 0,
  // above base 36, what has matched since the last separator
  pub readonly last_numeral: List<u8> = [],
}
  claim @expected.division == @guess and gcd(@guess.remainder, @guess.denominator) == 1
  claim @at <= @matched_bytes <= @expected.spelled().size
  claim @expected.spelled()[@matched_bytes - @at..] == @expected.texts(1)
  claim @guess.base <= 36 or @matched_separators == @matched().count_of(':')

// The text that has matched so far, in lower case.
pub spec fn Follower.matched(self) -> [u8] {
  @expected.spelled().first_items(max(@matched_bytes, 0))
}

// Takes the start of a cycle, which it only looks at.
pub fn Follower.guessed_from(start: [u8], base: Base) -> Follower? {
  claim if result is some(new) { new.guess.base == base and new.matched().size == 0 }

  guess = try guess_division(start.first_items(telling_bytes).utf8_lossy(), base)
  var expected = printer.Source(guess, u64.max_value())
  _ = expected.advance()
  Follower { guess, expected }
}

fn guess_division(cycle: Str, base: Base) -> Division? {
  claim if result is some(guess) {
    guess.base == base and gcd(guess.remainder, guess.denominator) == 1
  }

  start = try notation.first_digits(cycle, telling_digits, base)
  value = notation.read_whole(start, base) catch Unreadable(_) { return none }
  (numerator, denominator) = last_convergent(value, Nat.from_u64(base).pow(telling_digits))
  if numerator >= denominator { return none }

  // A convergent is in lowest terms already, but this way that's proved.
  Fraction(false, Nat.from_u64(numerator), Nat.from_u64(denominator)).division(base) catch _ {
    panic("the denominator came from a word")
  }
}

// Follows the continued fraction of a number below 1 for as long as its denominators fit in a word.
fn last_convergent(take above: Nat, take below: Nat) -> (u64, u64) {
  var previous = (u64(1), u64(0)), current = (u64(0), u64(1))
  while below.div_rem(above) is some(step) {
    term = step.quotient.to_u64() else break
    denominator = term.checked_mul(current.1)?.checked_add(previous.1) else break
    (previous, current) = (current, (term * current.0 + previous.0, denominator))
    below = replace(edit above, step.remainder)
  }

  current
}

// Moves past the start of this text that's as expected, and returns its size.
pub fn Follower.follow(edit self, text: [u8]) -> Size {
  claim @guess == old @guess and result <= text.size
  claim @matched().lower_ascii() == ((old self).matched() + text[..result]).lower_ascii()

  var done = 0
  while done < text.size {
    // What has matched has grown by just the text that's been passed.
    invariant @matched().lower_ascii() == ((old self).matched() + text[..done]).lower_ascii()

    next = @expected.text(0)[@at..].first_items(text.size - done)
    (size, same) = (next.size, matching_size(next, text[done..done + next.size]))
    proof lowers_join(
      @matched(),
      (old self).matched() + text[..done],
      next[..same],
      text[done..done + same],
    )
    @move_past(same)
    done += same
    if same < size { break }
  }

  done
}

fn Follower.move_past(edit self, size: Size) {
  proved require @at + size <= @expected.texts(1).size
  claim @guess == old @guess
  claim @matched() == (old self).matched() + (old @expected).texts(1)[old @at..old @at + size]

  piece = @expected.text(0)
  same = piece[@at..@at + size]
  spec matched = @matched() + same
  prove @expected.spelled()[..@matched_bytes + size] == matched
  proof count_of_concat(@matched(), same, ':')
  if not notation.has_symbols(@guess.base) {
    @matched_separators += same.count(byte => byte == notation.separator)
    (_, after) = same.cut_last(notation.separator)
    if after is not none { @last_numeral.clear() }
    @last_numeral.extend(after else same)
  }

  @matched_bytes += size
  @at += size
  if @at == piece.size {
    if @expected.advance() == 0 { panic("no cycle has as many as 2^64 digits") }
    @at = 0
  }
}

fn matching_size(expected: [u8], written: [u8]) -> Size {
  require expected.size == written.size
  claim result <= written.size
    and expected[..result].lower_ascii() == written[..result].lower_ascii()

  if written == expected or written.equals_no_case_ascii(expected) { return written.size }
  expected.common_prefix(written.lower_ascii()).size
}

// Whether the guess's digits are just the text so far, over and over.
pub fn Follower.has_come_around(self) -> Bool {
  claim if result {
    @matched().size > 0 and any length: Count {
      comes_back(@guess, length.value) and @matched() == window(@guess, length.value)
    }
  }

  spec length = Count { value: @digits_begun() }
  proof printer_spec.start_of_window(
    @guess,
    @expected.count - @expected.left,
    @matched_bytes,
    length.value,
  )
  is_between_digits =
    notation.has_symbols(@guess.base) or @expected.text(0)[@at] == notation.separator
  @matched_bytes > 0 and is_between_digits and @guess.skip(@digits_begun()) == @guess
}

// Spells the text so far again, in lower case.
pub fn Follower.add_matched(self, edit text: List<u8>) {
  claim text == old text + @matched()

  proof printer_spec.start_of_window(
    @guess,
    @expected.count - @expected.left,
    @matched_bytes,
    @digits_begun(),
  )
  end = text.size + @matched_bytes
  var source = printer.Source(@guess, @digits_begun())
  while source.left > 0 {
    invariant text == old text + source.spelled()

    _ = source.advance()
    text.extend(source.text(0))
  }

  text.truncate(end)
}

fn Follower.digits_begun(self) -> u64 {
  u64(if notation.has_symbols(@guess.base) { @matched_bytes } else { @matched_separators + 1 })
}

pub proof fn lowers_join(a: [u8], b: [u8], after_a: [u8], after_b: [u8]) {
  require a.lower_ascii() == b.lower_ascii(), after_a.lower_ascii() == after_b.lower_ascii()
  claim (a + after_a).lower_ascii() == (b + after_b).lower_ascii()
}
