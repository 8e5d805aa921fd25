// Turns a written expansion, such as 0.1(6), back into a fraction.
import /src/arithmetic/arithmetic_spec { Count }
import /src/arithmetic/division { Base, Division }
import /src/arithmetic/rational { Fraction }
import /src/text/notation { Unreadable }
import ./checksum
import ./follower { Follower, telling_bytes }
import ./huge/gcd { gcd }
import ./huge/huge { Huge }
import ./huge/huge_division { divide }
import ./huge/huge_parsing { Scaled }
import ./screen { Screen }
import ./written { Written }

// Takes an expansion a piece at a time, and refuses it once it's past saving.
//
// A long cycle usually comes from a 64-bit denominator, and then its first digits give that away.
// The text that bears the guess out isn't kept, since it can be spelled again.
pub type Reader {
  pub readonly base: Base,
  screen: Screen,       // has passed the head and the rest
  head: List<u8> = [],  // all up to the first opening parenthesis, and that too
  has_guessed: Bool = false,
  follower: Follower? = none,
  rest: List<u8> = [],  // all after the head, and after what the follower matched
}
  claim every i in 0..@head.size - 1 { @head[i] != '(' }
  claim @head.ends_with("(") or (@follower is none and @rest.is_empty())
  claim if @follower is some(following) { @has_guessed and following.guess.base == @base }

// All the text so far, apart from the case of its letters.
pub spec fn Reader.text(self) -> [u8] {
  @head + (if @follower is some(following) { following.matched() } else { [] }) + @rest
}

pub fn Reader.new(base: Base) -> Reader {
  claim result.base == base and result.text().size == 0

  Reader { base, screen: Screen(base) }
}

pub fn Reader.add(edit self, piece: [u8]) {
  claim @base == old @base
  claim if succeeds {
    @text().lower_ascii() == ((old self).text() + piece).lower_ascii()
  }

  if not @head.ends_with("(") {
    (before, after) = piece.cut('(')
    @screen.add(before)
    @head.extend(before)
    if after is some(cycle) {
      @screen.add("(")
      @head.push('(')
      @add(cycle)
    }
  } else if @rest.is_empty() and edit @follower is some(following) {
    unmatched = piece[following.follow(piece)..]
    if unmatched.is_empty() { return }

    // What matched is known to be digits, so the screen is spared it, and starts again from here.
    @screen = Screen(@base)
    @screen.add(concat([".(", following.stand_in(), unmatched]))
    @rest.extend(unmatched)
  } else {
    @screen.add(piece)
    @rest.extend(piece)
    if not @has_guessed and @rest.size >= telling_bytes {
      @has_guessed = true
      @follower = Follower.guessed_from(@rest, @base)
      if @follower is not none { @add(replace(edit @rest, [])) }
    }
  }
}

pub spec fn is_answer_to(fraction_text: [u8], expansion: [u8], base: Base) -> Bool {
  any parts: Written {
    parts.is_read_from(expansion, base) and is_answer(fraction_text, parts, base)
  }
}

spec data AnyBytes { bytes: List<u8> }

// The same, where the case of a letter doesn't matter.
pub spec fn is_fraction_of(fraction_text: [u8], expansion: [u8], base: Base) -> Bool {
  opaque
  any same: AnyBytes {
    same.bytes.lower_ascii() == expansion.lower_ascii()
      and is_answer_to(fraction_text, same.bytes, base)
  }
}

// Returns the fraction as N/D, in lowest terms.
pub fn Reader.finish(take self) -> Text {
  spec whole = (old self).text()
  claim if succeeds { is_answer_to(result, whole, old @base) }

  Reader { base, head, follower: followed, rest, .. } = take self
  var text = head
  if followed is some(following) {
    if rest.trim_end() == ")".bytes and following.has_come_around() {
      start = as_text(text[..text.size - 1])
      parts = written.with_cycle(start, :known(following.guess))
      proof written.cycle_is_followed(parts, start, following.matched(), rest)
      return answer(parts, base)
    }

    // What matched may be far too long to hold, so any fault in the rest is found first.
    written.read(as_text(concat([text, following.stand_in(), rest]))).check_digits(base)
    following.add_matched(edit text)
  }

  text.append(rest)
  parts = written.read(as_text(text))
  answer(parts, base)
}

pub fn fraction_of(text: Str, base: Base) -> Text {
  claim if succeeds { is_fraction_of(result, text, base) }

  var reader = Reader(base)
  reader.add(text)
  reader.finish()
}

pub proof fn case_is_ignored(held: [u8], expansion: [u8], base: Base) {
  require held.lower_ascii() == expansion.lower_ascii()
  claim every text: Text {
    if is_answer_to(text, held, base) { is_fraction_of(text, expansion, base) }
  }
}

fn as_text(bytes: [u8]) -> Str { bytes.utf8() else fail Unreadable.malformed }

// Up to this many bytes of digits, the proved arithmetic takes only a moment.
const max_exact_bytes = 1000

spec fn is_exact(text: [u8], parts: Written, base: Base) -> Bool {
  parts.has_only_digits(base)
    and any found: Fraction { parts.stands_for(found, base) and text == found.text_of() }
}

spec fn is_checked(text: [u8], parts: Written, base: Base) -> Bool {
  any above: Count {
    any below: Count {
      above.value >= 0
        and below.value >= 0
        and checksum.agrees(parts, base, above.value, below.value)
        and text
          == signed_decimal(if parts.is_negative { -above.value } else { above.value })
            + "/"
            + decimal(below.value)
    }
  }
}

pub spec fn is_answer(text: [u8], parts: Written, base: Base) -> Bool {
  opaque
  if parts.size() <= max_exact_bytes {
    is_exact(text, parts, base)
  } else {
    is_checked(text, parts, base)
  }
}

// An expansion of up to 1,000 bytes never rests on the check by remainders.
pub proof fn short_ones_are_exact(text: [u8], expansion: [u8], parts: Written, base: Base) {
  require expansion.size <= 1000, parts.is_read_from(expansion, base), is_answer(text, parts, base)
  claim is_exact(text, parts, base)
}

// A command that fails leaves its reader nothing, and that's never taken for 0.
pub proof fn nothing_has_no_answer(text: [u8], base: Base) {
  claim not is_fraction_of(text, [], base)
}

fn answer(parts: Written, base: Base) -> Text {
  claim if succeeds { is_answer(result, parts, base) }

  if parts.size() <= max_exact_bytes {
    parts.fraction(base).spelled()
  } else {
    long_answer(parts, base)
  }
}

fn long_answer(parts: Written, base: Base) -> Text {
  claim if succeeds { is_checked(result, parts, base) }

  (numerator, denominator) = long_magnitude(parts, base)
  if not (is_plain(numerator)
      and is_plain(denominator)
      and checksum.confirms(parts, base, numerator, denominator)) {
    panic("the huge integers' arithmetic is exact")
  }

  spec above = Count { value: value_of_digits(numerator, 10) }
  proof one_decimal(numerator)
  proof one_decimal(denominator)
  sign = if parts.is_negative and numerator != "0" { "-" } else { "" }
  prove sign + numerator
    == signed_decimal(if parts.is_negative { -above.value } else { above.value })
  "{sign}{numerator}/{denominator}"
}

// Whether a number is written with no zero to spare.
fn is_plain(digits: Str) -> Bool { digits.size == 1 or (digits.size > 1 and digits[0] != '0') }

// Returns the decimal digits of the numerator and the denominator. Nothing here is proved.
fn long_magnitude(parts: Written, base: Base) -> (Text, Text) {
  whole = huge_parsing.read(parts.whole, base).value
  lead_in = huge_parsing.read(parts.lead_in, base)
  Ratio { above: cycle_above, below: cycle_below } = match parts.cycle {
    :absent => Ratio { above: Huge.zero(), below: Huge.one() }
    :digits(cycle) => cycle_value(cycle, base)
    :known(division) => Ratio {
      above: from_word(division.remainder),
      below: from_word(division.denominator),
    }
  }

  // Moving the point past the lead-in leaves a whole number, plus the cycle's value. That's in
  // lowest terms, so only the move can bring in a common factor.
  moved = cycle_above.add(whole.mul(lead_in.scale).add(lead_in.value).mul(cycle_below))
  Ratio { above, below } = Ratio { above: moved, below: lead_in.scale }.in_lowest_terms()
  huge.both(above.size(), () => above.digits(), () => below.mul(cycle_below).digits())
}

data Ratio { above: Huge, below: Huge }

fn Ratio.in_lowest_terms(take self) -> Ratio {
  if @below.is_one() { return self }

  common = gcd(@above, @below)
  @over(common) else panic("a gcd divides both")
}

// Returns none if the numerator isn't a multiple of this factor of the denominator.
fn Ratio.over(take self, factor: Huge) -> Ratio? {
  if factor.is_one() { return self }

  (above, below) =
    huge.both(@below.size(), () => divide(@above, factor), () => divide(@below, factor))
  if not above.remainder.is_zero() { return none }
  Ratio { above: above.quotient, below: below.quotient }
}

// Returns 0.(cycle) in lowest terms. For 0.(27) that's 27/99, or 3/11.
fn cycle_value(cycle: Str, base: Base) -> Ratio {
  if huge_parsing.read_halves(cycle, base) is some((high, low)) {
    return even_cycle_value(high, low)
  }

  Ratio.of_cycle(huge_parsing.read(cycle, base)).in_lowest_terms()
}

fn Ratio.of_cycle(take run: Scaled) -> Ratio {
  Ratio { above: take run.value, below: (take run.scale).sub(Huge.one()) }
}

// If each half's scale is s, the denominator is (s + 1)(s - 1). Modulo those, the numerator is the
// difference and the sum of the halves. So two gcds of half the size will do, each on its own core.
fn even_cycle_value(high: Scaled, low: Scaled) -> Ratio {
  (of_difference, of_sum) = huge.both(
    low.scale.size(),
    () => gcd(low.value.sub(high.value), low.scale.add(Huge.one())),
    () => gcd(low.value.add(high.value), low.scale.sub(Huge.one())),
  )

  // In an odd base, both gcds may have counted the same factor of 2.
  common = of_difference.mul(of_sum)
  Ratio.of_cycle(high.join(low)).over(common)
    else Ratio.of_cycle(high.join(low)).over(divide(common, from_word(2)).quotient)
    else panic("s + 1 and s - 1 share no other factor")
}

fn from_word(word: u64) -> Huge { Huge.from_digits("{word}") }
