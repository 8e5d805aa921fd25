// The text of a division's digits, as the claims have it. None of this is built into the program.
import ./division { Division, carries_on }
import ./notation { symbol }

// The first digits of ordinary long division, one by one. Above base 36, each has a colon before
// it.
pub spec fn text_of(division: Division, count: Int) -> [u8] {
  claim result.size >= count

  if count <= 0 { return [] }

  digit = max(division.digit_at(count), 0)
  text_of(division, count - 1)
    + if division.base <= 36 { [symbol(digit)] } else { [':'] + decimal(digit) }
}

// The same digits as they're printed, with colons only between them.
pub spec fn window(division: Division, count: Int) -> [u8] {
  text_of(division, count)[Int(division.base > 36 and count > 0)..]
}

// Digits that are spelled from a later remainder join on to the earlier ones.
pub proof fn texts_join(division: Division, later: Division, count: Int, more: Int) {
  require count >= 0, more >= 0, later.remainder == division.remainder_after(count)
  require later.denominator == division.denominator, later.base == division.base
  claim text_of(division, count + more) == text_of(division, count) + text_of(later, more)

  if more > 0 {
    texts_join(division, later, count, more - 1)
    carries_on(division, later, count, more - 1)
  }
}

pub proof fn symbols_make_text(text: [u8], division: Division, count: Int) {
  require division.base <= 36, 0 <= count <= text.size
  require every i in 0..count { text[i] == symbol(division.digit_at(i + 1)) }
  claim text[..count] == text_of(division, count)

  if count > 0 { symbols_make_text(text, division, count - 1) }
}
