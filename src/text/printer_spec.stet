// The text of a division's digits, as the claims have it. None of this is built into the program.
import /src/arithmetic/division { Division, carries_on }
import ./notation { digits_in, is_run, length_of, number_in, numerals_in, symbol }

part proofs/printer_spec

// The first digits of ordinary long division, one by one. Above base 36, each has a colon before
// it.
pub spec fn text_of(division: Division, count: Int) -> [u8] {
  claim result.size >= count

  if count <= 0 { return [] }

  digit = max(division.digit_at(count), 0)
  text_of(division, count - 1)
    + if division.base <= 36 { [symbol(digit)] } else { [':'] + decimal(digit) }
}

// The same digits as they're printed, with colons only between them.
pub spec fn window(division: Division, count: Int) -> [u8] {
  text_of(division, count)[Int(division.base > 36 and count > 0)..]
}
