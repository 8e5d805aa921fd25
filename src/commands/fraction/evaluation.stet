// Works out the fraction that a whole expansion stands for. A short one's is proved, and a long
// one's is checked by remainders.
import /src/arithmetic/arithmetic_spec { Count }
import /src/arithmetic/division { Base }
import ./checksum
import ./fraction_spec { is_checked, is_value_of }
import ./magnitude
import ./written { Written }

// Up to this many bytes of digits, the proved arithmetic takes only a moment.
const max_exact_bytes = 1000

// Returns the fraction as N/D, in lowest terms.
pub fn spell(parts: Written, base: Base) -> Text {
  claim if succeeds { is_value_of(result, parts, base) }

  if parts.size() <= max_exact_bytes {
    parts.fraction(base).spelled()
  } else {
    spell_long(parts, base)
  }
}

fn spell_long(parts: Written, base: Base) -> Text {
  claim if succeeds { is_checked(result, parts, base) }

  (numerator, denominator) = magnitude.in_decimal(parts, base)
  if not (is_plain(numerator)
      and is_plain(denominator)
      and checksum.confirms(parts, base, numerator, denominator)) {
    panic("the huge integers' arithmetic is exact")
  }

  spec above = Count { value: value_of_digits(numerator, 10) }
  proof one_decimal(numerator)
  proof one_decimal(denominator)
  sign = if parts.is_negative and numerator != "0" { "-" } else { "" }
  prove sign + numerator
    == signed_decimal(if parts.is_negative { -above.value } else { above.value })
  "{sign}{numerator}/{denominator}"
}

// Whether a number is written with no zero to spare.
fn is_plain(digits: Str) -> Bool { digits.size == 1 or (digits.size > 1 and digits[0] != '0') }
