// What `fraction` has to print, as the claims have it. None of this is built into the program.
import /src/arithmetic/arithmetic_spec { Count }
import /src/arithmetic/division { Base }
import /src/arithmetic/rational { Fraction }
import ./checksum
import ./written { Written }

spec fn is_exact(text: [u8], parts: Written, base: Base) -> Bool {
  parts.has_only_digits(base)
    and any found: Fraction { parts.stands_for(found, base) and text == found.text_of() }
}

pub spec fn is_checked(text: [u8], parts: Written, base: Base) -> Bool {
  any above: Count {
    any below: Count {
      above.value >= 0
        and below.value >= 0
        and checksum.agrees(parts, base, above.value, below.value)
        and text
          == signed_decimal(if parts.is_negative { -above.value } else { above.value })
            + "/"
            + decimal(below.value)
    }
  }
}

pub spec fn is_value_of(text: [u8], parts: Written, base: Base) -> Bool {
  opaque
  if parts.size() <= 1000 { is_exact(text, parts, base) } else { is_checked(text, parts, base) }
}

pub spec fn is_fraction_as_written(fraction_text: [u8], expansion: [u8], base: Base) -> Bool {
  any parts: Written {
    parts.is_read_from(expansion, base) and is_value_of(fraction_text, parts, base)
  }
}

spec data AnyBytes { bytes: List<u8> }

// The same, where the case of a letter doesn't matter.
pub spec fn is_fraction_of(fraction_text: [u8], expansion: [u8], base: Base) -> Bool {
  opaque
  any same: AnyBytes {
    same.bytes.lower_ascii() == expansion.lower_ascii()
      and is_fraction_as_written(fraction_text, same.bytes, base)
  }
}

pub proof fn case_is_ignored(held: [u8], base: Base) {
  claim every expansion: List<u8> {
    every text: Text {
      if held.lower_ascii() == expansion.lower_ascii()
          and is_fraction_as_written(text, held, base) {
        is_fraction_of(text, expansion, base)
      }
    }
  }
}

// An expansion of up to 1,000 bytes never rests on the check by remainders.
pub proof fn short_ones_are_exact(text: [u8], expansion: [u8], parts: Written, base: Base) {
  require expansion.size <= 1000,
    parts.is_read_from(expansion, base),
    is_value_of(text, parts, base)
  claim is_exact(text, parts, base)
}

// A command that fails leaves its reader nothing, and that's never taken for 0.
pub proof fn nothing_has_no_answer(text: [u8], base: Base) {
  claim not is_fraction_of(text, [], base)
}
