part of printer_spec

// Digits that are spelled from a later remainder join on to the earlier ones.
pub proof fn texts_join(division: Division, later: Division, count: Int, more: Int) {
  require count >= 0, more >= 0, later.remainder == division.remainder_after(count)
  require later.denominator == division.denominator, later.base == division.base
  claim text_of(division, count + more) == text_of(division, count) + text_of(later, more)

  if more > 0 {
    texts_join(division, later, count, more - 1)
    carries_on(division, later, count, more - 1)
  }
}

// The first bytes of a window are those of the digits that they've begun. If they stop between two
// digits, they're all of those.
pub proof fn start_of_window(division: Division, count: Int, size: Int, begun: Int) {
  spec whole = window(division, count)

  require count >= 0, 0 <= size <= whole.size
  require begun == if division.base <= 36 { size } else { whole[..size].count_of(':') + 1 }

  claim whole[..size].is_prefix_of(window(division, begun))
  claim if division.base <= 36 or whole.get(size) == ':' {
    whole[..size] == window(division, begun)
  }

  if division.base <= 36 {
    symbols_are_bytes(division, count)
  } else if count > 0 {
    starts_with_colon(division, count)
    start_of_numerals(division, count, size + 1)
  }
}

proof fn symbols_are_bytes(division: Division, count: Int) {
  require division.base <= 36, count >= 0
  claim text_of(division, count).size == count
}

proof fn starts_with_colon(division: Division, count: Int) {
  require division.base > 36, count >= 0
  claim count == 0 or text_of(division, count)[0] == ':'
  claim text_of(division, count).count_of(':') == count

  if count > 0 {
    starts_with_colon(division, count - 1)
    prove decimal(max(division.digit_at(count), 0)).count_of(':') == 0
  }
}

proof fn start_of_numerals(division: Division, count: Int, size: Int) {
  spec whole = text_of(division, count)

  require division.base > 36, count >= 0, 0 <= size <= whole.size

  spec begun = text_of(division, whole[..size].count_of(':'))
  claim whole[..size].is_prefix_of(begun)
  claim if size == whole.size or whole[size] == ':' { whole[..size] == begun }

  if count > 0 {
    earlier = text_of(division, count - 1)
    figures = decimal(max(division.digit_at(count), 0))
    if size <= earlier.size {
      start_of_numerals(division, count - 1, size)
    } else {
      starts_with_colon(division, count - 1)
      prove figures[..size - earlier.size - 1].count_of(':') == 0
    }
  }
}

// Reading a window gives back the digits that were spelled.
pub proof fn window_reads_back(division: Division, count: Int) {
  spec (text, base) = (window(division, count), Int(division.base))

  require count >= 0

  claim is_run(text, base) and length_of(text, base) == count
  claim division.remainder * base.power(count)
    == number_in(text, base) * division.denominator + division.remainder_after(count)

  if count > 0 {
    window_reads_back(division, count - 1)
    (earlier, digit) = (window(division, count - 1), division.digit_at(count))
    prove 0 <= digit < base
    if base > 36 {
      decimal_back(digit)
      parts_join(earlier, ':', decimal(digit))
      prove text == if count == 1 { decimal(digit) } else { earlier + [':'] + decimal(digit) }
      prove numerals_in(text) == numerals_in(earlier) + [digit]
    }

    prove number_in(text, base) == number_in(earlier, base) * base + digit
  }
}

// And it gives them back one by one.
pub proof fn window_has_digits(division: Division, count: Int) {
  spec digits = digits_in(window(division, count), division.base)

  require count >= 0

  claim digits.size == count and every at, digit in digits { digit == division.digit_at(at + 1) }

  if count > 0 {
    window_has_digits(division, count - 1)
    (earlier, digit) = (window(division, count - 1), division.digit_at(count))
    prove 0 <= digit < division.base
    if division.base > 36 {
      parts_join(earlier, ':', decimal(digit))
      prove window(division, count)
        == if count == 1 { decimal(digit) } else { earlier + [':'] + decimal(digit) }
    }
  }
}
