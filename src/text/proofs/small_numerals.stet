part of small_numerals

spec fn digit_at(estimates: [u32], base: u16, at: Int) -> Int {
  claim result >= 0

  max(estimated_digit(estimates, base, 2, max(at, 0)), 0)
}

spec fn has_figures(figures: [u8], at: Int, digit: Int) -> Bool {
  0 <= digit < 100
    and 0 <= 2 * at < figures.size - 1
    and figures[2 * at] == '0' + digit / 10
    and figures[2 * at + 1] == '0' + digit % 10
}

spec fn is_wide(mask: u8, at: Int) -> Bool { 0 <= at < 8 and (mask >> at) & 1 == 1 }

// Whether this many digits have their figures, and their bits in the masks.
spec fn are_spelled(figures: [u8], wide: [u8], estimates: [u32], base: u16, count: Int) -> Bool {
  count <= 8 * wide.size
    and (every i in 0..count { has_figures(figures, i, digit_at(estimates, base, i)) })
    and every i in 0..count {
      is_wide(wide[i / 8], i % 8) == (digit_at(estimates, base, i) >= 10)
    }
}

proof fn digit_of_half(half: u16, base: u16, at: Int) {
  require 0 <= at < 2, base <= max_base
  claim leading(half *% (if at == 0 { 1 } else { base }), base) == digit_in(half, base, at)
  claim 0 <= digit_in(half, base, at) < 100
}

// Where a digit's text starts in its group.
fn start_of(mask: u8, digit: u8) -> Int {
  2 * Int(digit) + (u32(mask) & ((u32(1) << min(digit, 8)) - 1)).count_ones()
}

fn is_laid_out(layout: [u8; 32], mask: u8, digit: u8) -> Bool {
  (start, end) = (start_of(mask, digit), start_of(mask, digit + 1))
  end == start + 2 + Int((mask >> digit) & 1)
    and end <= 24
    and layout[start] == ':'
    and layout[end - 1] == 2 * digit + 1
    and (end == start + 2 or layout[start + 1] == 2 * digit)
}

proof fn group_is_laid_out(
  text: [u8],
  from: Int,
  own: [u8],
  mask: u8,
  estimates: [u32],
  base: u16,
  first: Int,
  count: u8,
) {
  require from >= 0, text.size == from + 32, own.size == 16, first >= 0, count <= 8
  require text[..from] == numerals_of(estimates, base, first)
  require every k in 0..32 {
    text[from + k] == max(own[layouts[mask][k] & 15], layouts[mask][k])
  }

  require every k in 0..8 {
    has_figures(own, k, digit_at(estimates, base, first + k))
      and is_wide(mask, k) == (digit_at(estimates, base, first + k) >= 10)
  }

  claim text[..from + start_of(mask, count)] == numerals_of(estimates, base, first + count)

  if count > 0 {
    group_is_laid_out(text, from, own, mask, estimates, base, first, count - 1)
    prove is_laid_out(layouts[mask], mask, count - 1)
    digit = digit_at(estimates, base, first + count - 1)
    start = from + start_of(mask, count - 1)
    prove has_figures(own, count - 1, digit)
    prove text[start] == ':'
    prove text[start + 1..from + start_of(mask, count)] == decimal(digit)
  }
}
