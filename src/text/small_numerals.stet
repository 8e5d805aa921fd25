// Spells a block of words from their tails, in a base whose digits are numbers below 100.
//
// Each digit is first spelled as two figures. A shuffle then lays out 8 digits at a time, with a
// separator before each and without their leading zeros.
import masks
import cpu/simd512
import /src/arithmetic/tails { Splitter, digit_in, estimated_digit, half_at, leading, row_words }
import ./notation

part proofs/small_numerals

pub const max_base = 100

// A group of 8 digits is stored as 32 bytes whatever its size, so the text needs some to spare.
pub const spare_bytes = 8

// Says where each byte of a group's text comes from: one of its 16 figures, or else the separator.
// There's a layout for each mask of the digits that have two figures.
const layouts: Layouts = all_layouts()

// The build checks this as it makes the table.
type Layouts = [[u8; 32]; 256]
  where every mask in 0..256 {
    every digit in 0..8 { is_laid_out(it[mask], u8(mask), u8(digit)) }
  }

fn all_layouts() -> [[u8; 32]; 256] {
  var all = [[notation.separator; 32]; 256]
  for mask, edit layout in all {
    var at = 0
    for digit in 0..8 {
      at += 1
      for figure in 2 * digit + 1 - ((mask >> digit) & 1)..2 * digit + 2 {
        layout[at] = u8(figure)
        at += 1
      }
    }
  }

  all
}

// The text of the first digits that are taken from these estimates.
pub spec fn numerals_of(estimates: [u32], base: u16, count: Int) -> [u8] {
  if count <= 0 { return [] }
  numerals_of(estimates, base, count - 1) + [':'] + decimal(digit_at(estimates, base, count - 1))
}

// Spells the first `count` digits, 4 to a word, and returns the size of their text.
pub fn spell(estimates: [u32], base: u16, count: Size, edit text: [u8]) -> Size {
  claim result <= text.size and text[..result] == numerals_of(estimates, base, count)

  var end = spell_groups(estimates, base, count.ceil_div(8), edit text)
  for dropped in 0..count.round_up(8) - count {
    spec kept = count.round_up(8) - dropped

    invariant 0 <= end <= text.size and text[..end] == numerals_of(estimates, base, kept)

    spec shorter = numerals_of(estimates, base, kept - 1).size
    prove text[shorter] == ':' and every i in shorter + 1..end { text[i] != ':' }
    end = text[..end].find_last(notation.separator) else panic("each digit has a separator")
  }

  end
}

simd fn spell_groups(estimates: [u32], base: u16, groups: Size, edit text: [u8]) -> Size {
  require base <= max_base, 2 * groups < estimates.size <= tails.max_block_words + 1
  require text.size >= 24 * groups + spare_bytes, (estimates.size - 1) % row_words == 0
  claim result <= text.size and text[..result] == numerals_of(estimates, base, 8 * groups)

  simd512.enable()
  var figures = [u8(0); 8 * tails.max_block_words], wide = [u8(0); tails.max_block_words / 2]
  splitter = Splitter(base * base)
  var skips = [u16(0); 32]
  for k in 0..32 {
    skips[k] = if k % 2 == 0 { 1 } else { base }
  }

  for row in 0..(estimates.size - 1) / row_words {
    invariant are_spelled(figures, wide, estimates, base, 128 * row)

    halves = splitter.split(estimates[row * row_words..row * row_words + row_words + 1])
    prove every k in 0..64 {
      halves[k] == half_at(estimates, Int(base).power(2), 64 * row + k)
    }

    for part in 0..4 {
      invariant are_spelled(figures, wide, estimates, base, 128 * row + 32 * part)

      at = 4 * row + part
      var digits = [u16(0); 32], spelled = [u16(0); 32]
      for k in 0..32 { digits[k] = halves[16 * part + k / 2] }
      for k in 0..32 { digits[k] = leading(digits[k] *% skips[k], base) }
      prove every k in 0..32 { digits[k] == digit_at(estimates, base, 32 * at + k) } by {
        digit_of_half(halves[16 * part + k / 2], base, k % 2)
      }

      for k in 0..32 { spelled[k] = two_figures(digits[k]) }
      prove every k in 0..32 { digits[k] < 100 }

      prove every k in 0..32 {
        spelled[k] % 256 == '0' + digits[k] / 10 and spelled[k] / 256 == '0' + digits[k] % 10
      }

      for k in 0..64 {
        invariant every j in 0..k {
          figures[64 * at + j]
            == if j % 2 == 0 { spelled[j / 2] % 256 } else { spelled[j / 2] / 256 }
        }

        figures[64 * at + k] = u8.wrap(spelled[k / 2] >> (8 * (k % 2)))
      }

      are_wide = masks.bitmask_x32(k => digits[k] >= 10)
      wide.store_le32(4 * at, are_wide)
    }
  }

  var end: Size = 0
  for group in 0..groups {
    invariant end <= 24 * group  // This shows that the stores are in bounds.

    // A store's spare bytes only land past the text so far.
    invariant text[..end] == numerals_of(estimates, base, 8 * group)

    mask = wide[group]
    var own = [u8(0); 16], layout = [u8(0); 32]
    for k in 0..16 { own[k] = figures[16 * group + k] }
    for k in 0..32 { layout[k] = layouts[mask][k] }

    // A figure is above any place in a layout, and below the separator.
    for k in 0..32 { text[end + k] = max(own[Int(layout[k] & 15)], layout[k]) }
    prove every k in 0..8 {
      has_figures(own, k, digit_at(estimates, base, 8 * group + k))
        and is_wide(mask, k) == (digit_at(estimates, base, 8 * group + k) >= 10)
    }

    proof group_is_laid_out(text[..end + 32], end, own, mask, estimates, base, 8 * group, 8)
    end += 16 + mask.count_ones()
  }

  end
}

// Returns the figure for the tens in the low byte, and the one for the units in the high byte.
inline fn two_figures(digit: u16) -> u16 {
  claim if digit < 100 {
    result % 256 == '0' + digit / 10 and result / 256 == '0' + digit % 10
  }

  tens = leading(digit, 6554)  // 2^16 / 10, rounded up
  (digit <<% 8) -% tens *% (10 * 256 - 1) +% 0x3030
}
