// Spells a block of words from their tails, in a base whose digits are single symbols.
import cpu/simd512
import /src/arithmetic/modular
import /src/arithmetic/tails { Splitter, digit_in, estimated_digit, half_at, leading, row_words }
import ./notation { symbol }

const symbols = notation.symbol_table<64>()

// The largest base in which a word can hold 8 digits.
pub const max_base_for_eights = 12

// Spells 8 digits for each tail but the last.
pub simd fn spell_eights(estimates: [u32], base: u16, edit text: [u8]) {
  require base <= max_base_for_eights, text.size == 8 * (estimates.size - 1)
  require base >= 2, (estimates.size - 1) % row_words == 0
  claim every i in 0..text.size { text[i] == symbol(estimated_digit(estimates, base, 4, i)) }

  simd512.enable()
  splitter = Splitter(u32(base * base) * (base * base))
  var skips = [u16(0); 64]
  for k in 0..64 {
    skips[k] = if k % 2 == 0 { 1 } else { base * base }
  }

  prove splitter.half_scale == Int(base).power(4)
  for row in 0..(estimates.size - 1) / row_words {
    at = row * row_words
    halves = splitter.split(estimates[at..at + row_words + 1])
    prove every k in 0..64 {
      halves[k] == half_at(estimates, Int(base).power(4), 2 * at + k)
    }

    // A half is spelled as two pairs, and the second copy skips the first pair.
    var early = [u16(0); 64], late = [u16(0); 64]
    for k in 0..64 { early[k] = halves[k / 2] }
    for k in 0..64 { late[k] = halves[32 + k / 2] }
    for k in 0..64 {
      (early[k], late[k]) = (early[k] *% skips[k], late[k] *% skips[k])
    }

    prove every k in 0..128 {
      digit_in(early[k / 2], base, k % 2) == estimated_digit(estimates, base, 4, 8 * at + k)
    } by {
      skipping_a_pair(halves[k / 4], early[k / 2], base, k % 4)
    }

    prove every k in 0..128 {
      digit_in(late[k / 2], base, k % 2) == estimated_digit(estimates, base, 4, 8 * at + 128 + k)
    } by {
      skipping_a_pair(halves[32 + k / 4], late[k / 2], base, k % 4)
    }

    spell_pairs(early, base, edit text[8 * at..8 * at + 128])
    spell_pairs(late, base, edit text[8 * at + 128..8 * at + 256])
  }
}

// Spells 4 digits for each tail but the last.
pub simd fn spell_fours(estimates: [u32], base: u16, edit text: [u8]) {
  require base <= 36, text.size == 4 * (estimates.size - 1)
  require base >= 2, (estimates.size - 1) % row_words == 0
  claim every i in 0..text.size { text[i] == symbol(estimated_digit(estimates, base, 2, i)) }

  simd512.enable()
  splitter = Splitter(base * base)
  prove splitter.half_scale == Int(base).power(2)
  for row in 0..(estimates.size - 1) / row_words {
    invariant every i in 0..128 * row { text[i] == symbol(estimated_digit(estimates, base, 2, i)) }

    at = row * row_words
    halves = splitter.split(estimates[at..at + row_words + 1])

    spell_pairs(halves, base, edit text[4 * at..4 * at + 128])
  }
}

// Spells the first two digits of each fraction.
inline fn spell_pairs(fractions: [u16; 64], base: u16, edit text: [u8]) {
  require text.size == 128
  proved require 2 <= base <= 36
  claim every k in 0..128 { text[k] == symbol(digit_in(fractions[k / 2], base, k % 2)) }

  // The second digit is worked out 8 bits up, where it belongs.
  var firsts = [u16(0); 64], seconds = [u16(0); 64], digits = [u8(0); 128]
  for k in 0..64 {
    invariant every j in 0..k {
      firsts[j] == digit_in(fractions[j], base, 0)
        and firsts[j] < 36
        and seconds[j] / 256 == digit_in(fractions[j], base, 1)
        and seconds[j] / 256 < 36
    }

    firsts[k] = leading(fractions[k], base)
    seconds[k] = leading(fractions[k] *% base, base <<% 8)
  }

  for k in 0..128 {
    digits[k] = if k % 2 == 0 { u8.wrap(firsts[k / 2]) } else { u8(seconds[k / 2] >> 8) }
  }

  prove every digit in 0..36 { symbols[digit] == symbol(digit) }
  for k in 0..128 { text[k] = symbols[Int(digits[k] & 63)] }
}

proof fn skipping_a_pair(half: u16, pair: u16, base: u16, at: Int) {
  require 2 <= base <= max_base_for_eights, 0 <= at < 4
  require pair == if at < 2 { half } else { half * (base * base) % (1 << 16) }
  claim digit_in(pair, base, at % 2) == digit_in(half, base, at)

  modular.reduce_factor(half * (base * base), base, 1 << 16)
}
