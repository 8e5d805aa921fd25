fn exact_tail(remainder: u64, denominator: Positive) -> u32 {
  u32(remainder.div_wide(0, denominator).0 >> 32)
}

test "an estimate is never too high, nor 3 too low" (
  numerator: u64,
  denominator: Positive,
  scale: u64,
) {
  var remainder = numerator % denominator, estimates = [u32(0); 33]
  Estimator(scale, denominator, 32).estimate(remainder, edit estimates)
  for estimate in estimates {
    expect 0 <= Int(exact_tail(remainder, denominator)) - estimate < 3
    remainder = mul_mod(remainder, scale, denominator)
  }
}

// Returns the two halves' digits, from estimates that are too low by these errors.
fn split_word(half_scale: Int, word: Int, next_tail: Int, errors: (Int, Int)) -> (Int, Int) {
  tail = ((word << 32) + next_tail) / (half_scale * half_scale)
  var estimates = [u32(max(next_tail - errors.1, 0)); 33]
  estimates[0] = u32(max(tail - errors.0, 0))
  halves = Splitter(u32(half_scale)).split(estimates)
  (leading(halves[0], u16(half_scale)), leading(halves[1], u16(half_scale)))
}

test "the worst estimates still give a word's own digits, at every scale that's used" {
  scales = List.filled_by(11, i => (i + 2).pow(4)) + List.filled_by(88, i => (i + 13).pow(2))
  for scale in scales {
    step = 1 << (scale * scale).bit_width()
    for next_tail in [0, 2, step - 1, step, step + 1, (1 << 32) - step - 1, (1 << 32) - 1] {
      for first in [0, 1, scale / 3, scale - 1] {
        for second in [0, 1, scale - 1] {
          for errors in [(0, 0), (0, 2), (2, 0), (2, 2)] {
            expect split_word(scale, first * scale + second, next_tail, errors) == (first, second)
          }
        }
      }
    }
  }
}
