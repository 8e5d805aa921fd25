part of tails

// A fraction in units of 2^-64, rounded down.
spec fn ratio(numerator: Int, denominator: Positive) -> Int { numerator * (1 << 64) / denominator }

// The top 32 bits of the fractional part of a sum of multiples of two ratios.
spec fn top_of_sum(low: Int, for_low: Int, high: Int, for_high: Int) -> Int {
  (low * for_low + high * for_high) / (1 << 32) % (1 << 32)
}

spec fn is_estimate_or_wrapped(tail: Int, remainder: Int, denominator: Int) -> Bool {
  opaque
  if tail >= doubtful and remainder <= denominator / 2 {
    is_estimate(0, remainder, denominator)
  } else {
    is_estimate(tail, remainder, denominator)
  }
}

// Each ratio is short by less than a unit, so the sum is short by less than 2^33 of them. That's 2
// in the tail, and dropping the low bits loses less than 1 more.
proof fn product_is_close(start: u64, low: u32, high: u32, power: Int, denominator: Positive) {
  require power >= 0, start == high * (1 << 32) + low

  spec shifted = power * (1 << 32) % denominator
  spec tail = top_of_sum(low, ratio(power, denominator), high, ratio(shifted, denominator))
  spec remainder = start * power % denominator
  claim is_estimate_or_wrapped(tail, remainder, denominator)

  exact = low * power + high * shifted
  sum = low * ratio(power, denominator) + high * ratio(shifted, denominator)
  lost = low * (power * (1 << 64) % denominator) + high * (shifted * (1 << 64) % denominator)
  prove exact % denominator == remainder

  // The sum is the exact one, less what the ratios lost in rounding.
  prove sum * denominator + lost == exact * (1 << 64)
  prove 0 <= lost < (1 << 33) * denominator
  unwrapped = sum / (1 << 32) - exact / denominator * (1 << 32)
  prove 0 <= sum % (1 << 32) * denominator <= ((1 << 32) - 1) * denominator
  wrapping_shows(unwrapped, tail, remainder, denominator)
}

proof fn wrapping_shows(unwrapped: Int, tail: Int, remainder: Int, denominator: Int) {
  require 0 <= remainder < denominator, is_estimate(unwrapped, remainder, denominator)
  require 0 <= tail < 1 << 32, (tail - unwrapped) % (1 << 32) == 0
  claim is_estimate_or_wrapped(tail, remainder, denominator)
}
