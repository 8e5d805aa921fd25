part of tails

spec fn centered(tail: Int, next_tail: Int, shift: Int) -> Int {
  require shift >= 0

  (tail + ((1 << 32) - 1 - next_tail) / (1 << shift)) % (1 << 32)
}

spec fn width(scale: Int) -> Int {
  claim 0 <= result <= 32

  if 0 <= scale < 1 << 32 { u32(scale).bit_width() } else { 0 }
}

spec fn first_half(tail: Int, next_tail: Int, scale: Int) -> Int {
  word = centered(tail, next_tail, width(scale * scale))
  centered(word, word * scale % (1 << 32), width(scale)) / (1 << 16)
}

spec fn second_half(tail: Int, next_tail: Int, scale: Int) -> Int {
  centered(tail, next_tail, width(scale * scale)) * scale % (1 << 32) / (1 << 16)
}

// What `Splitter.split` makes of the tails, in exact arithmetic.
pub spec fn half_at(tails: [u32], scale: Int, at: Int) -> Int {
  if at < 0 or at / 2 + 1 >= tails.size { return 0 }

  (tail, next_tail) = (tails[at / 2], tails[at / 2 + 1])
  if at % 2 == 0 { first_half(tail, next_tail, scale) } else { second_half(tail, next_tail, scale) }
}

// Whether a half starts with the same digits as remainder/denominator, as many as the scale holds.
spec fn starts_like(half: Int, remainder: Int, denominator: Int, scale: Int) -> Bool {
  require denominator >= 1

  0 <= half < 1 << 16 and half * scale / (1 << 16) == remainder * scale / denominator
}

// `steps` is what `center` adds, where `step` is 2^shift and there are `all_steps` in 2^32.
proof fn centering_stays_inside(next_tail: Int, scale: Int, step: Int, all_steps: Int) {
  require 0 <= next_tail < 1 << 32, 1 <= scale < step, step * all_steps == 1 << 32

  spec steps = ((1 << 32) - 1 - next_tail) / step
  claim steps >= 0 and next_tail + steps * scale >= (all_steps - 1) * scale
  claim steps == 0 or next_tail + steps * scale < (1 << 32) - (step - scale)
}

// A square is never one less than a multiple of 4, which leaves room for the next tail's error.
proof fn word_has_room(scale: Int) {
  require 2 <= scale <= max_half_scale

  spec step = 1 << width(scale * scale)
  claim scale * scale + 2 <= step and step * ((1 << 32) / step) == 1 << 32
  claim ((1 << 32) / step - 4) * scale >= 1 << 16

  prove scale * scale % 4 <= 1
}

// The centered tail starts with the word's digits, and goes on to nearly 2^16 of a half's units.
proof fn word_is_centered(
  tail: u32,
  next_tail: u32,
  remainder: Int,
  denominator: Int,
  half_scale: Int,
) {
  spec scale = half_scale * half_scale

  require 0 <= remainder < denominator, 2 <= half_scale <= max_half_scale
  require is_estimate(tail, remainder, denominator)
  require is_estimate(next_tail, remainder * scale % denominator, denominator)

  spec digits = remainder * scale / denominator
  spec beyond = centered(tail, next_tail, width(scale)) * scale - digits * (1 << 32)
  claim (1 << 16) * half_scale <= beyond < 1 << 32

  step = 1 << width(scale)
  all_steps = (1 << 32) / step
  steps = ((1 << 32) - 1 - next_tail) / step
  word_has_room(half_scale)
  centering_stays_inside(next_tail, scale, step, all_steps)
  tails_agree(tail, next_tail, remainder, denominator, scale)
  prove (1 << 16) * half_scale <= (tail + steps) * scale - digits * (1 << 32) < 1 << 32
  prove digits < scale
  prove tail + steps < 1 << 32
}

// Past the word's digits, a tail is the next tail, to within their errors.
proof fn tails_agree(tail: Int, next_tail: Int, remainder: Int, denominator: Int, scale: Int) {
  require 0 <= remainder < denominator, scale >= 1, is_estimate(tail, remainder, denominator)
  require is_estimate(next_tail, remainder * scale % denominator, denominator)

  spec digits = remainder * scale / denominator
  spec beyond = tail * scale - digits * (1 << 32)
  claim next_tail - 3 * scale < beyond < min(next_tail + 3, 1 << 32)
}

proof fn halves_are_exact(tail: u32, next_tail: u32, remainder: Int, denominator: Int, scale: Int) {
  require 0 <= remainder < denominator, 2 <= scale <= max_half_scale
  require is_estimate(tail, remainder, denominator)
  require is_estimate(next_tail, remainder * (scale * scale) % denominator, denominator)
  claim starts_like(first_half(tail, next_tail, scale), remainder, denominator, scale)
  claim starts_like(
    second_half(tail, next_tail, scale),
    remainder * scale % denominator,
    denominator,
    scale,
  )

  word = centered(tail, next_tail, width(scale * scale))
  second = word * scale % (1 << 32)
  word_is_centered(tail, next_tail, remainder, denominator, scale)
  digits = remainder * (scale * scale) / denominator
  prove word * (scale * scale) / (1 << 32) == digits
  digits_split(word, 1 << 32, scale, scale)
  digits_split(remainder, denominator, scale, scale)

  // The second half has room to lose its low 16 bits.
  prove second * scale % (1 << 32) >= (1 << 16) * scale
  cutting_keeps_digits(second, scale)
  half_is_centered(word, scale)
}

proof fn cutting_keeps_digits(fraction: Int, scale: Int) {
  require fraction >= 0, scale >= 1, fraction * scale % (1 << 32) >= ((1 << 16) - 1) * scale
  claim fraction / (1 << 16) * scale / (1 << 16) == fraction * scale / (1 << 32)
}

proof fn half_is_centered(word: Int, scale: Int) {
  require 0 <= word < 1 << 32, 2 <= scale <= max_half_scale

  spec second = word * scale % (1 << 32)
  claim centered(word, second, width(scale)) / (1 << 16) * scale / (1 << 16)
    == word * scale / (1 << 32)

  step = 1 << width(scale)
  steps = ((1 << 32) - 1 - second) / step
  division_is_unique(
    (word + steps) * scale,
    1 << 32,
    word * scale / (1 << 32),
    second + steps * scale,
  )
  cutting_keeps_digits(word + steps, scale)
}

proof fn half_is_exact(tails: [u32], division: Division, half_digits: Int, at: Int) {
  spec scale = Int(division.base).power(half_digits)

  require half_digits >= 1, scale <= max_half_scale, 0 <= at, at / 2 + 1 < tails.size
  require every j, tail in tails {
    is_estimate(tail, division.remainder_after(2 * half_digits * j), division.denominator)
  }

  claim starts_like(
    half_at(tails, scale, at),
    division.remainder_after(half_digits * at),
    division.denominator,
    scale,
  )

  word = at / 2
  place = 2 * half_digits * word
  power_of_sum(division.base, half_digits, half_digits)
  moves_by_power(division, place, half_digits)
  moves_by_power(division, place, 2 * half_digits)
  halves_are_exact(
    tails[word],
    tails[word + 1],
    division.remainder_after(place),
    division.denominator,
    scale,
  )
}

proof fn digit_is_exact(half: Int, division: Division, place: Int, half_digits: Int, at: Int) {
  spec base = Int(division.base)
  spec remainder = division.remainder_after(place)

  require place >= 0, 0 <= at < half_digits
  require starts_like(half, remainder, division.denominator, base.power(half_digits))

  claim digit_in(half, base, at) == division.digit_at(place + at + 1)

  power_of_sum(base, at + 1, half_digits - at - 1)
  digits_split(half, 1 << 16, base.power(at + 1), base.power(half_digits - at - 1))
  digits_split(
    remainder,
    division.denominator,
    base.power(at + 1),
    base.power(half_digits - at - 1),
  )
  digits_split(half, 1 << 16, base.power(at), base)
  digits_split(remainder, division.denominator, base.power(at), base)
  moves_by_power(division, place, at)
}
