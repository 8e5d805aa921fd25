part of numerals

// Whether a 64-bit fraction starts with the `count` digits that come after this place.
spec fn has_digits(fraction: Int, division: Division, place: Int, count: Int) -> Bool {
  scale = Int(division.base).power(count)
  fraction * scale / (1 << 64) == division.remainder_after(place) * scale / division.denominator
}

proof fn digit_comes_off(fraction: u64, division: Division, place: Int, count: Int) {
  require place >= 0, count >= 1, has_digits(fraction, division, place, count)
  claim fraction * division.base / (1 << 64) == division.digit_at(place + 1)
  claim has_digits(fraction * division.base % (1 << 64), division, place + 1, count - 1)

  rest = Int(division.base).power(count - 1)
  digits_split(fraction, 1 << 64, division.base, rest)
  digits_split(division.remainder_after(place), division.denominator, division.base, rest)
}

proof fn fraction_has_word(word: Int, scale: Int, high: u64, low: u64) {
  require 0 <= word < scale < 1 << 63, high * (1 << 64) + low == (1 << 128) / scale

  spec fraction = word * high + word * low / (1 << 64) + 2
  claim 0 <= fraction < 1 << 64 and fraction * scale / (1 << 64) == word

  dropped = word * low % (1 << 64)
  error = (1 << 128) % scale

  // Before the 2 is added, it's short by what the two roundings lost.
  prove ((fraction - 2) * scale - word * (1 << 64)) * (1 << 64) == -(word * error) - dropped * scale
  prove 0 <= word * error < scale * (1 << 64)
  prove 0 <= dropped * scale < scale * (1 << 64)
}

proof fn figures_of(number: u64) {
  claim decimal(number).size == max(number, 1).ilog10() + 1

  figures_between(number, max(number, 1).ilog10())
}

proof fn figures_between(number: Int, exponent: Int) {
  require number >= 0, exponent >= 0, pow10(exponent) <= max(number, 1) < pow10(exponent + 1)
  claim decimal(number).size == exponent + 1

  if exponent > 0 { figures_between(number / 10, exponent - 1) }
}
