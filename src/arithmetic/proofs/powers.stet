part of powers

proof fn offset_is_outweighed(bits: Int, offset_bits: Int, too_many: Int) {
  require 0 <= bits < too_many, 0 <= offset_bits < too_many
  claim 2.power(too_many) >= 2.power(bits) + big.power(2, offset_bits)
}

proof fn fits_in_bits(number: Int, length: Int, bits: Int) {
  require bits >= 0, length >= 0, number < big.power(2, length)
  require length == 0 or big.power(2, length - 1) <= number
  claim (length <= bits) == (number < 2.power(bits))

  library_power(2, length - 1)
}

proof fn size_of_power(base: Int, exponent: Int, doublings: Int, bits: Int) {
  require base >= 0, exponent >= 1, bits >= 0
  claim if base <= 1 { base.power(exponent) == base }
  claim if doublings >= 1 and base >= 2.power(doublings) and exponent > bits / doublings {
    base.power(exponent) >= 2.power(bits)
  }

  if base <= 1 {
    if exponent > 1 { size_of_power(base, exponent - 1, doublings, bits) }
  }

  if doublings >= 1 and base >= 2.power(doublings) and exponent > bits / doublings {
    power_grows_with_base(2.power(doublings), base, exponent)
    power_of_power(2, doublings, exponent)
  }
}

proof fn sum_by_remainder(a: Int, b: Int, modulus: Int) {
  require a >= 0, modulus >= 1
  claim (a % modulus + b).floor_mod(modulus) == (a + b).floor_mod(modulus)
}

proof fn is_floor_mod(number: Int, modulus: Int, quotient: Int, remainder: Int) {
  require 0 <= remainder < modulus, number == quotient * modulus + remainder
  claim number.floor_mod(modulus) == remainder
}
