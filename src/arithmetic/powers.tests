fn worked_out(text: Str, bits: u32 = 1000) -> Text? {
  (try (try parse(text)).below(bits)).decimal()
}

test "each form has its value" {
  expect worked_out("007") == "7"
  expect worked_out("10^100") == "1{"0".repeat(100)}"
  expect worked_out("02^010+007") == "1031"
  expect worked_out("2^3-6") == "2"
  expect worked_out("2^3-9") == "-1"
  expect worked_out("2^3{each("+", "-")}0") == "8"
  expect worked_out("{each("0", "1", "7", "9".repeat(400))}^{each("0", "000")}") == "1"
}

test "no other form is taken" {
  for text in [
    "", "^", "^2", "2^", "2^+1", "2^-1", "2^3+", "2^3-", "+2^3", "-2^3", "+8", "-0", " 2^3", "2 ^3",
    "2^ 3", "2^3 ", "2^3 +1", "2^3+ 1", "(2^3)", "2^(3)", "2^3^2", "2^^3", "2^3+2^1", "2^3+1+1",
    "2^3+1-1", "2^3-1+1", "2^3-1-1", "2^3+-1", "2^3-+1", "2^3--1", "100+1", "100-1", "1+2^3",
    "1e12", "2**3", "2*2^3", "1.5^2", "2^1.0", "1_0^2", "a^2", "0x10", "2^³", "2^3\n",
  ] {
    expect parse(text) is none
  }
}

test "a u64's range applies to the final value" {
  expect read_u64("2^64-1") == u64.max_value()
  expect read_u64("2^63+9223372036854775807") == u64.max_value()
  expect read_u64("10^2-100") == 0
  expect read_u64("10^400-{"9".repeat(400)}") == 1
  for text in ["2^64", "2^64+5", "2^63+9223372036854775808", "4^32", "3^41", "10^2-101", "0^1-1"] {
    expect read_u64(text) is none
  }
}

test "a huge exponent is neither wrapped nor worked through" {
  exponent = each("4294967296", "9223372036854775808", "18446744073709551616", "9".repeat(400))
  expect read_u64("0^{exponent}+5") == 5
  expect read_u64("001^{exponent}+5") == 6
  expect read_u64("2^{exponent}") is none
  expect read_u64("{exponent}^{exponent}-{exponent}") is none
}

// The offset brings the power to within a few of the limit, from either side.
test "a number is worked out just if it's below the limit" (base: u8, exponent: u8, bits: u8) {
  var power = Integer.from_int(1)
  for _ in 0..exponent { power = power.mul_int(base) }
  excess = each(-2..=1)
  number = Integer.from_int(1).shl(bits).add_int(excess)
  offset = number.sub(power)
  text = "{base}^{exponent}{if offset.negative { "" } else { "+" }}{offset}"
  expect worked_out(text, bits) == if excess < 0 { some(number.decimal()) } else { none }
}

test "a power alone is worked out just if it's below the limit" {
  for base in 0..=17 {
    var power = Nat.from_u64(1)
    for exponent in 0..=12 {
      bits = u32(power.bit_length())
      expect worked_out("{base}^{exponent}", bits) == power.decimal()
      expect bits == 0 or worked_out("{base}^{exponent}", bits - 1) is none
      power = power.mul(Nat.from_u64(u64(base)))
    }
  }
}

test "a remainder is that of the number in full" (
  base: u64,
  exponent: u8,
  offset: Int,
  modulus: Positive,
) {
  power = Power {
    base: Nat.from_u64(base),
    exponent: Nat.from_u64(exponent),
    offset: Integer.from_int(offset),
  }

  number = Nat.from_u64(base).pow(exponent).to_integer().add_int(offset)
  parts = number.div_rem_floor(Nat.from_u64(modulus).to_integer())
  expect parts?.remainder.magnitude == Nat.from_u64(power.modulo(modulus))
}
