import /src/plain

fn passes(expansion: Str, base: Base, numerator: Str, denominator: Str) -> Bool {
  confirms(written.read(expansion), base, numerator, denominator)
}

test passes {
  "0.1(6)", 10, "1", "6"              => true
  "0.1(6)", 10, "1", "7"              => false
  "0.1(6)", 10, "13", "78"            => false
  "0.1(6)", 10, "0", "0"              => false
  "0.1(6)", 6, "1", "6"               => false
  "1:30.4(17:8:34)", 60, "1261", "14" => true
  "1:30.4(17:8:35)", 60, "1261", "14" => false
  "0", 10, "0", "1"                   => true
}

test "any one wrong digit in a long fraction is noticed" {
  cycle = plain.random_digits(60, 1) + "1"
  text = plain.lowest_terms(plain.integer(cycle).magnitude, plain.integer("9".repeat(61)).magnitude)
  for at, byte in text.bytes {
    if byte == '/' { continue }

    for digit in 0..10 {
      changed = "{text[..at]}{digit}{text[at + 1..]}"
      (numerator, denominator) = changed.cut('/')
      expect passes("0.({cycle})", 10, numerator, denominator else "") == (changed == text)
    }
  }
}
