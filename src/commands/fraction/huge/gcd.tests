import big { Nat }
import random
import /src/plain

fn check(a: Nat, b: Nat) {
  expect plain.signed(gcd(Huge.from_nat(a), Huge.from_nat(b))) == a.gcd(b).to_integer()
}

fn random_number(digits: Size, seed: u64) -> Nat {
  plain.integer(plain.random_digits(digits, seed)).magnitude
}

test "random numbers with a common factor" {
  common = random_number(each(1, 30, 3000), 1).add(Nat.from_u64(1))
  for (first, second) in [(0, 5), (2100, 2100), (5000, 4990), (9000, 2500), (30_000, 30_000)] {
    check(random_number(first, 2).mul(common), random_number(second, 3).mul(common))
  }
}

test "numbers with long runs of digits" (first: List<u8>, second: List<u8>, gap: u8) {
  digits = plain.awkward_digits(first)
  a = plain.integer(digits.repeat(5000 / max(digits.size, 1))).magnitude
  b = plain.integer("{plain.awkward_digits(second)}{"0".repeat(20 * Int(gap))}1").magnitude
  check(a, b)
  check(a, a.add(b))
}

// The pair is built backward from its quotients, so its gcd is known.
test "quotients of every size" (seed: u64) {
  var rng = random.new(seed)
  common = random_number(1 + rng.below(20), seed).add(Nat.from_u64(1))
  most_digits = [1, 9, 40, 900, 5000][rng.below(5)]
  var larger = copy common, smaller = Nat.zero()
  while larger.bit_length() < 40_000 {
    digits = if rng.below(4) == 0 { rng.below(most_digits + 1) } else { 0 }
    quotient = random_number(digits, u64(rng.below(1000))).add(Nat.from_u64(1))
    (larger, smaller) = (larger.mul(quotient).add(smaller), larger)
  }

  expect gcd(Huge.from_nat(larger), Huge.from_nat(smaller)).magnitude() == common
}

// The second quotient all but fills a transform, and the first is multiplied by it in parts. If
// those were short, hundreds of them would add up in one limb, and take it out of range.
test "two long quotients in a row, each of one limb over and over" {
  limb = each("4999", "4321", "3777")
  (first, second) = (plain.integer(limb.repeat(720)), plain.integer(limb.repeat(1023)))
  common = Nat.from_u64(5)
  remainder = random_number(60_000, 1).mul(common)
  smaller = remainder.mul(second.magnitude).add(random_number(59_000, 2).mul(common))
  check(smaller.mul(first.magnitude).add(remainder), smaller)
}
