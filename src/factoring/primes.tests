fn factors(number: Positive) -> List<u64> {
  var known = Known()
  known.factors(number)
}

fn factors_by_trial(number: u64) -> List<u64> {
  var found = List<u64>(), left = number, divisor: u64 = 2
  while divisor <= left / divisor {
    if left % divisor == 0 {
      found.push(divisor)
      left /= divisor
    } else {
      divisor += 1
    }
  }

  if left > 1 { found.push(left) }
  found
}

test "every small number matches trial division" {
  for number in 1..12_000 { expect factors(u64(number)) == factors_by_trial(u64(number)) }
}

test "a product matches its parts' trial division" (a: u32, b: u32) {
  (first, second) = (u64(a) + 1, max(u64(b), 1))
  expect factors(first * second) == (factors_by_trial(first) + factors_by_trial(second)).sorted()
}

test "the largest and hardest numbers" {
  expect factors(u64.max_value()) == [3, 5, 17, 257, 641, 65_537, 6_700_417]
  expect factors(18_446_744_073_709_551_557) == [18_446_744_073_709_551_557]
  expect factors(u64(1) << 63) == List.filled(63, u64(2))
  expect factors(u64(4_294_967_279) * 4_294_967_291) == [4_294_967_279, 4_294_967_291]
  expect factors(u64(4_294_967_291).pow(2)) == [4_294_967_291, 4_294_967_291]
  expect factors(u64(2_642_239).pow(3)) == [2_642_239, 2_642_239, 2_642_239]
  expect factors(u64(41).pow(11)) == List.filled(11, u64(41))
}

test "composites that pass the prime test for the first 4, 8 and 11 witnesses" {
  expect factors(3_215_031_751) == [151, 751, 28_351]
  expect factors(341_550_071_728_321) == [10_670_053, 32_010_157]
  expect factors(3_825_123_056_546_413_051) == [149_491, 747_451, 34_233_211]
}

test "composites that pass the prime test for 2, and for 2, 7 and 61" {
  expect factors(8321) == [53, 157]
  expect factors(4_759_123_141) == [48_781, 97_561]
}

test "trial division and Lucas's test pass just the primes" {
  var known = Known()
  for number in u64(2)..3000 {
    is_truly_prime = factors_by_trial(number).size == 1
    expect has_no_divisor(u32(number)) == is_truly_prime
    if number > 2 { expect known.passes_lucas(number) == is_truly_prime }
  }
}

test "the primes that are known don't change the factors" (numbers: [u32; 4]) {
  var known = Known()
  for number in numbers {
    expect known.factors(u64(number) + 1) == factors_by_trial(u64(number) + 1)
  }
}
