import /src/plain

fn range(run: List<u64>, denominator: Positive, base: Base) -> (u64, u64) {
  targets = of_run(run, denominator, base)
  (targets.low, targets.high)
}

test range {
  [1], 7, 10                                => (1, 2)
  [3], 7, 10                                => (3, 3)
  [0, 0], 8, 10                             => (0, 1)
  [0, 7], 1000, 10                          => (70, 80)
  [9, 9, 9, 9], 1000, 10                    => (1000, 1000)
  [1], u64.max_value(), 2                   => (0x8000_0000_0000_0000, u64.max_value())
  [u64.max_value() - 1], 7, u64.max_value() => (7, 7)
}

test "the targets are just the remainders that give the run" (
  numerator: u64,
  denominator: Positive,
  base: Base,
  extra_digits: u8,
) {
  start = plain.division(numerator, denominator, base)
  run = plain.next_digits(start, 1 + Int(extra_digits) % 70)
  targets = of_run(run, denominator, base)
  expect targets.has(start.remainder)

  edges = [targets.low.saturating_sub(1), targets.low, targets.high - 1, targets.high]
  for remainder in edges.filter(edge => edge < denominator) {
    digits = plain.next_digits(Division { ..start, remainder }, run.size)
    expect targets.has(remainder) == (digits == run)
  }
}
