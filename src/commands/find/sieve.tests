import /src/arithmetic/division { Base }
import /src/plain

fn plain_matches(start: Division, wanted: Targets, from: u64, to: u64) -> List<u64> {
  var state = start.skip(from), found = List<u64>()
  for offset in from..to {
    if wanted.low <= state.remainder < wanted.high { found.push(offset) }
    _ = plain.next_digit(edit state)
  }

  found
}

// One end of the targets is right at a remainder in the stretch, or right beside it.
test "the sieve finds what long division does" (
  numerator: u64,
  denominator: Positive,
  base: Base,
  offset: u64,
  places: u16,
  width: u64,
) {
  start = plain.division(numerator, denominator, base)
  (from, size) = (min(offset, u64.max_value() - 1200), u64(places % 1200))
  edge = start.skip(from + size / 2).remainder + u64(each(0, 1))
  wanted = if each(true, false) {
    Targets { low: edge, high: edge + min(width, denominator - edge) }
  } else {
    Targets { low: edge.saturating_sub(width), high: edge }
  }

  expect Sieve(start, wanted).matches(from, from + size)
    == plain_matches(start, wanted, from, from + size)
}

test "pieces join in order, up to the last offset" {
  seventh = Division { remainder: 1, denominator: 7, base: 10 }
  from = u64.max_value() - 3 - 6 * 25_000
  expect Sieve(seventh, Targets { low: 1, high: 2 }).matches(from, u64.max_value())
    == List.filled_by(25_001, turn => from + 6 * u64(turn))
}

test "remainders too close to 0 or 1 for an estimate are told apart" {
  start = Division {
    remainder: each(u64(1), u64.max_value() - 1),
    denominator: u64.max_value(),
    base: 2,
  }

  for wanted in [
    Targets { low: 0, high: 5 },
    Targets { low: u64.max_value() - 4, high: u64.max_value() },
  ] {
    expect Sieve(start, wanted).matches(0, 600) == plain_matches(start, wanted, 0, 600)
  }
}
