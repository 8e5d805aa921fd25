import tasks
import ./modular { Positive }
import ./plain

const largest_prime: u64 = 18_446_744_073_709_551_557

fn printed(division: Division, count: Int) -> Text {
  var text = List<u8>()
  write(division, u64(count), piece => text.extend(piece))
  text.into_text() else panic("digits are ASCII")
}

test "words of digits match long division" (
  numerator: u64,
  denominator: Positive,
  base: Base,
  count: u8,
) {
  division = plain.division(numerator, denominator, base)
  expect printed(division, count) == plain.window(division, count)
}

// The first and last remainders give words of the lowest and highest digit, and a fraction that
// terminates gives words that are round numbers. That's where a slip in rounding would show.
test "every small base and the edges of the large ones, on the most delicate words" {
  var bases = List.filled_by(70, i => u64(i + 2))
  for bits in [12, 16, 21, 31, 32, 63] {
    bases += [0, 1, 2].map(i => (u64(1) << bits) - 1 + u64(i))
  }

  bases += [99, 100, 101, 3_037_000_499, 3_037_000_500, u64.max_value()]
  for base in bases {
    for denominator in [1, 7, base - 1, base, u64(1) << 63, largest_prime, u64.max_value()] {
      for numerator in [1, denominator / 2, denominator / 3, denominator - 1] {
        division = plain.division(numerator, denominator, base)
        expect printed(division, 130) == plain.window(division, 130)
      }
    }
  }
}

test "a window may end anywhere in a word" {
  division = plain.division(largest_prime / 7, largest_prime, u64(each(2, 10, 36, 60)))
  for count in 0..130 {
    expect printed(division, count) == plain.window(division, count)
  }
}

// These have long runs of the lowest and the highest digit, where an estimate can wrap around.
test "blocks join up, whatever the digits" {
  base = u64(each(2, 3, 10, 12, 13, 16, 36, 60, 100, 101))
  power = base.pow(63 / base.bit_width())
  for (numerator, denominator) in [
    (largest_prime / 7, largest_prime),
    (u64(1), power - 1),
    (power - 2, power - 1),
    (u64(1), power + 1),
  ] {
    division = plain.division(numerator, denominator, base)
    expect printed(division, 9000) == plain.window(division, 9000)
  }
}

test "pieces join up" {
  seventh = plain.division(1, 7, 10)
  repeats = shorts_in_long_piece * short_piece_bytes / 2
  expect printed(seventh, 6 * repeats) == "142857".repeat(repeats)
  expect printed(Division { ..seventh, base: 60 }, 3 * repeats)
    == "8:34:17:".repeat(repeats).trim_suffix(":")
}

// No time passes in a test, so after two rounds alone, the cores share the rest.
test "batches join up" {
  repeats = (2 * batch_pieces + 3) * shorts_in_long_piece * short_piece_bytes / 6
  expect printed(plain.division(1, 7, 10), 6 * repeats) == "142857".repeat(repeats)
}

test "numbers of one and two figures mix in every way" {
  division = plain.division(largest_prime / 7, largest_prime, u64(each(37, 99, 100)))
  expect printed(division, 20_000) == plain.window(division, 20_000)
}

test "the cores share the spelling for as long as the output keeps up" {
  var pace = Pace {}
  for _ in 0..batch_pieces { pace.record(1, 10us, 40us) }
  expect not pace.is_shared()
  for _ in 0..batch_pieces { pace.record(1, 10us, 1us) }
  expect not pace.is_shared()
  for _ in 0..batch_pieces { pace.record(1, 10us, 1us) }
  expect pace.is_shared()
  pace.record(batch_pieces, 100us, 200us)
  expect pace.is_shared()
  pace.record(batch_pieces, 100us, 2ms)
  expect not pace.is_shared()
}

// Time passes only when the output sleeps, so the test decides when the cores share the work.
test "the digits join up as a run goes from sharing back to one core, and then shares again" {
  base = u64(each(2, 10, 60))
  var state = plain.division(1, 1019, base)
  start = copy state
  cycle = List.filled_by(1018, _ => plain.next_digit(edit state))
  expect state == start

  times = (4 * batch_pieces + (batch_pieces + 3) * shorts_in_long_piece)
    * Speller(start, 1 << 20).short_digits / cycle.size
  var text = List<u8>(), are_long = List<Bool>()
  write(start, u64(times * cycle.size), piece => {
    text.extend(piece)
    are_long.push(piece.size > 2 * short_piece_bytes)
    if are_long.size == 2 * batch_pieces + 1 { _ = tasks.sleep(1s) }
  })

  _ = are_long.pop()  // The last piece is cut short.
  are_long.dedup()
  expect are_long == [false, true, false, true]
  expect text
    == List.filled(times, plain.spell(cycle, base)).join(if base > 36 { ":" } else { "" }).bytes
}
