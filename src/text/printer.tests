import sim
import system { Stdout }
import /src/arithmetic/modular { Positive }
import /src/capture { printed }
import /src/plain

const largest_prime: u64 = 18_446_744_073_709_551_557

test "words of digits match long division" (
  numerator: u64,
  denominator: Positive,
  base: Base,
  count: u8,
) {
  division = plain.division(numerator, denominator, base)
  expect printed(division, count) == plain.window(division, count)
}

// The first and last remainders give words of the lowest and highest digit, and a fraction that
// terminates gives words that are round numbers. That's where a slip in rounding would show.
test "every small base and the edges of the large ones, on the most delicate words" {
  var bases = List.filled_by(70, i => u64(i + 2))
  for bits in [12, 16, 21, 31, 32, 63] {
    bases += [0, 1, 2].map(i => (u64(1) << bits) - 1 + u64(i))
  }

  bases += [99, 100, 101, 3_037_000_499, 3_037_000_500, u64.max_value()]
  for base in bases {
    for denominator in [1, 7, base - 1, base, u64(1) << 63, largest_prime, u64.max_value()] {
      for numerator in [1, denominator / 2, denominator / 3, denominator - 1] {
        division = plain.division(numerator, denominator, base)
        expect printed(division, 130) == plain.window(division, 130)
      }
    }
  }
}

test "a window may end anywhere in a word" {
  division = plain.division(largest_prime / 7, largest_prime, u64(each(2, 10, 36, 60)))
  for count in 0..130 {
    expect printed(division, count) == plain.window(division, count)
  }
}

// These have long runs of the lowest and the highest digit, where an estimate can wrap around.
test "blocks join up, whatever the digits" {
  base = u64(each(2, 3, 10, 12, 13, 16, 36, 60, 100, 101))
  power = base.pow(63 / base.bit_width())
  for (numerator, denominator) in [
    (largest_prime / 7, largest_prime),
    (u64(1), power - 1),
    (power - 2, power - 1),
    (u64(1), power + 1),
  ] {
    division = plain.division(numerator, denominator, base)
    expect printed(division, 9000) == plain.window(division, 9000)
  }
}

test "pieces join up" {
  seventh = plain.division(1, 7, 10)
  repeats = shorts_in_long_piece * short_piece_bytes / 2
  expect printed(seventh, 6 * repeats) == "142857".repeat(repeats)
  expect printed(Division { ..seventh, base: 60 }, 3 * repeats)
    == "8:34:17:".repeat(repeats).trim_suffix(":")
}

// Notes the size of each piece. It takes no time, unless it's told to stall after some pieces.
shared type Output { stalls_after: Size? = none, text: List<u8> = [], sizes: List<Size> = [] }

Output is Stdout {
  forward write, flush

  fn write_unbuffered(edit self, data: [u8], _more_ms: Int) -> Stdout.write_unbuffered {
    @text.extend(data)
    @sizes.push(data.size)
    if @stalls_after == @sizes.size { Sim.delay(1000) }
    :done
  }
}

// Whether each stretch of the run was shared. The last piece is cut short, so it doesn't tell.
fn Output.stretches(self) -> List<Bool> {
  var are_long = @sizes[..@sizes.size - 1].map(size => size > 2 * short_piece_bytes)
  are_long.dedup()
  are_long
}

// After two rounds alone, the cores share the rest.
test "batches join up" {
  sim.set_max_delay(0ms)
  repeats = (2 * batch_pieces + 3) * shorts_in_long_piece * short_piece_bytes / 6
  var output = Output {}
  with Stdout = edit output { print(plain.division(1, 7, 10), u64(6 * repeats)) }
  expect output.stretches() == [false, true]
  expect output.text == "142857".repeat(repeats).bytes
}

test "numbers of one and two figures mix in every way" {
  division = plain.division(largest_prime / 7, largest_prime, u64(each(37, 99, 100)))
  expect printed(division, 20_000) == plain.window(division, 20_000)
}

test "the cores share the spelling for as long as the output keeps up" {
  var pace = Pace {}
  for _ in 0..batch_pieces { pace.record(1, 10us, 40us) }
  expect not pace.is_shared()
  for _ in 0..batch_pieces { pace.record(1, 10us, 1us) }
  expect not pace.is_shared()
  for _ in 0..batch_pieces { pace.record(1, 10us, 1us) }
  expect pace.is_shared()
  pace.record(batch_pieces, 100us, 200us)
  expect pace.is_shared()
  pace.record(batch_pieces, 100us, 2ms)
  expect not pace.is_shared()
}

test "the digits join up as a run goes from sharing back to one core, and then shares again" {
  sim.set_max_delay(0ms)
  base = u64(each(2, 10, 60))
  start = plain.division(1, 1019, base)
  cycle = plain.next_digits(start, 1018)
  expect plain.next_digits(start, 2 * cycle.size) == cycle + cycle

  shorts = 4 * batch_pieces + (batch_pieces + 3) * shorts_in_long_piece
  times = shorts * Speller(start, 1 << 20).short_digits / cycle.size
  var output = Output { stalls_after: 2 * batch_pieces + 1 }
  with Stdout = edit output { print(start, u64(times * cycle.size)) }
  expect output.stretches() == [false, true, false, true]
  expect output.text
    == List.filled(times, plain.spell(cycle, base)).join(if base > 36 { ":" } else { "" }).bytes
}
