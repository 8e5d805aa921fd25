import random
import tasks
import /src/capture { expanded }
import /src/plain
import ./helpers { noise, outcome, plain_fraction, sevenths }

// This prime's cycle is long enough to be followed, in each of the bases below.
const prime: u64 = 2887

test "a long cycle that isn't quite a small fraction's keeps its own value" {
  base = u64(each(10, 16, 60))
  right = plain.next_digits(plain.division(1, prime, base), 2886)
  var cycles: List<List<u64>> = [
    right,
    right[..2885],
    right + [u64(1)],
    List.filled(2886, base - 1),
  ]
  for at in [130, 2885] {
    cycles.push(right[..at] + [(right[at] + 1) % base] + right[at + 1..])
  }

  for cycle in cycles {
    nines = plain.value(List.filled(cycle.size, base - 1), base)
    expected = plain.lowest_terms(plain.value(cycle, base), nines)
    text = "0.({plain.spell(cycle, base).upper_ascii()})\n"
    for piece_size in [1, 1000, text.size] {
      expect outcome(text, piece_size, base) == :answered(expected)
    }
  }
}

test "a long cycle isn't held while it's a small fraction's" {
  base = u64(each(10, 16, 60))
  var reader = Reader(base)
  text = expanded("-1000000/{8 * 300_007}", base).upper_ascii()
  for piece in text.bytes.chunks(30_000) { reader.add(piece) }
  expect reader.stage is :holding(some(_), rest) and reader.head.size + "(".size + rest.size < 20
  expect reader.finish() == "-125000/300007"
}

test "a cycle may stop in the middle of an expected digit" {
  cycle = [u64(20)].repeat(1000) + [u64(each(2, 20))]
  nines = plain.value(List.filled(cycle.size, u64(60)), 61)
  expect fraction_of("0.({plain.spell(cycle, 61)})", 61)
    == plain.lowest_terms(plain.value(cycle, 61), nines)
}

test "the end of a long cycle is read as strictly as its start" {
  length = each(200, 3000)
  expect fraction_of("0.({"3".repeat(length)}a)", 10) fails :not_a_symbol
  expect fraction_of("0.({"3".repeat(129)}é{"3".repeat(length)})", 10) fails :malformed
  expect fraction_of("0.({"3".repeat(length)}{each("", "))", ")3")}", 10) fails :malformed
  expect fraction_of("0.({"3".repeat(length)} )", 10) fails :space_inside
  expect fraction_of("1({"3".repeat(length)})", 10) fails :malformed
  expect fraction_of("0.({"20:".repeat(length)}{each("200", "")})", 61) fails :not_below_base
  expect fraction_of("0.({"20:".repeat(length)}200)", 60) fails :not_below_base
}

test "a followed cycle may come after a long whole part and a long lead-in" {
  base = u64(each(10, 16, 60))
  var rng = random.new(1)
  cycle = plain.next_digits(plain.division(1, prime, base), 2886)
  whole = List.filled_by(each(0, 1200), _ => u64(rng.below(Int(base))))
  lead_in = List.filled_by(each(0, 1200), _ => u64(rng.below(Int(base))))
  text = " {plain.spell(whole, base)}.{plain.spell(lead_in, base)}({plain.spell(cycle, base)}) "
  expect fraction_of(text, base) == plain_fraction(whole, lead_in, cycle, base)
}

// Reads about two million bytes of 1/7's digits, and then the end, in less memory than they'd fill.
fn read_sevenths(start: Str, end: Str, base: Base) -> Text {
  piece = sevenths(base).repeat(1000)
  tasks.isolated(limits: tasks.Limits { memory: 1 << 19 }, () => {
    var reader = Reader(base)
    reader.add(start)
    for _ in 0..2_000_000 / piece.size { reader.add(piece) }
    reader.add(end)
    reader.finish()
  }) catch tasks.StopReport(report) {
    panic("it was stopped: {report}")
  }
}

test "a long cycle that's cut short is refused without being held" {
  expect read_sevenths("0.(", "142857)", 10) == "1/7"
  expect read_sevenths("0.(", "142", 10) fails :malformed
}

// The same text with six digits in place of the long run, which isn't followed, says what's right.
test "any fault around a long cycle is refused as around a short one, without holding it" {
  base = u64(each(10, 60, 1000))
  var rng = random.new(u64(each(0..60)))
  start = match rng.below(8) {
    0 => "{noise(edit rng)}.("
    1 => "0.{noise(edit rng)}("
    2 => "0("
    else => "0.("
  }

  last_digits = sevenths(base).first_bytes(rng.below(7))
  end = "{last_digits}{noise(edit rng)}{["", ")", ")", ")\n", ")(1)"][rng.below(5)]}"
  _ = fraction_of("{start}{sevenths(base)}{end}", base) catch Unreadable(reason) {
    expect read_sevenths(start, end, base) fails reason
    return
  }
}

test "a followed cycle is accepted or refused as the proved code would, wherever its match ends" {
  base = u64(each(10, 60, 1000))
  var rng = random.new(u64(each(0..40)))
  start = sevenths(base).repeat(1 + telling_bytes / sevenths(base).size)
  end = "{sevenths(base).first_bytes(rng.below(9))}{noise(edit rng)})"
  text = "0.({start}{end}"
  piece_size = [1, text.size][rng.below(2)]
  expected = written.read(text).fraction(base) catch Unreadable(_) {
    // Of several faults, it names the one that it would in a short cycle.
    expect outcome(text, piece_size, base) == outcome("0.({sevenths(base)}{end}", 1, base)
    expect outcome(text, piece_size, base) is not :answered(_)
    return
  }

  expect outcome(text, piece_size, base) == :answered("{expected}")
}
