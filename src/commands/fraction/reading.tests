import big { Nat }
import random
import tasks
import /src/arithmetic/rational
import /src/capture { expanded }
import /src/plain

test fraction_of {
  "0.1(6)", 10                    => "1/6"
  "-3.(142857)", 10               => "-22/7"
  "+.125", 10                     => "1/8"
  " 12.\r\n", 10                  => "12/1"
  "-0.0(0)", 10                   => "0/1"
  "0.(9)", 10                     => "1/1"
  "0.24(9)", 10                   => "1/4"
  "00.33(3333)", 10               => "1/3"
  "0.(000000000000000000001)", 10 => "1/999999999999999999999"
  "0.0(0011)", 2                  => "1/10"
  "Aa.(5)", 16                    => "511/3"
  "1:30.04(17:08:34)", 60         => "1261/14"
  "0.(9223372036854775807)", 18_446_744_073_709_551_615 => "1/2"
}

test "what isn't an expansion is refused" {
  text = each(
    "",
    ".",
    "-",
    "0.()",
    "0.(3",
    "0.3)",
    "1(3)",
    "0.(3)3",
    "0.(3)(3)",
    "0.33...",
    "1/3",
    "--1",
    "-+1",
    "0.-1",
    "0.(+1)",
    "0.é",
  )

  expect fraction_of(text, u64(each(10, 60))) fails :malformed
}

test "space inside an expansion is named" {
  text = each("1 2", "- 1", "0 .1", "0.\t(3)", "0.(1\r\n2)", "0.(3 )")
  expect fraction_of(text, u64(each(10, 60))) fails :space_inside
  expect fraction_of(each("8:\n34", "8\n:34", "8:3\n4"), 60) fails :space_inside
}

test "a digit has to be one of the base's" {
  expect fraction_of(each("2", "0.2", "0.(2)", "0.a", "1:1"), 2) fails :not_a_symbol
  expect fraction_of(
    each("60", "0.1:60", "0.(a)", "0.1:", "0.1::2", "0.(99999999999999999999)"),
    60,
  ) fails :not_below_base
}

type Small = u64 where 1 <= it <= 500

test "expanding a fraction and recovering it gives it back" (
  numerator: Int,
  denominator: Small,
  base: Base,
) {
  original = "{numerator}/{denominator}"
  expect fraction_of(expanded(original, base), base) == "{rational.parse(original)}"
}

// Long division never ends in the highest digit repeated, so the cycle here ends with a 0.
test "dividing the recovered fraction gives the written digits" (
  before: List<u64>,
  repeated: List<u64>,
  base: Base,
) {
  lead_in = before.map(number => number % base)
  cycle = repeated.map(number => number % base) + [u64(0)]
  text = fraction_of("0.{plain.spell(lead_in, base)}({plain.spell(cycle, base)})", base)
  found = rational.parse(text)
  expect text == "{found}"

  var remainder = found.numerator, remainders = List<Nat>()
  for digit in lead_in + cycle {
    remainders.push(remainder)
    step = remainder.mul(Nat.from_u64(base)).div_rem(found.denominator) else panic("it isn't 0")
    expect step.quotient == Nat.from_u64(digit)
    remainder = step.remainder
  }

  expect remainder == remainders[lead_in.size]
}

// This prime's cycle is long enough to be followed, in each of the bases below.
const prime: u64 = 2887

test "a long cycle that isn't quite a small fraction's keeps its own value" {
  base = u64(each(10, 16, 60))
  right = plain.next_digits(plain.division(1, prime, base), 2886)
  var cycles: List<List<u64>> = [
    right,
    right[..2885],
    right + [u64(1)],
    List.filled(2886, base - 1),
  ]
  for at in [130, 2885] {
    cycles.push(right[..at] + [(right[at] + 1) % base] + right[at + 1..])
  }

  for cycle in cycles {
    nines = plain.value(List.filled(cycle.size, base - 1), base)
    expected = plain.lowest_terms(plain.value(cycle, base), nines)
    text = "0.({plain.spell(cycle, base).upper_ascii()})\n"
    for piece_size in [1, 1000, text.size] {
      expect outcome(text, piece_size, base) == :answered(expected)
    }
  }
}

test "a long cycle isn't held while it's a small fraction's" {
  base = u64(each(10, 16, 60))
  var reader = Reader(base)
  text = expanded("-1000000/{8 * 300_007}", base).upper_ascii()
  for piece in text.bytes.chunks(30_000) { reader.add(piece) }
  expect reader.head.size + reader.rest.size < 20
  expect reader.finish() == "-125000/300007"
}

test "a cycle may stop in the middle of an expected digit" {
  cycle = [u64(20)].repeat(1000) + [u64(each(2, 20))]
  nines = plain.value(List.filled(cycle.size, u64(60)), 61)
  expect fraction_of("0.({plain.spell(cycle, 61)})", 61)
    == plain.lowest_terms(plain.value(cycle, 61), nines)
}

test "the end of a long cycle is read as strictly as its start" {
  length = each(200, 3000)
  expect fraction_of("0.({"3".repeat(length)}a)", 10) fails :not_a_symbol
  expect fraction_of("0.({"3".repeat(129)}é{"3".repeat(length)})", 10) fails :malformed
  expect fraction_of("0.({"3".repeat(length)}{each("", "))", ")3")}", 10) fails :malformed
  expect fraction_of("0.({"3".repeat(length)} )", 10) fails :space_inside
  expect fraction_of("1({"3".repeat(length)})", 10) fails :malformed
  expect fraction_of("0.({"20:".repeat(length)}{each("200", "")})", 61) fails :not_below_base
  expect fraction_of("0.({"20:".repeat(length)}200)", 60) fails :not_below_base
}

// This is the whole of the slow and plain way, with the library's integers.
fn plain_fraction(whole: [u64], lead_in: [u64], cycle: [u64], base: Base) -> Text {
  shift = Nat.from_u64(base).pow(lead_in.size)
  nines = plain.value(List.filled(cycle.size, base - 1), base)
  numerator = plain.value(whole + lead_in, base).mul(nines).add(plain.value(cycle, base))
  plain.lowest_terms(numerator, shift.mul(nines))
}

// Zeros, repeats and highest digits give the numerator large factors in common with the
// denominator.
fn any_run(edit rng: random.Rng, base: Base, most: Size) -> List<u64> {
  pattern = List.filled_by(1 + rng.below(most), _ => u64(rng.below(1 << 62)) % base)
  match rng.below(5) {
    0 => pattern.first_items(most / 6).repeat(1 + rng.below(6))
    1 => pattern + List.filled(rng.below(most), u64(0))
    2 => pattern + pattern.map(digit => base - 1 - digit)
    else => pattern
  }
}

test "long made-up expansions match the plain way" (seed: u64) {
  var rng = random.new(seed)
  base = [u64(10), 10, 2, 3, 7, 16, 60, 1000, u64.max_value()][rng.below(9)]
  most = 16_000 / base.bit_width()
  whole = any_run(edit rng, base, most)
  lead_in = any_run(edit rng, base, [6, most][rng.below(2)])
  cycle = any_run(edit rng, base, most)
  text = "{plain.spell(whole, base)}.{plain.spell(lead_in, base)}({plain.spell(cycle, base)})"
  expect fraction_of(text, base) == plain_fraction(whole, lead_in, cycle, base)
}

test "a factor of 2 in both halves' gcds is only taken out once" {
  base = u64(each(3, 7, 61))
  var rng = random.new(1)
  start = List.filled_by(1199, _ => u64(rng.below(Int(base))))
  for last in u64(0)..3 {
    cycle = start + [last]
    expect fraction_of("0.({plain.spell(cycle, base)})", base)
      == plain_fraction([], [], cycle, base)
  }
}

test "a missing digit is noticed wherever a long run is cut" {
  half = "1:".repeat(600)
  cycle = each(":{half}{half}1", "{half}:{half}1", "{half}{half}1:", "{"0".repeat(2000)}1:")
  expect fraction_of("0.({cycle})", 60) fails :not_below_base
  expect fraction_of("0.{cycle}", 60) fails :not_below_base
}

test "of two faults in a long cycle, one in its first digits is reported" {
  length = each(200, 3000)
  expect fraction_of("0.(a{"3".repeat(length)}(3)", 10) fails :not_a_symbol
  expect fraction_of("0.(:{"0:".repeat(length)}(0)", 61) fails :not_below_base
}

test "a followed cycle may come after a long whole part and a long lead-in" {
  base = u64(each(10, 16, 60))
  var rng = random.new(1)
  cycle = plain.next_digits(plain.division(1, prime, base), 2886)
  whole = List.filled_by(each(0, 1200), _ => u64(rng.below(Int(base))))
  lead_in = List.filled_by(each(0, 1200), _ => u64(rng.below(Int(base))))
  text = " {plain.spell(whole, base)}.{plain.spell(lead_in, base)}({plain.spell(cycle, base)}) "
  expect fraction_of(text, base) == plain_fraction(whole, lead_in, cycle, base)
}

// Reads about two million bytes of 1/7's digits, and then the end, in less memory than they'd fill.
fn read_sevenths(start: Str, end: Str, base: Base) -> Text {
  piece = sevenths(base).repeat(1000)
  tasks.isolated(limits: tasks.Limits { memory: 1 << 19 }, () => {
    var reader = Reader(base)
    reader.add(start)
    for _ in 0..2_000_000 / piece.size { reader.add(piece) }
    reader.add(end)
    reader.finish()
  }) catch tasks.StopReport(report) {
    panic("it was stopped: {report}")
  }
}

// Six digits are a whole number of turns of the cycle, and more digits can follow them.
fn sevenths(base: Base) -> Text {
  plain.window(plain.division(1, 7, base), 6) + if base > 36 { ":" } else { "" }
}

test "a long cycle that's cut short is refused without being held" {
  expect read_sevenths("0.(", "142857)", 10) == "1/7"
  expect read_sevenths("0.(", "142", 10) fails :malformed
}

// Up to two marks, which may or may not belong in an expansion.
fn noise(edit rng: random.Rng) -> Text {
  marks = ["0", "1", "9", "60", "a", "Z", ":", ".", ")", "-", " ", "\n", "é"]
  var text = ""
  for _ in 0..rng.below(3) { text.add(marks[rng.below(marks.size)]) }
  text
}

// The same text with six digits in place of the long run, which isn't followed, says what's right.
test "any fault around a long cycle is refused as around a short one, without holding it" {
  base = u64(each(10, 60, 1000))
  var rng = random.new(u64(each(0..60)))
  start = match rng.below(8) {
    0 => "{noise(edit rng)}.("
    1 => "0.{noise(edit rng)}("
    2 => "0("
    else => "0.("
  }

  last_digits = sevenths(base).first_bytes(rng.below(7))
  end = "{last_digits}{noise(edit rng)}{["", ")", ")", ")\n", ")(1)"][rng.below(5)]}"
  _ = fraction_of("{start}{sevenths(base)}{end}", base) catch Unreadable(reason) {
    expect read_sevenths(start, end, base) fails reason
    return
  }
}

test "a followed cycle is accepted or refused as the proved code would, wherever its match ends" {
  base = u64(each(10, 60, 1000))
  var rng = random.new(u64(each(0..40)))
  start = sevenths(base).repeat(1 + telling_bytes / sevenths(base).size)
  end = "{sevenths(base).first_bytes(rng.below(9))}{noise(edit rng)})"
  text = "0.({start}{end}"
  piece_size = [1, text.size][rng.below(2)]
  expected = written.read(text).fraction(base) catch Unreadable(_) {
    // Of several faults, it names the one that it would in a short cycle.
    expect outcome(text, piece_size, base) == outcome("0.({sevenths(base)}{end}", 1, base)
    expect outcome(text, piece_size, base) is not :answered(_)
    return
  }

  expect outcome(text, piece_size, base) == :answered("{expected}")
}

// The proved code judges a whole text, and shares nothing with the reading of pieces.
fn is_valid(text: Str, base: Base) -> Bool {
  written.read(text).check_digits(base) catch Unreadable(_) { return false }
  true
}

// The most that a start can lack is a digit and a closing parenthesis.
fn can_be_saved(text: Str, base: Base) -> Bool {
  ["", "0", ")", "0)"].any(end => is_valid("{text}{end}", base))
}

type Outcome = answered(Text) | refused_early(Unreadable) | refused_at_end(Unreadable)

fn outcome(text: Str, piece_size: Size, base: Base) -> Outcome {
  var reader = Reader(base), has_ended = false
  {
    for piece in text.bytes.chunks(piece_size) { reader.add(piece) }
    has_ended = true
    Outcome.answered(reader.finish())
  } catch Unreadable(reason) {
    if has_ended { :refused_at_end(reason) } else { :refused_early(reason) }
  }
}

// Space at the end may be passed, to see whether more of the expansion follows it.
fn check_reading(text: Str, piece_size: Size, base: Base) {
  reason = match outcome(text, piece_size, base) {
    :answered(found) => {
      expect is_valid(text, base) and found == "{written.read(text).fraction(base)}"
      return
    }
    :refused_early(why) => {
      expect not can_be_saved(text, base)
      why
    }
    :refused_at_end(why) => {
      expect not is_valid(text, base) and can_be_saved(text.trim_end(), base)
      why
    }
  }

  names_space = "{reason.message}".contains("space")
  words = text.words().map(word => "{word}")
  if is_valid(words.join(""), base) { expect names_space }
  if names_space { expect words.size > 1 }
}

test "every short text is refused as soon as it's past saving, and no sooner" {
  base = u64(each(6, 60))
  var starts: List<Text> = [""]
  for _ in 0..6 {
    for start in replace(edit starts, []) {
      for mark in ["0", "6", "a", ":", ".", "(", ")", "-", " ", "é"] {
        text = "{start}{mark}"
        check_reading(text, 1, base)
        if can_be_saved(text.trim_end(), base) { starts.push(text) }
      }
    }
  }
}

test "every character is taken where the proved code takes it, or refused for the same fault" {
  base = u64(each(2, 10, 11, 35, 36, 37))
  for code in u8(0)..128 {
    for (start, end) in [("", "1"), ("1", "1"), ("1.", ""), ("1.(", ")"), ("1.(1)", "")] {
      text = "{start}{Char(code)}{end}"
      check_reading(text, 1, base)
      written.read(text).check_digits(base) catch Unreadable(reason) {
        if not code.is_space() { expect fraction_of(text, base) fails reason }
      }
    }
  }
}

test "a number is a digit up to one less than the base, however it's padded" {
  base = u64(each(37, 100, 1 << 62)) * u64(each(1, 3)) + u64(each(0, 3))
  for numeral in [base - 1, base, base + 1, u64.max_value() - 1, u64.max_value()] {
    for text in ["{numeral}", "0.({"0".repeat(30)}{numeral}:1)", "0.1:{numeral}0"] {
      check_reading(text, 1, base)
      check_reading(text, 1, u64.max_value())
    }
  }
}

test "endless space is refused after a start that isn't whole" {
  start = each("-", ".", "1:", "0.1:", "0.(", "0.(8:", "0.(8", "0.({sevenths(60).repeat(300)}8")
  blank = " \n".repeat(100_000)
  expect outcome("{start}{blank}", 4096, 60) is :refused_early(reason)
    and "{reason.message}".contains("space")
}

test "there's no limit on the space around a whole expansion" {
  text = each("8", "8.", ".8", "0.(8)", "0.({sevenths(60).repeat(300)}8:34:17)")
  blank = " \n".repeat(100_000)
  check_reading("{blank}{text}{blank}", 4096, 60)
}

// The cycle is a small fraction's, which is followed, or else it's held. The damage may be in any
// part, and is often close to where the reader guesses.
test "a long text is refused as soon as it's past saving, wherever that is" (seed: u64) {
  var rng = random.new(seed)
  base = [u64(2), 10, 16, 60, 1000, u64.max_value()][rng.below(6)]
  count = 2 * telling_bytes / notation.max_digit_bytes(base)
  cycle = if rng.below(3) == 0 {
    List.filled_by(count, _ => u64(rng.below(1 << 62)) % base)
  } else {
    plain.next_digits(plain.division(1, 7, base), count.round_up(6))
  }

  (whole, lead_in) = (any_run(edit rng, base, 30), any_run(edit rng, base, 30))
  start = " -{plain.spell(whole, base)}.{plain.spell(lead_in, base)}("
  text = "{start}{plain.spell(cycle, base).upper_ascii()})\n"
  for _ in 0..4 {
    at = [
      rng.below(text.size),
      rng.below(start.size + 3),
      min(start.size + telling_bytes - 3 + rng.below(6), text.size),
      text.size - rng.below(4),
    ][rng.below(4)]
    rest = text[[at, min(at + 1, text.size), text.size][rng.below(3)]..]
    check_reading("{text[..at]}{noise(edit rng)}{rest}", [1, 7, 1000, 10_000][rng.below(4)], base)
  }
}
