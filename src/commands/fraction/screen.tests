import random
import /src/plain
import ./follower { telling_bytes }
import ./helpers { any_run, noise, outcome, sevenths }
import ./reading { fraction_of }

test "what isn't an expansion is refused" {
  text = each(
    "",
    ".",
    "-",
    "0.()",
    "0.(3",
    "0.3)",
    "1(3)",
    "0.(3)3",
    "0.(3)(3)",
    "0.33...",
    "1/3",
    "--1",
    "-+1",
    "0.-1",
    "0.(+1)",
    "0.é",
  )

  expect fraction_of(text, u64(each(10, 60))) fails :malformed
}

test "space inside an expansion is named" {
  text = each("1 2", "- 1", "0 .1", "0.\t(3)", "0.(1\r\n2)", "0.(3 )")
  expect fraction_of(text, u64(each(10, 60))) fails :space_inside
  expect fraction_of(each("8:\n34", "8\n:34", "8:3\n4"), 60) fails :space_inside
}

test "a digit has to be one of the base's" {
  expect fraction_of(each("2", "0.2", "0.(2)", "0.a", "1:1"), 2) fails :not_a_symbol
  expect fraction_of(
    each("60", "0.1:60", "0.(a)", "0.1:", "0.1::2", "0.(99999999999999999999)"),
    60,
  ) fails :not_below_base
}

test "of two faults in a long cycle, one in its first digits is reported" {
  length = each(200, 3000)
  expect fraction_of("0.(a{"3".repeat(length)}(3)", 10) fails :not_a_symbol
  expect fraction_of("0.(:{"0:".repeat(length)}(0)", 61) fails :not_below_base
}

// The proved code judges a whole text, and shares nothing with the reading of pieces.
fn is_valid(text: Str, base: Base) -> Bool {
  written.read(text).check_digits(base) catch Unreadable(_) { return false }
  true
}

// The most that a start can lack is a digit and a closing parenthesis.
fn can_be_saved(text: Str, base: Base) -> Bool {
  ["", "0", ")", "0)"].any(end => is_valid("{text}{end}", base))
}

// Space at the end may be passed, to see whether more of the expansion follows it.
fn check_reading(text: Str, piece_size: Size, base: Base) {
  reason = match outcome(text, piece_size, base) {
    :answered(found) => {
      expect is_valid(text, base) and found == "{written.read(text).fraction(base)}"
      return
    }
    :refused_early(why) => {
      expect not can_be_saved(text, base)
      why
    }
    :refused_at_end(why) => {
      expect not is_valid(text, base) and can_be_saved(text.trim_end(), base)
      why
    }
  }

  names_space = "{reason.message}".contains("space")
  words = text.words().map(word => "{word}")
  if is_valid(words.join(""), base) { expect names_space }
  if names_space { expect words.size > 1 }
}

test "every short text is refused as soon as it's past saving, and no sooner" {
  base = u64(each(6, 60))
  var starts: List<Text> = [""]
  for _ in 0..6 {
    for start in replace(edit starts, []) {
      for mark in ["0", "6", "a", ":", ".", "(", ")", "-", " ", "é"] {
        text = "{start}{mark}"
        check_reading(text, 1, base)
        if can_be_saved(text.trim_end(), base) { starts.push(text) }
      }
    }
  }
}

test "every character is taken where the proved code takes it, or refused for the same fault" {
  base = u64(each(2, 10, 11, 35, 36, 37))
  for code in u8(0)..128 {
    for (start, end) in [("", "1"), ("1", "1"), ("1.", ""), ("1.(", ")"), ("1.(1)", "")] {
      text = "{start}{Char(code)}{end}"
      check_reading(text, 1, base)
      written.read(text).check_digits(base) catch Unreadable(reason) {
        if not code.is_space() { expect fraction_of(text, base) fails reason }
      }
    }
  }
}

test "a number is a digit up to one less than the base, however it's padded" {
  base = u64(each(37, 100, 1 << 62)) * u64(each(1, 3)) + u64(each(0, 3))
  for numeral in [base - 1, base, base + 1, u64.max_value() - 1, u64.max_value()] {
    for text in ["{numeral}", "0.({"0".repeat(30)}{numeral}:1)", "0.1:{numeral}0"] {
      check_reading(text, 1, base)
      check_reading(text, 1, u64.max_value())
    }
  }
}

test "endless space is refused after a start that isn't whole" {
  start = each("-", ".", "1:", "0.1:", "0.(", "0.(8:", "0.(8", "0.({sevenths(60).repeat(300)}8")
  blank = " \n".repeat(100_000)
  expect outcome("{start}{blank}", 4096, 60) is :refused_early(reason)
    and "{reason.message}".contains("space")
}

test "there's no limit on the space around a whole expansion" {
  text = each("8", "8.", ".8", "0.(8)", "0.({sevenths(60).repeat(300)}8:34:17)")
  blank = " \n".repeat(100_000)
  check_reading("{blank}{text}{blank}", 4096, 60)
}

// The cycle is a small fraction's, which is followed, or else it's held. The damage may be in any
// part, and is often close to where the reader guesses.
test "a long text is refused as soon as it's past saving, wherever that is" (seed: u64) {
  var rng = random.new(seed)
  base = [u64(2), 10, 16, 60, 1000, u64.max_value()][rng.below(6)]
  count = 2 * telling_bytes / notation.max_digit_bytes(base)
  cycle = if rng.below(3) == 0 {
    List.filled_by(count, _ => u64(rng.below(1 << 62)) % base)
  } else {
    plain.next_digits(plain.division(1, 7, base), count.round_up(6))
  }

  (whole, lead_in) = (any_run(edit rng, base, 30), any_run(edit rng, base, 30))
  start = " -{plain.spell(whole, base)}.{plain.spell(lead_in, base)}("
  text = "{start}{plain.spell(cycle, base).upper_ascii()})\n"
  for _ in 0..4 {
    at = [
      rng.below(text.size),
      rng.below(start.size + 3),
      min(start.size + telling_bytes - 3 + rng.below(6), text.size),
      text.size - rng.below(4),
    ][rng.below(4)]
    rest = text[[at, min(at + 1, text.size), text.size][rng.below(3)]..]
    check_reading("{text[..at]}{noise(edit rng)}{rest}", [1, 7, 1000, 10_000][rng.below(4)], base)
  }
}
