// The parts of a written expansion, such as -3.1(6), and the number that they stand for.
import big { Nat }
import /src/arithmetic/arithmetic_spec { Count, gcd, library_power }
import /src/arithmetic/division { Base, Division, carries_on }
import /src/arithmetic/order { comes_back }
import /src/arithmetic/rational { Fraction }
import /src/text/notation { Unreadable, is_run, length_of, number_in }
import /src/text/printer_spec { window, window_reads_back }

// What `trim` takes off.
pub const spaces = ascii_set(" \t\n\r\u{c}")

// The whole part and the lead-in may be empty. Their digits haven't been checked yet.
pub data Written { is_negative: Bool, whole: Str, lead_in: Str, cycle: WrittenCycle }

pub type WrittenCycle =
  | absent
  | digits(Str)
  | known(Division)  // Its text was this division's digits, up to where the remainder came back.

// Whether these are the parts of this text.
pub spec fn Written.is_read_from(self, text: [u8], base: Base) -> Bool {
  match @cycle {
    :absent => @whole.size + @lead_in.size > 0
      and (@has_start(text.trim(), ".") or (@lead_in.size == 0 and @has_start(text.trim(), "")))
    :digits(cycle) => @has_cycle(text, cycle)
    :known(division) => division.base == base
      and gcd(division.remainder, division.denominator) == 1
      and any length: Count {
        comes_back(division, length.value) and @has_cycle(text, window(division, length.value))
      }
  }
}

spec fn Written.has_start(self, text: [u8], point: [u8]) -> Bool {
  unsigned = @whole + point + @lead_in
  if @is_negative { text == "-" + unsigned } else { text == unsigned or text == "+" + unsigned }
}

pub spec fn Written.has_cycle(self, text: [u8], cycle: [u8]) -> Bool {
  (start, rest) = text.cut('(')
  cycle.size > 0
    and @has_start(start.trim_start_chars(spaces), ".")
    and rest is some(closed)
    and closed.trim_end_chars(spaces) == cycle + ")"
}

// What its digits are worth, before the sign and before reducing.
pub spec data Value { above: Int, below: Int }

// A cycle repeated forever is its own digits over as many of the highest, as 0.(27) is 27/99.
pub spec fn WrittenCycle.value(self, base: Base) -> Value {
  match self {
    :absent => Value { above: 0, below: 1 }
    :digits(text) => Value {
      above: number_in(text, base),
      below: Int(base).power(length_of(text, base)) - 1,
    }
    :known(division) => Value { above: division.remainder, below: division.denominator }
  }
}

// Moving the point past the lead-in leaves a whole number, plus the cycle's value.
pub spec fn Written.value(self, base: Base) -> Value {
  (scale, cycle) = (Int(base).power(length_of(@lead_in, base)), @cycle.value(base))
  moved = number_in(@whole, base) * scale + number_in(@lead_in, base)
  Value { above: moved * cycle.below + cycle.above, below: scale * cycle.below }
}

pub spec fn Written.has_only_digits(self, base: Base) -> Bool {
  is_run(@whole, base) and is_run(@lead_in, base) and @cycle.has_only_digits(base)
}

pub spec fn WrittenCycle.has_only_digits(self, base: Base) -> Bool {
  if self is :digits(text) { is_run(text, base) } else { true }
}

pub spec fn Written.stands_for(self, fraction: Fraction, base: Base) -> Bool {
  Value { above, below } = @value(base)
  fraction.equals(if @is_negative { -above } else { above }, below)
}

// A slip in those formulas would hand back another number than was divided. This says that the
// digits of a long division, with any cycle that they have, stand for the fraction that gave them.
pub proof fn long_division_reads_back(
  parts: Written,
  division: Division,
  lead_in: Int,
  length: Int,
) {
  require lead_in >= 0, length >= 1, parts.lead_in == window(division, lead_in)
  require comes_back(division.after(lead_in), length)
  require match parts.cycle {
    :absent => division.remainder_after(lead_in) == 0
    :digits(cycle) => cycle == window(division.after(lead_in), length)
    :known(repeating) => repeating == division.after(lead_in)
  }

  spec value = parts.value(division.base)
  spec whole = number_in(parts.whole, division.base)
  claim value.below > 0
  claim value.above * division.denominator
    == (whole * division.denominator + division.remainder) * value.below

  window_reads_back(division, lead_in)
  window_reads_back(division.after(lead_in), length)
  turn = parts.cycle.value(division.base)
  prove turn.below > 0
  prove turn.above * division.denominator == division.remainder_after(lead_in) * turn.below
}

pub fn read(text: Str) -> Written {
  claim if succeeds {
    every base: Base { result.is_read_from(text, base) }
  }

  claim if succeeds { result.cycle is not :known(_) }

  (start, rest) = text.cut('(')
  if rest is some(closed) {
    cycle = closed.trim_end().strip_suffix(")") else fail Unreadable.malformed
    if cycle.is_empty() { fail Unreadable.malformed }
    return with_cycle(start, :digits(cycle))
  }

  (written, _) = read_start(text.trim(), :absent)
  if written.whole.is_empty() and written.lead_in.is_empty() { fail Unreadable.malformed }
  written
}

// Takes the text before the opening parenthesis.
pub fn with_cycle(start: Str, cycle: WrittenCycle) -> Written {
  claim if succeeds {
    result.has_start(start.bytes.trim_start_chars(spaces), ".") and result.cycle == cycle
  }

  (written, true) = read_start(start.trim_start(), cycle) else fail Unreadable.malformed
  written
}

// Also returns whether there's a point.
fn read_start(text: Str, cycle: WrittenCycle) -> (Written, Bool) {
  claim result.0.cycle == cycle and (result.1 or result.0.lead_in.size == 0)
  claim result.0.has_start(text, if result.1 { "." } else { "" })

  is_negative = text.starts_with("-")
  (whole, lead_in) = text.trim_prefix(if is_negative { "-" } else { "+" }).cut('.')
  (Written { is_negative, whole, lead_in: lead_in else "", cycle }, lead_in is not none)
}

// The bytes of digits that it holds.
pub fn Written.size(self) -> Int {
  @whole.size + @lead_in.size + if @cycle is :digits(cycle) { cycle.size } else { 0 }
}

// Refuses what `fraction` would, without any of its arithmetic. Only tests call this. They judge
// the screen by it, so the two have to stay separate.
pub fn Written.check_digits(self, base: Base) {
  claim succeeds == @has_only_digits(base)

  notation.check_run(@whole, base)
  notation.check_run(@lead_in, base)
  if @cycle is :digits(cycle) { notation.check_run(cycle, base) }
}

// Works it out with the library's integers. The time grows as the square of the size.
pub fn Written.fraction(self, base: Base) -> Fraction {
  claim if succeeds { @has_only_digits(base) and @stands_for(result, base) }

  scale = scale_of(@lead_in, base)
  moved = notation.read_whole(@whole, base).mul(scale).add(notation.read_whole(@lead_in, base))
  (above, below) = @cycle.ratio(base)
  Fraction(@is_negative, moved.mul(below).add(above), scale.mul(below))
}

fn WrittenCycle.ratio(self, base: Base) -> (Nat, Nat) {
  claim if succeeds { @has_only_digits(base) }
  claim if succeeds {
    Value { above: result.0.value(), below: result.1.value() } == @value(base)
  }

  match self {
    :absent => (Nat.zero(), Nat.from_u64(1))
    :digits(text) => {
      nines = scale_of(text, base).checked_sub(Nat.from_u64(1)) else panic("a power isn't 0")
      (notation.read_whole(text, base), nines)
    }
    :known(division) => (Nat.from_u64(division.remainder), Nat.from_u64(division.denominator))
  }
}

fn scale_of(run: Str, base: Base) -> Nat {
  claim result.value() == Int(base).power(length_of(run, base))

  proof library_power(base, length_of(run, base))
  Nat.from_u64(base).pow(notation.digit_count(run, base))
}

pub proof fn cycle_is_followed(parts: Written, start: [u8], cycle: [u8], rest: [u8]) {
  require not start.has('('), parts.has_start(start.trim_start_chars(spaces), ".")
  require cycle.size > 0, rest.trim_end_chars(spaces) == ")"
  claim parts.has_cycle(start + "(" + cycle + rest, cycle)
}
