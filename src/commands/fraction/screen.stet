// Refuses text as soon as it can't be the start of an expansion, without holding any of it.
import /src/arithmetic/division { Base }
import /src/text/notation { Unreadable, has_symbols, separator }
import ./written { spaces }

// Space after an unfinished expansion is past saving. But it may just be the line end of one that
// was cut short, so this much is passed, to see whether more follows.
const max_gap_bytes = 1 << 16

// The part of the expansion that the text has reached.
type Part = blank | whole | lead_in | cycle | closed

// What that part ends with so far.
type Last = nothing | digit | separator

pub type Screen {
  base: Base,
  run_bytes: AsciiSet,  // what a run of this base's digits is made of
  reached: Part = :blank,
  last: Last = :nothing,
  numeral: u64 = 0,  // above base 36, the number since the last separator
  has_digits: Bool = false,
  gap_bytes: Int = 0,  // the space that the text ends with, unless it's blank
}

pub fn Screen.new(base: Base) -> Screen {
  run_bytes = if has_symbols(base) {
    ascii_set_where(byte => byte.to_digit(Int(base)) is not none)
  } else {
    ascii_set("0123456789:")
  }

  Screen { base, run_bytes }
}

// Takes the next piece of the text, and fails with its first fault.
pub fn Screen.add(edit self, piece: [u8]) {
  var at = 0
  while at < piece.size {
    start = at
    if spaces.has(piece[start]) {
      at = piece.skip(start, spaces)
      @add_space(at - start)
    } else if @gap_bytes > 0 {
      fail Unreadable.space_inside
    } else if @reached is :closed {
      fail Unreadable.malformed
    } else if @run_bytes.has(piece[start]) {
      at = piece.skip(start, @run_bytes)
      @add_run(piece[start..at])
    } else {
      at += 1
      @add_mark(piece[start])
    }
  }
}

// Moves past more of the run that it's in, which the caller knows to be digits. Above base 36, they
// may stop partway through a number, so it takes the run's text since its last separator.
pub fn Screen.skip_digits(edit self, last_numeral: [u8]) {
  if has_symbols(@base) { return }

  (@last, @numeral) = (:separator, 0)
  @add_run(last_numeral)
}

pub fn Screen.has_open_cycle(self) -> Bool { @reached is :cycle }

fn Screen.add_space(edit self, size: Size) {
  if @reached is :blank { return }

  @gap_bytes += size
  is_finished = @has_digits and @reached is not :cycle and @last is not :separator
  if @gap_bytes > max_gap_bytes and not is_finished { fail Unreadable.space_inside }
}

fn Screen.add_run(edit self, run: [u8]) {
  if @reached is :blank { @reached = :whole }
  @has_digits = true
  if has_symbols(@base) {
    @last = :digit
    return
  }

  for byte in run {
    if byte == separator {
      if @last is not :digit { fail Unreadable.not_below_base }
      (@last, @numeral) = (:separator, 0)
    } else {
      numeral = i128(@numeral) * 10 + (byte - '0')
      if numeral >= @base { fail Unreadable.not_below_base }
      (@last, @numeral) = (:digit, u64(numeral))
    }
  }
}

// Takes a byte that's neither space nor part of a run.
fn Screen.add_mark(edit self, byte: u8) {
  next: Part = match (@reached, byte) {
    (:blank, '-' | '+') => :whole
    (:blank | :whole, '.') => :lead_in
    (:lead_in, '(') => :cycle
    (:cycle, ')') if @last is not :nothing => :closed
    _ if not notation.digit_characters.has(byte) => fail Unreadable.malformed
    _ if has_symbols(@base) => fail Unreadable.not_a_symbol
    else => fail Unreadable.not_below_base
  }

  if @last is :separator { fail Unreadable.not_below_base }
  (@reached, @last, @numeral) = (next, :nothing, 0)
}
