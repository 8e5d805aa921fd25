// The command line.
import cli
import io
import system
import unix { Terminal }
import ./arithmetic/distant
import ./arithmetic/division { Base, Division }
import ./arithmetic/powers { Power, read_u64 }
import ./arithmetic/rational { Fraction }
import ./commands/expand
import ./commands/find/find
import ./commands/find/find_spec
import ./commands/fraction/fraction_spec
import ./commands/fraction/reading
import ./commands/fraction/typed_lines
import ./commands/period
import ./text/notation
import ./text/printer
import ./text/printer_spec

// Explores the repeating digits of a fraction, such as 22/7.
data Options {
  base: u64 = 10,  // the base of the digits, from 2 up
  command: Command,
} where base >= 2, "--base has to be 2 or more"

type Command =
  | period(fraction: Text)  // say where the digits start repeating, and how long the cycle is
  | digits(fraction: Text, Window)  // print digits from any position after the point
  | find(fraction: Text, run: Text, Search)  // print the positions where a run of digits starts
  | expand(fraction: Text)  // write the fraction out in full, as in 0.1(6)
  // turn an expansion back into a fraction (- reads it from input)
  | fraction(expansion: cli.AnyText)

data Window {
  from: Position = "1",  // where to start (1 is just after the point), as N, A^B, A^B+C or A^B-C
  count: Amount = "50",  // how many digits to print, as N, A^B, A^B+C or A^B-C
}

data Search {
  from: Position = "1",         // the first position to try, as N, A^B, A^B+C or A^B-C
  count: PositiveAmount = "1",  // how many matches to print, from 1 up, as N, A^B, A^B+C or A^B-C
  // how many positions to try, from 1 up, as N, A^B, A^B+C or A^B-C
  // (default: 10^10, or 10^13 for a run as long as the denominator)
  within: PositiveAmount?,
}

// These stay text, so that the claims about what's printed start from what was typed.
type Position = Text
  where powers.read_positive(it) is not none,
    "expected a whole number from 1 up, written like 500, 10^100, 10^9+7 or 2^64-1"

type Amount = Text
  where read_u64(it) is not none,
    "expected a whole number from 0 to 2^64-1, written like 500, 10^9, 10^9+7 or 2^32-1"

type PositiveAmount = Text
  where read_u64(it) is some(amount) and amount >= 1,
    "expected a whole number from 1 to 2^64-1, written like 500, 10^9, 10^9+7 or 2^32-1"

Options is cli.Cli { base as "-b --base BASE", command as "COMMAND" }
Window is cli.Cli { from as "-f --from POSITION", count as "-n --count COUNT" }

Search is cli.Cli {
  from as "-f --from POSITION", count as "-n --count COUNT", within as "--within PLACES"
}

fn position_of(text: Str) -> Power {
  claim powers.typed(text) == result.value() and result.value() >= 1

  powers.read_positive(text) else panic("the position was checked as it was read")
}

fn amount_of(text: Str) -> u64 {
  claim powers.typed(text) == Int(result)

  read_u64(text) else panic("the amount was checked as it was read")
}

// Whether the output is the digits that ordinary long division gives from the position on.
spec fn shows_window(out: [u8], division: Division, window: Window) -> Bool {
  powers.typed(window.from) is some(from)
    and powers.typed(window.count) is some(count)
    and out == printer_spec.window(division.after(from - 1), count) + "\n"
}

fn print_window(division: Division, window: Window) {
  claim if succeeds {
    io.printed() is some(out) and shows_window(out, division, window)
  }

  start = distant.skip(division, position_of(window.from).minus(1))
  printer.print(start, amount_of(window.count))
  io.write_stdout("\n")
}

// Whether the output is the answer to a search for the run that's spelled like this.
spec fn answers_search(out: [u8], division: Division, text: [u8], search: Search) -> Bool {
  from = powers.typed(search.from) else return false
  any sought: List<u64> {
    any count: u64 {
      any places: u64 {
        sought.map(digit => Int(digit)) == notation.digits_in(text, division.base)
          and powers.typed(search.count) == Int(count)
          and if search.within is some(within) {
            powers.typed(within) == Int(places)
          } else {
            places == find_spec.default_places(division, sought.size)
          }
          and find_spec.lists_matches(out, division.after(from - 1), sought, from, count, places)
      }
    }
  }
}

fn print_matches(division: Division, text: Str, search: Search) {
  claim if succeeds {
    io.printed() is some(out) and answers_search(out, division, text, search)
  }

  sought = find.read_run(text, division.base)
  position = position_of(search.from)
  from = find.first_position(position)
  count = amount_of(search.count)
  places =
    search.within.map(within => amount_of(within)) else find.default_places(division, sought.size)
  find.print(distant.skip(division, position.minus(1)), sought, from, count, places)
}

// An expansion can be longer than a command line allows.
fn read_fraction(operand: Str, base: Base) -> Text {
  claim if succeeds and operand != "-" { fraction_spec.is_fraction_of(result, operand, base) }
  claim if succeeds and operand == "-" {
    any io.stdin() returned input {
      every contents: List<u8> {
        if io.holds(input.name, contents) { fraction_spec.is_fraction_of(result, contents, base) }
      }
    }
  }

  // It never answers for a line that a terminal may have cut.
  claim if succeeds and operand == "-" {
    Terminal.is_terminal(:input) returned false or any io.stdin() returned input {
      every contents: List<u8> {
        if io.holds(input.name, contents) { typed_lines.are_uncut(contents) }
      }
    }
  }

  if operand != "-" { return reading.fraction_of(operand, base) }

  is_typed = Terminal.is_terminal(:input)
  var reader = reading.Reader(base), lines = typed_lines.Lines(), input = io.stdin()
  spec name = input.name
  while input.fill(1) > 0 {
    invariant reader.base == base and input.name == name and input.end == system.no_limit
    invariant every contents: List<u8> {
      if io.holds(name, contents) {
        input.position() <= contents.size
          and reader.text().lower_ascii() == contents[..input.position()].lower_ascii()
          and (not is_typed or lines.text == contents[..input.position()])
      }
    }

    if is_typed { lines.add(input.buffered()) }
    reader.add(input.buffered())
    input.skip(input.buffered().size)
  }

  prove every contents: List<u8> {
    if io.holds(name, contents) {
      every text: Text {
        if fraction_spec.is_fraction_as_written(text, reader.text(), base) {
          fraction_spec.is_fraction_of(text, contents, base)
        }
      }
    }
  } by {
    fraction_spec.case_is_ignored(reader.text(), contents, base)
  }

  reader.finish()
}

fn run(command: Command, base: Base) {
  claim if succeeds and command is :period(text) {
    io.printed() is some(out) and any typed: Fraction {
      typed.is_typed_as(text) and period.describes(out, typed, base)
    }
  }

  claim if succeeds and command is :digits(text, window) {
    io.printed() is some(out) and any typed: Fraction {
      typed.is_typed_as(text) and any division: Division {
        typed.has_division(division, base) and shows_window(out, division, window)
      }
    }
  }

  claim if succeeds and command is :find(text, sought, search) {
    io.printed() is some(out) and any typed: Fraction {
      typed.is_typed_as(text) and any division: Division {
        typed.has_division(division, base) and answers_search(out, division, sought, search)
      }
    }
  }

  claim if succeeds and command is :expand(text) {
    io.printed() is some(out) and out.strip_suffix("\n") is some(line) and any typed: Fraction {
      typed.is_typed_as(text) and expand.is_expansion(line, typed, base)
    }
  }

  claim if succeeds and command is :fraction(operand) {
    any read_fraction(from, in_base) returned text {
      from == operand.text() and in_base == base and io.printed() == text + "\n"
    }
  }

  match command {
    :period(text) => io.write_stdout(period.describe(rational.parse(text), base))
    :digits(text, window) => print_window(rational.parse(text).division(base), window)
    :find(text, sought, search) =>
      print_matches(rational.parse(text).division(base), sought, search)
    :expand(text) => {
      expand.print(rational.parse(text), base)
      io.write_stdout("\n")
    }
    :fraction(operand) => {
      io.write_stdout(read_fraction(operand.text(), base))
      io.write_stdout("\n")
    }
  }
}

fn main() -> u8 {
  // It only exits with 0 if the command ran to its end, with the options that were read.
  claim after cli.read<Options>(_) returned read {
    result != 0 or run(read.command, read.base) returned _
  }

  options = cli.read<Options>("repetend") catch e { return cli.report(e) }
  run(options.command, options.base) catch e {
    return match e {
      rational.Invalid(invalid) => io.report(2, "repetend: {invalid.message}")
      notation.Unreadable(unreadable) => io.report(2, "repetend: {unreadable.message}")
      typed_lines.MayBeCut(cut) => io.report(2, "repetend: {cut}")
      find.BadRun(bad) => io.report(2, "repetend: {bad.message}")
      find.TooFar(far) => io.report(2, "repetend: {far}")
      io.Error { reason: :closed, .. } => 141  // The reader has had enough, as after `| head`.
      io.Error(failure) => io.report(1, "repetend: {failure}")
    }
  }

  0
}
