// Reads the command line, runs one of the commands, and turns its failure into an exit code.
import cli
import io
import ./arithmetic/division { Base, Division }
import ./arithmetic/rational { Fraction }
import ./commands/digits
import ./commands/expand
import ./commands/find/find
import ./commands/find/find_spec { answers_search }
import ./commands/fraction/fraction
import ./commands/fraction/typed_lines
import ./commands/period
import ./options { Search, Window }
import ./text/notation

// Explores the repeating digits of a fraction, such as 22/7.
data Options {
  base: u64 = 10,  // the base of the digits, from 2 up
  command: Command,
} where base >= 2, "--base has to be 2 or more"

type Command =
  | period(fraction: Text)  // say where the digits start repeating, and how long the cycle is
  | digits(fraction: Text, Window)  // print digits from any position after the point
  | find(fraction: Text, run: Text, Search)  // print the positions where a run of digits starts
  | expand(fraction: Text)  // write the fraction out in full, as in 0.1(6)
  // turn an expansion back into a fraction (- reads it from input)
  | fraction(expansion: cli.AnyText)

Options is cli.Cli { base as "-b --base BASE", command as "COMMAND" }

fn run(command: Command, base: Base) {
  claim if succeeds and command is :period(text) {
    io.printed() is some(out) and any typed: Fraction {
      typed.is_typed_as(text) and period.describes(out, typed, base)
    }
  }

  claim if succeeds and command is :digits(text, window) {
    io.printed() is some(out) and any typed: Fraction {
      typed.is_typed_as(text) and any division: Division {
        typed.has_division(division, base) and digits.shows_window(out, division, window)
      }
    }
  }

  claim if succeeds and command is :find(text, sought, search) {
    io.printed() is some(out) and any typed: Fraction {
      typed.is_typed_as(text) and any division: Division {
        typed.has_division(division, base) and answers_search(out, division, sought, search)
      }
    }
  }

  claim if succeeds and command is :expand(text) {
    io.printed() is some(out) and out.strip_suffix("\n") is some(line) and any typed: Fraction {
      typed.is_typed_as(text) and expand.is_expansion(line, typed, base)
    }
  }

  claim if succeeds and command is :fraction(operand) {
    any fraction.recover(from, in_base) returned text {
      from == operand.text() and in_base == base and io.printed() == text + "\n"
    }
  }

  match command {
    :period(text) => io.write_stdout(period.describe(rational.parse(text), base))
    :digits(text, window) => digits.print(rational.parse(text).division(base), window)
    :find(text, sought, search) => find.print(rational.parse(text).division(base), sought, search)
    :expand(text) => {
      expand.print(rational.parse(text), base)
      io.write_stdout("\n")
    }
    :fraction(operand) => {
      io.write_stdout(fraction.recover(operand.text(), base))
      io.write_stdout("\n")
    }
  }
}

fn main() -> u8 {
  // It only exits with 0 if the command ran to its end, with the options that were read.
  claim after cli.read<Options>(_) returned read {
    result != 0 or run(read.command, read.base) returned _
  }

  options = cli.read<Options>("repetend") catch e { return cli.report(e) }
  run(options.command, options.base) catch e {
    return match e {
      rational.Invalid(invalid) => io.report(2, "repetend: {invalid.message}")
      notation.Unreadable(unreadable) => io.report(2, "repetend: {unreadable.message}")
      typed_lines.MayBeCut(cut) => io.report(2, "repetend: {cut}")
      find.BadRun(bad) => io.report(2, "repetend: {bad.message}")
      find.TooFar(far) => io.report(2, "repetend: {far}")
      io.Error { reason: :closed, .. } => 141  // The reader has had enough, as after `| head`.
      io.Error(failure) => io.report(1, "repetend: {failure}")
    }
  }

  0
}
