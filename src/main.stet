// The command line. It's the only module that reads or writes.
import cli
import io
import ./division { Base }
import ./fraction
import ./report

// Explores the repeating digits of a fraction, such as 22/7.
data Options {
  base: u64 = 10,  // the base of the digits, from 2 up
  command: Command,
} where base >= 2, "--base has to be 2 or more"

type Command =
  | period(fraction: Text)  // say where the digits start repeating, and how long the cycle is

Options is cli.Cli { base as "-b --base BASE", command as "COMMAND" }

fn run(command: Command, base: Base) {
  match command {
    :period(text) => io.write_stdout(report.describe(fraction.parse(text), base))
  }
}

fn main() -> u8 {
  options = cli.read<Options>("repetend") catch e { return cli.report(e) }
  run(options.command, options.base) catch e {
    return match e {
      fraction.Invalid(invalid) => io.report(2, "repetend: {invalid.message}")
      io.Error(failure) => io.report(1, "repetend: {failure}")
    }
  }

  0
}
