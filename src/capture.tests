// Gives the tests what the program's code prints, as text.
import system { FakeStdout, Stdout }
import ./arithmetic/division { Base, Division }
import ./arithmetic/rational { Fraction }
import ./commands/expand
import ./text/printer

pub fn printed(division: Division, count: Int) -> Text { output_of(:digits(division, u64(count))) }

pub fn expanded(text: Str, base: Base) -> Text { output_of(:expansion(rational.parse(text), base)) }

// A closure wouldn't do in place of this, since it would print to its writer's Stdout.
type Job = digits(Division, u64) | expansion(Fraction, Base)

fn output_of(job: Job) -> Text {
  var output = FakeStdout.new()
  with Stdout = edit output {
    match job {
      :digits(division, count) => printer.print(division, count)
      :expansion(fraction, base) => expand.print(fraction, base)
    }
  }

  output.out.utf8_lossy()
}
