// The `fraction` command, which turns a written expansion, such as 0.1(6), back into a fraction.
// `reading` takes in the text, and `evaluation` works out what it stands for.
import io
import system
import unix { Terminal }
import /src/arithmetic/division { Base }
import ./fraction_spec { is_fraction_of }
import ./reading { Reader }
import ./typed_lines

// Returns the fraction as N/D. An expansion can be longer than a command line allows, so the
// operand may be "-", for standard input.
pub fn recover(operand: Str, base: Base) -> Text {
  claim if succeeds and operand != "-" { is_fraction_of(result, operand, base) }
  claim if succeeds and operand == "-" {
    any io.stdin() returned input {
      every contents: List<u8> {
        if io.holds(input.name, contents) { is_fraction_of(result, contents, base) }
      }
    }
  }

  // It never answers for a line that a terminal may have cut.
  claim if succeeds and operand == "-" {
    Terminal.is_terminal(:input) returned false or any io.stdin() returned input {
      every contents: List<u8> {
        if io.holds(input.name, contents) { typed_lines.are_uncut(contents) }
      }
    }
  }

  if operand == "-" { read_input(base) } else { reading.fraction_of(operand, base) }
}

fn read_input(base: Base) -> Text {
  is_typed = Terminal.is_terminal(:input)
  var reader = Reader(base), lines = typed_lines.Lines(), input = io.stdin()
  spec name = input.name
  while input.fill(1) > 0 {
    invariant reader.base == base and input.name == name and input.end == system.no_limit
    invariant every contents: List<u8> {
      if io.holds(name, contents) {
        input.position() <= contents.size
          and reader.text().lower_ascii() == contents[..input.position()].lower_ascii()
          and (not is_typed or lines.text == contents[..input.position()])
      }
    }

    if is_typed { lines.add(input.buffered()) }
    reader.add(input.buffered())
    input.skip(input.buffered().size)
  }

  proof fraction_spec.case_is_ignored(reader.text(), base)
  reader.finish()
}
