// The `expand` command, which prints a fraction in full, with its cycle in parentheses: 0.1(6).
import io
import /src/arithmetic/cycle { Cycle }
import /src/arithmetic/division { Base, Division }
import /src/arithmetic/rational { Fraction }
import /src/factoring/primes
import /src/text/notation
import /src/text/printer
import /src/text/printer_spec { window }

// What comes after the whole part: the lead-in's digits, and then one turn of the cycle.
spec fn after_whole(division: Division, found: Cycle) -> [u8] {
  if division.remainder == 0 { return [] }

  lead_in = "." + window(division, found.lead_in)
  if found.terminates { return lead_in }

  lead_in + ("(" + window(division.after(found.lead_in), found.length) + ")")
}

// The whole part's spelling is taken as it comes, and so is only tested.
pub spec fn is_expansion(text: [u8], fraction: Fraction, base: Base) -> Bool {
  opaque
  whole = notation.spell_whole(fraction.whole_part(), base)
  any division: Division {
    fraction.has_division(division, base) and any found: Cycle {
      found.is_of(division) and text == fraction.sign() + whole + after_whole(division, found)
    }
  }
}

pub fn print(fraction: Fraction, base: Base) {
  claim if succeeds {
    io.printed() is some(out) and is_expansion(out, fraction, base)
  }

  division = fraction.division(base)
  var known = primes.Known()
  found = cycle.find(division, edit known)
  whole = notation.spell_whole(fraction.whole_part(), base)
  spec text = fraction.sign() + whole + after_whole(division, found)
  prove is_expansion(text, fraction, base) by { unfold is_expansion(text, fraction, base) }
  io.write_stdout("{fraction.sign()}{whole}")
  if division.remainder != 0 { print_after_whole(division, found) }
  prove io.printed() == text
}

fn print_after_whole(division: Division, found: Cycle) {
  proved require division.remainder != 0
  claim if succeeds { io.printed() == after_whole(division, found) }

  io.write_stdout(".")
  printer.print(division, found.lead_in)
  prove io.printed() == "." + window(division, found.lead_in)
  if not found.terminates { print_cycle(division.skip(found.lead_in), found.length) }
}

fn print_cycle(division: Division, length: u64) {
  claim if succeeds { io.printed() == "(" + window(division, length) + ")" }

  io.write_stdout("(")
  printer.print(division, length)
  io.write_stdout(")")
}
