// Prints a fraction out in full, with its cycle in parentheses, as in 0.1(6).
import io
import ./cycle
import ./digits
import ./division { Base }
import ./fraction { Fraction }
import ./notation
import ./primes

pub fn print(fraction: Fraction, base: Base) {
  division = fraction.division(base)
  var known = primes.Known()
  found = cycle.find(division, edit known)
  io.write_stdout("{fraction.sign()}{notation.spell_whole(fraction.whole_part(), base)}")
  if division.remainder == 0 { return }

  io.write_stdout(".")
  digits.print(division, found.lead_in)
  if found.terminates { return }

  io.write_stdout("(")
  digits.print(division.skip(found.lead_in), found.length)
  io.write_stdout(")")
}
