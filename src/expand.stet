// Writes a fraction out in full, with its cycle in parentheses, as in 0.1(6).
import ./cycle
import ./digits
import ./division { Base }
import ./fraction { Fraction }
import ./notation
import ./primes

pub fn write<E>(fraction: Fraction, base: Base, output: fn([u8]) fails E)
    fails E | fraction.Invalid {
  division = fraction.division(base)
  var known = primes.Known()
  found = cycle.find(division, edit known)
  output("{fraction.sign()}{notation.spell_whole(fraction.whole_part(), base)}")
  if division.remainder == 0 { return }

  output(".")
  digits.write(division, found.lead_in, output)
  if found.terminates { return }

  output("(")
  digits.write(division.skip(found.lead_in), found.length, output)
  output(")")
}
