// The text that the period command prints.
import ./cycle
import ./division { Base }
import ./fraction { Fraction }
import ./modular { Positive }
import ./primes

pub fn describe(fraction: Fraction, base: Base) -> Text {
  division = fraction.division(base)
  found = cycle.find(division)
  var lines: List<Text> = [
    "fraction: {fraction}",
    "base: {base}",
    "denominator: {factored(division.denominator)}",
  ]

  if found.terminates {
    lines += ["expansion: terminating", "digits after the point: {found.lead_in}"]
  } else {
    lines += [
      "expansion: repeating",
      "lead-in length: {found.lead_in}",
      "cycle length: {found.length}",
      "cycle starts at: {found.lead_in + 1}",
    ]
  }

  lines.join("\n") + "\n"
}

fn factored(number: Positive) -> Text {
  if number == 1 { return "1" }

  powers = primes.factors(number).chunks_by(prime => prime).map(run => {
    if run.size == 1 { "{run[0]}" } else { "{run[0]}^{run.size}" }
  })

  powers.join(" * ")
}

test factored {
  1   => "1"
  7   => "7"
  360 => "2^3 * 3^2 * 5"
}
