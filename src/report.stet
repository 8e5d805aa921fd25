// The text that the period command prints.
import ./cycle
import ./division { Base }
import ./fraction { Fraction }
import ./primes

pub fn describe(fraction: Fraction, base: Base) -> Text {
  division = fraction.division(base)
  var known = primes.Known()
  found = cycle.find(division, edit known)
  var lines: List<Text> = [
    "fraction: {fraction}",
    "base: {base}",
    "denominator: {factored(known.factors(division.denominator))}",
  ]

  if found.terminates {
    lines += ["expansion: terminating", "digits after the point: {found.lead_in}"]
  } else {
    lines += [
      "expansion: repeating",
      "lead-in length: {found.lead_in}",
      "cycle length: {found.length}",
      "cycle starts at: {found.lead_in + 1}",
    ]
  }

  lines.join("\n") + "\n"
}

fn factored(factors: [u64]) -> Text {
  if factors.is_empty() { return "1" }

  powers = factors.chunks_by(prime => prime).map(run => {
    if run.size == 1 { "{run[0]}" } else { "{run[0]}^{run.size}" }
  })

  powers.join(" * ")
}

test factored {
  []                 => "1"
  [7]                => "7"
  [2, 2, 2, 3, 3, 5] => "2^3 * 3^2 * 5"
}
