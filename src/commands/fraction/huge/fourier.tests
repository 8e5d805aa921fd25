import random

const prime = 2_147_483_629

// The limbs' number, modulo a prime. A wrong coefficient would change it.
fn residue(limbs: [F32]) -> Int {
  var total = 0
  for limb in reverse limbs {
    total = (total * 10_000 + (limb.to_int() else panic("a limb is a whole number"))) % prime
  }

  total
}

type Signs = same | alternating | in_pairs | shuffled

// Every limb is as large as it may be. Regular signs put all of that weight on a few frequencies.
fn largest_limbs(size: Size, signs: Signs, seed: u64) -> List<F32> {
  var rng = random.new(seed)
  List.filled_by(size, at => {
    is_negative = match signs {
      :same => false
      :alternating => at % 2 == 1
      :in_pairs => at / 2 % 2 == 1
      :shuffled => rng.below(2) == 1
    }

    if is_negative { F32(-5100) } else { F32(5100) }
  })
}

fn spectrum_of(limbs: [F32]) -> Spectrum {
  var spectrum = Spectrum()
  spectrum.load(limbs, max_length)
  spectrum
}

// How far the worst coefficient comes back from a whole number.
fn rounding_error(take spectrum: Spectrum) -> F64 {
  join_all(edit spectrum.rows, 1)
  var worst = 0.0
  for row in spectrum.rows {
    for part in [row.re, row.im] {
      for coefficient in part {
        exact = coefficient / F64(max_length / 2)
        worst = max(worst, (exact - exact.round()).abs())
      }
    }
  }

  worst
}

test "a sum of two products is exact at the longest transform, with the largest limbs" {
  signs = each(Signs.all)
  factors = List.filled_by(4, i => largest_limbs(max_length / 2, signs, u64(i)))
  parts = List.filled_by(2, i => largest_limbs(max_length / 2 + 1, signs, u64(4 + i)))
  var x = spectrum_of(parts[0]), y = spectrum_of(parts[1])
  mix(factors.map(limbs => spectrum_of(limbs)), edit x, edit y)

  for at, sum in [x, y] {
    expect rounding_error(sum) <= 0.1

    var limbs = List.filled(max_length + spill, F32(0)), used = copy sum
    used.add_to(edit limbs)
    expect limbs.all(limb => limb.abs() < 80_000.0)

    first = residue(factors[2 * at]) * residue(parts[0]) % prime
    second = residue(factors[2 * at + 1]) * residue(parts[1]) % prime
    expect (residue(limbs) - first - second) % prime == 0
  }
}
