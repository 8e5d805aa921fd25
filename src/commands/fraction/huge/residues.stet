// Checks the gcd's arithmetic by doing it again modulo a prime, as casting out nines does.
import cpu/simd512
import /src/arithmetic/modular { mul_mod, pow_mod }
import ./huge { Huge }
import ./pairs { Matrix, Pair }

// Half of one less than this is prime too, so the powers of 10,000 take a long time to repeat. It's
// small enough for a row's weighted sum to fit in an Int.
const prime: u64 = 1_099_511_627_339

const row_limbs = 512

// What each limb of a row is worth, and then what the next row's first is.
const weights = List.filled_by(row_limbs + 1, at => Int(pow_mod(10_000, u64(at), prime)))

fn residue(number: Huge) -> u64 {
  var total: u64 = 0
  for row in reverse 0..number.size().ceil_div(row_limbs) {
    sum = weighted_sum(number.limbs[row * row_limbs..].first_items(row_limbs))
    total =
      (mul_mod(total, u64(weights[row_limbs]), prime) + u64(sum.floor_mod(Int(prime)))) % prime
  }

  total
}

simd fn weighted_sum(limbs: [F32]) -> Int {
  require limbs.size <= row_limbs

  simd512.enable()
  var sum = 0
  for at, limb in limbs {
    sum = sum +% limb.to_int_clamped(-10_000, 10_000) *% weights[at]
  }

  sum
}

// A pair, modulo the prime.
pub type Residues { first: u64, second: u64 }

pub Residues is Equal

pub fn Residues.of(pair: Pair) -> Residues {
  Residues { first: residue(pair.first), second: residue(pair.second) }
}

// Returns what the matrix turns the pair into.
pub fn Residues.after(self, matrix: Matrix) -> Residues {
  (left, right) = (Residues.of(matrix.left), Residues.of(matrix.right))
  Residues {
    first: @combined(left.first, right.first),
    second: @combined(left.second, right.second),
  }
}

fn Residues.combined(self, firsts: u64, seconds: u64) -> u64 {
  (mul_mod(@first, firsts, prime) + mul_mod(@second, seconds, prime)) % prime
}
