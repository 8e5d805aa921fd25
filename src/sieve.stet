// Tries every place in a stretch of a division, for the remainders that are among the targets. It
// estimates a block of remainders side by side, and only works out those that come close.
import parallel
import cpu/simd512
import ./division { Division }
import ./modular { FixedFactor, mul_mod, pow_mod }
import ./tails { Estimator }
import ./targets { Targets }

const block_places = 512

// The cores share a stretch in pieces of this many places.
const piece_places = 1 << 15

pub type Sieve {
  start: Division,
  wanted: Targets,
  near: Near,
  estimator: Estimator,  // Its words are single digits.
  next_block: FixedFactor,
}

// The estimates that a target could have.
data Near { lowest: u32, spread: u32 }

inline fn Near.has(self, estimate: u32) -> Bool { estimate -% @lowest <= @spread }

pub fn Sieve.new(start: Division, wanted: Targets) -> Sieve {
  Division { base, denominator, .. } = start
  Sieve {
    start,
    wanted,
    near: near_to(wanted, denominator),
    estimator: Estimator(base, denominator, block_places - 1),
    next_block: FixedFactor(pow_mod(base, block_places, denominator), denominator),
  }
}

fn near_to(wanted: Targets, denominator: u64) -> Near {
  if wanted.size() == 0 { return Near { lowest: 0, spread: 0 } }

  // An estimate may be up to 2 below the exact tail.
  lowest = tail_of(wanted.low, denominator).saturating_sub(2)
  Near { lowest, spread: tail_of(wanted.high - 1, denominator) - lowest }
}

fn tail_of(remainder: u64, denominator: u64) -> u32 {
  u32(remainder.div_wide(0, denominator).0 >> 32)
}

// Returns the offsets in `from..to` whose remainders are targets, in rising order.
pub fn Sieve.matches(self, from: u64, to: u64) -> List<u64> {
  pieces = parallel.filled_by(Int((to - from).ceil_div(piece_places)), index => {
    first = from + u64(index) * piece_places
    @matches_in_piece(first, first + min(to - first, piece_places))
  })

  var found = List<u64>()
  for piece in pieces { found.extend(piece) }
  found
}

fn Sieve.matches_in_piece(self, from: u64, to: u64) -> List<u64> {
  var found = List<u64>(), estimates = [u32(0); block_places]
  var at = from, remainder = @start.skip(from).remainder
  while at < to {
    size = Int(min(to - at, block_places))
    @estimator.estimate(remainder, edit estimates)
    if has_any_near(estimates, @near) {
      for place, estimate in estimates[..size] {
        if @near.has(estimate) and @wanted.has(@remainder_in_block(remainder, place)) {
          found.push(at + u64(place))
        }
      }
    }

    at += u64(size)
    remainder = @next_block.divide_product(remainder).1
  }

  found
}

fn Sieve.remainder_in_block(self, first: u64, place: Size) -> u64 {
  mul_mod(first, @estimator.powers[place], @start.denominator)
}

simd fn has_any_near(estimates: [u32], near: Near) -> Bool {
  simd512.enable()
  var least = u32.max_value()
  for estimate in estimates { least = min(least, estimate -% near.lowest) }
  least <= near.spread
}
