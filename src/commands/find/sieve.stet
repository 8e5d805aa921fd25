// Tries every place in a stretch of a division, for the remainders that are among the targets. It
// estimates a block of remainders side by side, and only works out those that come close.
import parallel
import cpu/simd512
import /src/arithmetic/division { Division, is_jump, jump, jump_lands, moves_by_power }
import /src/arithmetic/modular { FixedFactor, Positive, mul_mod }
import /src/arithmetic/tails { Estimator, is_estimate }
import ./targets { Targets, offsets_join }

part proofs/sieve

const block_places = 512

// The cores share a stretch in pieces of this many places.
const piece_places = 1 << 15

pub type Sieve {
  pub readonly start: Division,
  pub readonly wanted: Targets,
  near: Near,
  estimator: Estimator,  // Its words are single digits.
  next_block: FixedFactor,
}
  claim @near.covers(@wanted, @start.denominator)
  claim @estimator.scale == @start.base and @estimator.denominator == @start.denominator
  claim @next_block.modulus == @start.denominator
  claim is_jump(@next_block, @start.base, block_places)

// The estimates that a target could have.
data Near { lowest: u32, spread: u32 }

inline fn Near.has(self, estimate: u32) -> Bool { estimate -% @lowest <= @spread }

spec fn Near.covers(self, wanted: Targets, denominator: Positive) -> Bool {
  opaque
  every remainder in wanted.low..wanted.high {
    every estimate: u32 {
      if is_estimate(estimate, remainder, denominator) { @has(estimate) }
    }
  }
}

pub fn Sieve.new(start: Division, wanted: Targets) -> Sieve {
  claim result.start == start and result.wanted == wanted

  Division { base, denominator, .. } = start
  Sieve {
    start,
    wanted,
    near: near_to(wanted, denominator),
    estimator: Estimator(base, denominator, block_places - 1),
    next_block: jump(start, block_places),
  }
}

fn near_to(wanted: Targets, denominator: Positive) -> Near {
  claim result.covers(wanted, denominator)

  if wanted.size() == 0 { return Near { lowest: 0, spread: 0 } }

  // An estimate may be up to 2 below the exact tail.
  lowest = tail_of(wanted.low, denominator).saturating_sub(2)
  highest = tail_of(wanted.high - 1, denominator)

  Near { lowest, spread: highest - lowest }
}

fn tail_of(remainder: u64, denominator: Positive) -> u32 {
  claim result * denominator <= remainder * (1 << 32) < (result + 1) * denominator

  u32(remainder.div_wide(0, denominator).0 >> 32)
}

// Returns the offsets in `from..to` whose remainders are targets, in rising order.
pub fn Sieve.matches(self, from: u64, to: u64) -> List<u64> {
  require from <= to
  claim result == @wanted.offsets(@start, from, to)

  pieces = parallel.filled_by(Int((to - from).ceil_div(piece_places)), index => {
    first = from + u64(index) * piece_places
    @matches_in_piece(first, first + min(to - first, piece_places))
  })

  var found = List<u64>()
  for index, piece in pieces {
    spec first = u64(min(from + index * piece_places, to))

    invariant found == @wanted.offsets(@start, from, first)

    proof offsets_join(@wanted, @start, from, first, u64(min(first + piece_places, to)))
    found.extend(piece)
  }

  found
}

fn Sieve.matches_in_piece(self, from: u64, to: u64) -> List<u64> {
  require from <= to
  claim result == @wanted.offsets(@start, from, to)

  var found = List<u64>(), estimates = [u32(0); block_places]
  var at = from, remainder = @start.skip(from).remainder
  while at < to {
    invariant at == to or remainder == @start.remainder_after(at)

    size = Int(min(to - at, block_places))
    @estimator.estimate(remainder, edit estimates)
    prove every place, estimate in estimates {
      if @wanted.is_hit(@start, at + place) { @near.has(estimate) }
    } by {
      hit_is_near(self, at, place, estimate)
    }

    if has_any_near(estimates, @near) {
      @add_matches(at, remainder, estimates[..size], edit found)
      proof offsets_join(@wanted, @start, from, at, at + u64(size))
    } else {
      proof block_is_passed(self, from, at, estimates[..size])
    }

    proof jump_lands(@start, @next_block, at, block_places)
    at += u64(size)
    remainder = @next_block.divide_product(remainder).1
  }

  found
}

// Takes the estimates of a block, and the offset and the remainder that it starts at.
fn Sieve.add_matches(self, at: u64, remainder: u64, estimates: [u32], edit found: List<u64>) {
  proved require remainder == @start.remainder_after(at), at + estimates.size < 1 << 64
  proved require every place, estimate in estimates {
    if @wanted.is_hit(@start, at + place) { @near.has(estimate) }
  }

  claim found == old found + @wanted.offsets(@start, at, u64(at + estimates.size))

  for place, estimate in estimates {
    invariant found == old found + @wanted.offsets(@start, at, u64(at + place))

    if not @near.has(estimate) { continue }

    exact = mul_mod(remainder, @estimator.powers[place], @start.denominator)
    proof moves_by_power(@start, at, place)
    proof modular.reduce_factor(Int(@start.base).power(place), remainder, @start.denominator)
    prove exact == @start.remainder_after(at + place)
    if @wanted.has(exact) { found.push(at + u64(place)) }
  }
}

simd fn has_any_near(estimates: [u32], near: Near) -> Bool {
  claim result or every estimate in estimates { not near.has(estimate) }

  simd512.enable()
  var least = u32.max_value()
  for estimate in estimates { least = min(least, estimate -% near.lowest) }
  least <= near.spread
}
