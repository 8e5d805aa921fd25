part of sieve

proof fn hit_is_near(sieve: Sieve, at: Int, place: Int, estimate: u32) {
  spec start = sieve.start
  spec remainder = start.remainder_after(at) * Int(start.base).power(place) % start.denominator

  require at >= 0, place >= 0, is_estimate(estimate, remainder, start.denominator)

  claim if sieve.wanted.is_hit(start, at + place) { sieve.near.has(estimate) } by {
    moves_by_power(start, at, place)
  }
}

proof fn block_is_passed(sieve: Sieve, from: u64, at: u64, estimates: [u32]) {
  spec (wanted, start) = (sieve.wanted, sieve.start)

  require from <= at, at + estimates.size < 1 << 64
  require every place in 0..estimates.size { not wanted.is_hit(start, at + place) }

  claim wanted.offsets(start, from, u64(at + estimates.size)) == wanted.offsets(start, from, at)

  if estimates.size > 0 {
    block_is_passed(sieve, from, at, estimates[..estimates.size - 1])
  }
}
