part of targets

// A match depends only on the remainder that it starts from.
pub proof fn match_from_here(division: Division, run: [u64], offset: Int, more: Int) {
  require offset >= 0, more >= 0
  claim is_match(division, run, offset + more) == is_match(division.after(offset), run, more)

  prove every at in 0..run.size {
    division.digit_at(offset + more + at + 1) == division.after(offset).digit_at(more + at + 1)
  } by {
    carries_on(division, division.after(offset), offset, more + at)
  }
}

proof fn digit_goes_in_front(
  targets: Targets,
  later: Targets,
  run: [u64],
  denominator: Positive,
  base: Base,
) {
  require run.size > 0, later.are_for(run[1..], denominator, base), targets.high <= denominator
  require targets.low == (run[0] * denominator + later.low + base - 1) / base
  require targets.high == (run[0] * denominator + later.high + base - 1) / base
  claim targets.are_for(run, denominator, base)

  prove every remainder in u64(0)..denominator {
    targets.has(remainder) == is_match(Division { remainder, denominator, base }, run, 0)
  } by {
    division = Division { remainder, denominator, base }
    hit_is_match(later, division, run[1..], 1)
  }
}

pub proof fn hit_is_match(targets: Targets, start: Division, run: [u64], offset: Int) {
  require targets.are_for(run, start.denominator, start.base), offset >= 0
  claim targets.is_hit(start, offset) == is_match(start, run, offset)
  claim targets.high <= start.denominator

  match_from_here(start, run, offset, 0)
}

pub proof fn offsets_join(targets: Targets, start: Division, from: u64, middle: u64, to: u64) {
  require from <= middle <= to
  decreases to
  claim targets.offsets(start, from, to)
    == targets.offsets(start, from, middle) + targets.offsets(start, middle, to)

  if middle < to { offsets_join(targets, start, from, middle, to - 1) }
}

pub proof fn passes_over(targets: Targets, start: Division, from: u64, middle: u64, to: u64) {
  require from <= middle <= to, every offset in middle..to { not targets.is_hit(start, offset) }
  decreases to
  claim targets.offsets(start, from, to) == targets.offsets(start, from, middle)

  if middle < to { passes_over(targets, start, from, middle, to - 1) }
}
