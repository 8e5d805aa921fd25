part of targets

proof fn empty_run_fits_all(run: [u64], denominator: Positive, base: Base) {
  require run.size == 0
  claim Targets { low: 0, high: denominator }.are_for(run, denominator, base) by {
    unfold Targets { low: 0, high: denominator }.are_for(run, denominator, base)
  }
}

// A match depends only on the remainder that it starts from.
pub proof fn match_from_here(division: Division, run: [u64], offset: Int, more: Int) {
  require offset >= 0, more >= 0
  claim is_match(division, run, offset + more) == is_match(division.after(offset), run, more)

  prove every at in 0..run.size {
    division.digit_at(offset + more + at + 1) == division.after(offset).digit_at(more + at + 1)
  } by {
    carries_on(division, division.after(offset), offset, more + at)
  }
}

proof fn first_digit_and_rest(division: Division, run: [u64]) {
  require run.size > 0
  claim is_match(division, run, 0)
    == (division.digit_at(1) == run[0] and is_match(division.after(1), run[1..], 0))

  match_from_here(division, run[1..], 1, 0)
  prove every at in 1..run.size { run[at] == run[1..][at - 1] }
}

proof fn step_back(targets: Targets, later: Targets, digit: Int, division: Division) {
  spec (denominator, base) = (Int(division.denominator), Int(division.base))

  require digit >= 0, later.high <= denominator
  require targets.low == (digit * denominator + later.low + base - 1) / base
  require targets.high == (digit * denominator + later.high + base - 1) / base

  claim targets.has(division.remainder)
    == (division.digit_at(1) == digit and later.is_hit(division, 1))

  dividend = division.remainder * base
  prove (targets.low <= division.remainder) == (digit * denominator + later.low <= dividend)
  prove (division.remainder < targets.high) == (dividend < digit * denominator + later.high)
  prove division.remainder_after(1) == dividend % denominator
  if targets.has(division.remainder) {
    division_is_unique(dividend, denominator, digit, dividend - digit * denominator)
  }
}

proof fn digit_goes_in_front(
  targets: Targets,
  later: Targets,
  run: [u64],
  denominator: Positive,
  base: Base,
) {
  require run.size > 0, later.are_for(run[1..], denominator, base), targets.high <= denominator
  require targets.low == (run[0] * denominator + later.low + base - 1) / base
  require targets.high == (run[0] * denominator + later.high + base - 1) / base
  claim targets.are_for(run, denominator, base) by {
    unfold targets.are_for(run, denominator, base)
  }

  prove every remainder in u64(0)..denominator {
    targets.has(remainder) == is_match(Division { remainder, denominator, base }, run, 0)
  } by {
    division = Division { remainder, denominator, base }
    hit_is_match(later, division, run[1..], 1)
    match_from_here(division, run[1..], 1, 0)
    step_back(targets, later, run[0], division)
    first_digit_and_rest(division, run)
  }
}

pub proof fn hit_is_match(targets: Targets, start: Division, run: [u64], offset: Int) {
  require targets.are_for(run, start.denominator, start.base), offset >= 0
  claim targets.is_hit(start, offset) == is_match(start, run, offset)
  claim targets.high <= start.denominator

  here = start.after(offset)
  match_from_here(start, run, offset, 0)
  prove targets.high <= start.denominator
      and targets.has(here.remainder) == is_match(here, run, 0) by {
    unfold targets.are_for(run, start.denominator, start.base)
  }
}

pub proof fn offsets_join(targets: Targets, start: Division, from: u64, middle: u64, to: u64) {
  require from <= middle <= to
  decreases to
  claim targets.offsets(start, from, to)
    == targets.offsets(start, from, middle) + targets.offsets(start, middle, to)

  if middle < to { offsets_join(targets, start, from, middle, to - 1) }
}

pub proof fn passes_over(targets: Targets, start: Division, from: u64, middle: u64, to: u64) {
  require from <= middle <= to, every offset in middle..to { not targets.is_hit(start, offset) }
  decreases to
  claim targets.offsets(start, from, to) == targets.offsets(start, from, middle)

  if middle < to { passes_over(targets, start, from, middle, to - 1) }
}
