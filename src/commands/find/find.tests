fn places_for(denominator: Positive, base: Base, run_size: Size) -> u64 {
  default_places(Division { remainder: 0, denominator, base }, run_size)
}

test places_for {
  1, 10, 1                            => 10_000_000_000_000
  999, 10, 2                          => 10_000_000_000
  999, 10, 3                          => 10_000_000_000_000
  1000, 10, 3                         => 10_000_000_000
  1000, 10, 4                         => 10_000_000_000_000
  u64.max_value(), 2, 63              => 10_000_000_000
  u64.max_value(), 2, 64              => 10_000_000_000_000
  u64.max_value(), u64.max_value(), 1 => 10_000_000_000
  u64.max_value(), u64.max_value(), 2 => 10_000_000_000_000
}
