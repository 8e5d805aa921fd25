import random
import /src/plain
import ./helpers { any_run, plain_fraction }
import ./reading { fraction_of }

test "long made-up expansions match the plain way" (seed: u64) {
  var rng = random.new(seed)
  base = [u64(10), 10, 2, 3, 7, 16, 60, 1000, u64.max_value()][rng.below(9)]
  most = 16_000 / base.bit_width()
  whole = any_run(edit rng, base, most)
  lead_in = any_run(edit rng, base, [6, most][rng.below(2)])
  cycle = any_run(edit rng, base, most)
  text = "{plain.spell(whole, base)}.{plain.spell(lead_in, base)}({plain.spell(cycle, base)})"
  expect fraction_of(text, base) == plain_fraction(whole, lead_in, cycle, base)
}

test "a factor of 2 in both halves' gcds is only taken out once" {
  base = u64(each(3, 7, 61))
  var rng = random.new(1)
  start = List.filled_by(1199, _ => u64(rng.below(Int(base))))
  for last in u64(0)..3 {
    cycle = start + [last]
    expect fraction_of("0.({plain.spell(cycle, base)})", base)
      == plain_fraction([], [], cycle, base)
  }
}

test "a missing digit is noticed wherever a long run is cut" {
  half = "1:".repeat(600)
  cycle = each(":{half}{half}1", "{half}:{half}1", "{half}{half}1:", "{"0".repeat(2000)}1:")
  expect fraction_of("0.({cycle})", 60) fails :not_below_base
  expect fraction_of("0.{cycle}", 60) fails :not_below_base
}
