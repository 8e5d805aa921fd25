part of find

proof fn absent_target_is_passed(start: Division, wanted: Targets, from: u64, places: u64) {
  require wanted.high == wanted.low + 1, from + places < 1 << 64
  require leaps.is_absent(start.after(from), wanted.low, places)
  claim wanted.offsets(start, from, from + places).size == 0

  prove every offset in from..from + places { not wanted.is_hit(start, offset) } by {
    carries_on(start, start.after(from), from, offset - from)
  }

  passes_over(wanted, start, from, from, from + places)
}

proof fn is_first_in_turn(start: Division, turn: Cycle, wanted: Targets, from: u64, distance: u64) {
  require turn.is_of(start), wanted.high == wanted.low + 1, from + distance < 1 << 64
  require distance < turn.length, start.after(from).remainder_after(distance) == wanted.low
  claim wanted.is_hit(start, from + distance)
  claim wanted.offsets(start, from, from + distance).size == 0

  carries_on(start, start.after(from), from, distance)
  prove every offset in from..from + distance { not wanted.is_hit(start, offset) } by {
    cycle.differs_within_turn(start, turn, offset, from + distance)
  }

  passes_over(wanted, start, from, from, from + distance)
}

proof fn is_alone_in_turn(
  start: Division,
  turn: Cycle,
  wanted: Targets,
  from: u64,
  hit: u64,
  to: u64,
) {
  require turn.is_of(start), wanted.high == wanted.low + 1, wanted.is_hit(start, hit)
  require turn.lead_in <= from <= hit < to <= hit + turn.length
  claim wanted.offsets(start, from, to) == wanted.offsets(start, from, hit) + [hit]
  claim wanted.is_hit(start, hit + turn.length)

  cycle.remainder_recurs(start, turn, hit)
  prove every offset in hit + 1..to { not wanted.is_hit(start, offset) } by {
    cycle.differs_within_turn(start, turn, hit, offset)
  }

  passes_over(wanted, start, from, hit + 1, to)
}
