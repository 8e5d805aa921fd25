part of find

proof fn absent_target_is_passed(start: Division, wanted: Targets, from: u64, places: u64) {
  require wanted.high == wanted.low + 1, from + places < 1 << 64
  require leaps.is_absent(start.after(from), wanted.low, places)
  claim wanted.offsets(start, from, from + places).size == 0

  prove every offset in from..from + places { not wanted.is_hit(start, offset) } by {
    carries_on(start, start.after(from), from, offset - from)
  }
}

proof fn is_first_in_turn(start: Division, turn: Cycle, wanted: Targets, from: u64, distance: u64) {
  require turn.is_of(start), wanted.high == wanted.low + 1, from + distance < 1 << 64
  require distance < turn.length, start.after(from).remainder_after(distance) == wanted.low
  claim wanted.is_hit(start, from + distance)
  claim wanted.offsets(start, from, from + distance).size == 0

  carries_on(start, start.after(from), from, distance)
  prove every offset in from..from + distance { not wanted.is_hit(start, offset) } by {
    cycle.differs_within_turn(start, turn, offset, from + distance)
  }

  passes_over(wanted, start, from, from, from + distance)
}

proof fn is_alone_in_turn(
  start: Division,
  turn: Cycle,
  wanted: Targets,
  from: u64,
  hit: u64,
  to: u64,
) {
  require turn.is_of(start), wanted.high == wanted.low + 1, wanted.is_hit(start, hit)
  require turn.lead_in <= from <= hit < to <= hit + turn.length
  claim wanted.offsets(start, from, to) == wanted.offsets(start, from, hit) + [hit]
  claim wanted.is_hit(start, hit + turn.length)

  cycle.remainder_recurs(start, turn, hit)
  prove every offset in hit + 1..to { not wanted.is_hit(start, offset) } by {
    cycle.differs_within_turn(start, turn, hit, offset)
  }
}

proof fn matches_join(start: Division, run: [u64], wanted: Targets, tried: u64, end: u64) {
  require wanted.are_for(run, start.denominator, start.base), tried <= end
  claim matches(start, run, end) == matches(start, run, tried) + wanted.offsets(start, tried, end)

  find_spec.hits_are_matches(wanted, start, run, tried)
}

// There's a lemma for each of the four ways that a search can end.
proof fn ends_with_count(
  start: Division,
  run: [u64],
  wanted: Targets,
  from: Int,
  count: u64,
  tried: u64,
  places: u64,
) {
  require wanted.are_for(run, start.denominator, start.base)
  require tried <= places, matches(start, run, tried).size >= count

  spec text = lines(from, matches(start, run, tried)[..count])
  claim lists_matches(text, start, run, from, count, places)

  matches_join(start, run, wanted, tried, places)
}

proof fn ends_at_once(
  start: Division,
  run: [u64],
  wanted: Targets,
  turn: Cycle,
  from: Int,
  count: Positive,
  places: u64,
) {
  require wanted.are_for(run, start.denominator, start.base), turn.is_of(start)
  require not turn.terminates, wanted.high <= max(wanted.low, 1)

  spec text = last_line("none", from)
  claim lists_matches(text, start, run, from, count, places)

  prove every offset in 0..places { not wanted.is_hit(start, offset) } by {
    cycle.repeating_never_ends(start, turn, offset)
  }

  passes_over(wanted, start, 0, 0, places)
  find_spec.hits_are_matches(wanted, start, run, places)
}

proof fn ends_after_turn(
  start: Division,
  run: [u64],
  turn: Cycle,
  from: Int,
  count: u64,
  tried: u64,
  places: u64,
) {
  spec found = matches(start, run, tried)

  require turn.is_of(start), turn.lead_in + turn.length <= tried <= places
  require found.size < count, one_past_last(found) <= turn.lead_in

  spec text = lines(from, found) + last_line("none", from + one_past_last(found))
  claim lists_matches(text, start, run, from, count, places)

  find_spec.last_is_last(start, run, tried)
  prove every offset: Count {
    if offset.value >= turn.lead_in { not is_match(start, run, offset.value) }
  } by {
    find_spec.one_turn_settles(start, run, turn, offset.value)
  }

  find_spec.no_more_matches(start, run, tried, places)
}

proof fn ends_unsettled(
  start: Division,
  run: [u64],
  wanted: Targets,
  turn: Cycle,
  from: Int,
  count: u64,
  places: u64,
) {
  spec found = matches(start, run, places)

  require wanted.are_for(run, start.denominator, start.base), turn.is_of(start), found.size < count
  require turn.terminates or wanted.high > max(wanted.low, 1)
  require places < turn.lead_in + turn.length or one_past_last(found) > turn.lead_in

  spec text = lines(from, found) + last_line("not searched", from + places)
  claim lists_matches(text, start, run, from, count, places)

  find_spec.last_is_last(start, run, places)
  last = Count { value: one_past_last(found) - 1 }
  prove last.value < turn.lead_in or is_match(start, run, last.value)
  if not turn.terminates {
    hit_is_match(wanted, Division { ..start, remainder: max(wanted.low, 1) }, run, 0)
  }
}
