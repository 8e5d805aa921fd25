part of find_spec

pub proof fn last_is_last(start: Division, run: [u64], places: u64) {
  spec past = one_past_last(matches(start, run, places))

  claim past <= places and (past == 0 or is_match(start, run, past - 1))
  claim every offset in past..places { not is_match(start, run, offset) }

  if places > 0 { last_is_last(start, run, places - 1) }
}

pub proof fn hits_are_matches(wanted: Targets, start: Division, run: [u64], places: u64) {
  require wanted.are_for(run, start.denominator, start.base)
  claim wanted.offsets(start, 0, places) == matches(start, run, places)

  if places > 0 {
    hits_are_matches(wanted, start, run, places - 1)
    hit_is_match(wanted, start, run, places - 1)
  }
}

pub proof fn no_more_matches(start: Division, run: [u64], tried: u64, places: u64) {
  require tried <= places, has_no_match_from(start, run, tried)
  decreases places
  claim matches(start, run, places) == matches(start, run, tried)

  if tried < places { no_more_matches(start, run, tried, places - 1) }
}

// A match in a later turn would have been one in the first.
pub proof fn one_turn_settles(start: Division, run: [u64], turn: Cycle, offset: Int) {
  require turn.is_of(start), offset >= turn.lead_in
  require every early in turn.lead_in..turn.lead_in + turn.length {
    not is_match(start, run, early)
  }

  decreases offset
  claim not is_match(start, run, offset)

  if offset >= turn.lead_in + turn.length {
    one_turn_settles(start, run, turn, offset - turn.length)
  }
}
