// What `find` has to print, as the claims have it. None of this is built into the program. `start`
// is the division at the first position to try, and an offset counts positions from there.
import /src/arithmetic/arithmetic_spec { Count }
import /src/arithmetic/cycle { Cycle }
import /src/arithmetic/division { Division, carries_on }
import /src/arithmetic/powers
import /src/options { Search }
import /src/text/notation { digits_in, numerals_in }
import /src/text/printer_spec { window }
import ./positions { lines }
import ./targets { Targets, hit_is_match, is_match }

part proofs/find_spec

pub spec fn default_places(division: Division, run_size: Int) -> u64 {
  is_long = Int(division.base).power(run_size) > division.denominator
  if is_long { 10_000_000_000_000 } else { 10_000_000_000 }
}

// The offsets of all the matches among the positions to try.
pub spec fn matches(start: Division, run: [u64], places: u64) -> [u64] {
  if places == 0 { return [] }
  matches(start, run, places - 1) + if is_match(start, run, places - 1) { [places - 1] } else { [] }
}

pub spec fn one_past_last(found: [u64]) -> Int {
  if found.last() is some(last) { last + 1 } else { 0 }
}

pub spec fn has_no_match_from(start: Division, run: [u64], from: Int) -> Bool {
  every offset: Count {
    if offset.value >= from { not is_match(start, run, offset.value) }
  }
}

// The two cases for "none".
pub spec fn is_none(start: Division, run: [u64], turn: Cycle, places: u64) -> Bool {
  (places >= turn.lead_in + turn.length and has_no_match_from(start, run, turn.lead_in))
    or (not turn.terminates and every remainder in u64(1)..start.denominator {
      not is_match(Division { ..start, remainder }, run, 0)
    })
}

pub spec fn last_line(verdict: [u8], position: Int) -> [u8] {
  verdict + " from position " + signed_decimal(position) + " on\n"
}

pub spec fn lists_matches(
  text: [u8],
  start: Division,
  run: [u64],
  from: Int,
  count: u64,
  places: u64,
) -> Bool {
  opaque
  found = matches(start, run, places)
  if found.size >= count { return text == lines(from, found[..count]) }

  any turn: Cycle {
    turn.is_of(start)
      and text
        == lines(from, found)
          + if is_none(start, run, turn, places) {
            last_line("none", from + one_past_last(found))
          } else {
            last_line("not searched", from + places)
          }
  }
}

// Whether the output is the answer to a search for the run that's spelled like this.
pub spec fn answers_search(out: [u8], division: Division, text: [u8], search: Search) -> Bool {
  from = powers.typed(search.from) else return false
  any sought: List<u64> {
    any count: u64 {
      any places: u64 {
        sought.map(digit => Int(digit)) == digits_in(text, division.base)
          and powers.typed(search.count) == Int(count)
          and if search.within is some(within) {
            powers.typed(within) == Int(places)
          } else {
            places == default_places(division, sought.size)
          }
          and lists_matches(out, division.after(from - 1), sought, from, count, places)
      }
    }
  }
}

// Nothing is listed but matches, none is passed over, and they're in rising order.
pub proof fn matches_are_exact(start: Division, run: [u64], places: u64) {
  spec found = matches(start, run, places)

  claim every offset in found { offset < places and is_match(start, run, offset) }
  claim every offset in 0..places {
    if is_match(start, run, offset) { found.has(offset) }
  }

  claim every at in 1..found.size { found[at - 1] < found[at] }

  if places > 0 { matches_are_exact(start, run, places - 1) }
}

// A match is a position from which `digits` prints the run.
pub proof fn digits_shows_match(division: Division, run: [u64], from: Int, offset: Int) {
  require from >= 1, offset >= 0

  spec shown = window(division.after(from + offset - 1), run.size)
  claim is_match(division.after(from - 1), run, offset)
    == (digits_in(shown, division.base) == run.map(digit => Int(digit)))

  here = division.after(from + offset - 1)
  targets.match_from_here(division, run, from + offset - 1, 0)
  printer_spec.window_has_digits(here, run.size)
}

// Whoever is told "none" would find none, however far they went on.
pub proof fn none_is_true(start: Division, run: [u64], turn: Cycle, places: u64) {
  require turn.is_of(start), is_none(start, run, turn, places)

  spec from = one_past_last(matches(start, run, places))
  claim has_no_match_from(start, run, from)

  last_is_last(start, run, places)
  prove every offset: Count {
    if offset.value >= from { not is_match(start, run, offset.value) }
  } by {
    targets.match_from_here(start, run, offset.value, 0)
    if not turn.terminates { cycle.repeating_never_ends(start, turn, offset.value) }
  }
}
