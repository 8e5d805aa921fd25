// The `find` command, which prints the positions at which a run of digits starts. An *offset*
// counts positions from the first one to try.
import big { Nat }
import io
import /src/arithmetic/arithmetic_spec { Count }
import /src/arithmetic/cycle { Cycle }
import /src/arithmetic/distant
import /src/arithmetic/division { Base, Division, carries_on }
import /src/arithmetic/modular { Positive }
import /src/arithmetic/powers { Power }
import /src/factoring/primes
import /src/options { Search, amount_of, position_of }
import /src/text/notation { digits_in, is_run }
import ./find_spec {
  answers_search, has_no_match_from, is_none, last_line, lists_matches, matches, one_past_last,
}
import ./leaps
import ./positions { Positions, lines }
import ./sieve { Sieve }
import ./targets { Targets, hit_is_match, is_match, offsets_join, passes_over }

part proofs/find

const short_run_places = 10_000_000_000
const long_run_places = 10_000_000_000_000

// A search goes a stretch at a time, and only holds that stretch's matches. The stretches start
// short, so that an early match is printed at once.
const min_stretch = 1 << 10
const max_stretch = 1 << 20
const max_turns = 1 << 16

// Positions are printed in full, so a search holds their figures, several times over while it
// spells them. It has to stay under 100 MB with this many, which slow/search_memory.py checks.
const max_position_bits = 34_000_000

pub type TooFar {}

pub TooFar is Shown {
  fn text(self) -> LogLine {
    "--from: find prints positions in full, so expected one below 2^{max_position_bits}, such as 10^1000000"
  }
}

pub table BadRun | message: LogLine {
  not_symbols    | "write the run as one or more digits of the base, such as 0142"
  not_numerals   | "above base 36, write the run as numbers below the base, such as 34:17"
}

pub fn print(division: Division, text: Str, search: Search) {
  claim if succeeds {
    io.printed() is some(out) and answers_search(out, division, text, search)
  }

  sought = read_run(text, division.base)
  position = position_of(search.from)
  from = first_position(position)
  count = amount_of(search.count)
  places = search.within.map(within => amount_of(within)) else default_places(division, sought.size)
  print_matches(distant.skip(division, position.minus(1)), sought, from, count, places)
}

fn read_run(text: Str, base: Base) -> List<u64> {
  claim succeeds == (text.size > 0 and is_run(text, base))
  claim if succeeds { result.map(digit => Int(digit)) == digits_in(text, base) }

  problem: BadRun = if notation.has_symbols(base) { :not_symbols } else { :not_numerals }
  if text.is_empty() { fail problem }
  notation.read_digits(text, base) catch notation.Unreadable(_) { fail problem }
}

fn first_position(from: Power) -> Nat {
  proved require from.value() >= 1
  claim succeeds == (from.value() < 2.power(max_position_bits))
  claim if succeeds { result.value() == from.value() }

  (from.below(max_position_bits) else fail TooFar {}).magnitude
}

// A run is long if it has at least as many digits as the denominator.
fn default_places(division: Division, run_size: Size) -> Positive {
  claim result == find_spec.default_places(division, run_size)

  is_short = division.base.checked_pow(run_size) is some(power) and power <= division.denominator
  if is_short { short_run_places } else { long_run_places }
}

// `start` is the division as it stands at position `from`.
fn print_matches(start: Division, run: [u64], from: Nat, count: Positive, places: Positive) {
  claim if succeeds {
    io.printed() is some(out) and lists_matches(out, start, run, from.value(), count, places)
  }

  wanted = targets.of_run(run, start.denominator, start.base)
  var known = primes.Known()
  turn = cycle.find(start, edit known)
  var output = Positions(from)

  // An expansion that repeats never has the remainder 0.
  if not turn.terminates and wanted.high <= max(wanted.low, 1) {
    proof ends_at_once(start, run, wanted, turn, from.value(), count, places)
    return print_last_line("none", edit output, 0)
  }

  sieve = Sieve(start, wanted)
  var tried: u64 = 0, left: u64 = count, past_last: u64 = 0
  loop {
    spec found = matches(start, run, tried)

    invariant tried <= places and output.first() == from.value()
    invariant io.printed() == lines(from.value(), found)
    invariant left > 0 and left == count - found.size and past_last == one_past_last(found)

    if has_whole_turn(turn, tried) and past_last <= turn.lead_in {
      proof ends_after_turn(start, run, turn, from.value(), count, tried, places)
      return print_last_line("none", edit output, past_last)
    }

    if tried == places {
      proof ends_unsettled(start, run, wanted, turn, from.value(), count, places)
      return print_last_line("not searched", edit output, places)
    }

    Stretch { offsets, end } = if wanted.size() != 1 {
      sift(sieve, tried, places)
    } else if tried < turn.lead_in {
      sift(sieve, tried, min(places, turn.lead_in))
    } else {
      leap(start, turn, wanted, tried, places)
    }

    shown = offsets[..Int(min(u64(offsets.size), left))]
    proof matches_join(start, run, wanted, tried, end)
    proof positions.lines_join(from.value(), found, shown)
    output.print(shown)
    left -= u64(shown.size)
    if left == 0 {
      proof ends_with_count(start, run, wanted, from.value(), count, end, places)
      prove matches(start, run, end)[..count] == found + shown
      return
    }

    if shown.last() is some(last) { past_last = last + 1 }
    tried = end
  }
}

// The offsets of the matches in a stretch, and the offset that comes after it.
data Stretch { offsets: List<u64>, end: u64 }

fn sift(sieve: Sieve, tried: u64, places: u64) -> Stretch {
  require tried < places
  claim tried < result.end <= places and result.offsets.size <= 1 << 20
  claim result.offsets == sieve.wanted.offsets(sieve.start, tried, result.end)

  end = tried + min(places - tried, tried.clamp(min_stretch, max_stretch))
  Stretch { offsets: sieve.matches(tried, end), end }
}

// A lone target, such as a long run has, comes once in every turn of the cycle or in none.
fn leap(start: Division, turn: Cycle, wanted: Targets, tried: u64, places: u64) -> Stretch {
  require wanted.size() == 1, turn.lead_in <= tried < places
  proved require turn.is_of(start)
  claim tried < result.end <= places and result.offsets.size <= 1 << 16
  claim result.offsets == wanted.offsets(start, tried, result.end)

  limit = min(places - tried, turn.length)
  proof cycle.has_period_from(start, turn, tried)
  distance = leaps.distance(start.skip(tried), turn.length, wanted.low, limit) else {
    proof absent_target_is_passed(start, wanted, tried, limit)
    return Stretch { offsets: [], end: tried + limit }
  }

  // The stretch ends at a match, so the next one has no search to do.
  var offsets = List<u64>(), next = tried + distance
  proof is_first_in_turn(start, turn, wanted, tried, distance)
  while next < places and offsets.size < max_turns {
    // Every match before `next` is listed, and `next` is the one after those.
    invariant offsets == wanted.offsets(start, tried, next)
    invariant next == places or wanted.is_hit(start, next)

    proof is_alone_in_turn(start, turn, wanted, tried, next, u64(min(next + turn.length, places)))
    offsets.push(next)
    next += min(places - next, turn.length)
  }

  Stretch { offsets, end: next }
}

fn has_whole_turn(turn: Cycle, places: u64) -> Bool {
  places >= turn.lead_in and places - turn.lead_in >= turn.length
}

fn print_last_line(verdict: Str, edit output: Positions, offset: u64) {
  claim if succeeds {
    io.printed() == last_line(verdict, (old output).first() + offset)
  }

  var position = ""
  output.spell(offset, edit position)
  io.write_stdout("{verdict} from position {position} on\n")
}
