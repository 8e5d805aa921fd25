// Jumps a distance that's given as a power, and may be far too large to work out.
import /src/factoring/primes
import ./cycle
import ./division { Division, carries_on }
import ./powers { Power }

// A shorter distance is worked out and jumped directly, which takes no factoring. That covers any
// that's short enough to type in full.
const max_direct_bits = 1 << 19

// Returns the division as it will be after this many more digits.
pub fn skip(start: Division, places: Power) -> Division {
  proved require places.value() >= 0
  claim result == start.after(places.value())

  if places.below(max_direct_bits) is some(distance) { return start.skip_far(distance.magnitude) }
  proof power_grows_with_exponent(2, 64, max_direct_bits)
  skip_turns(start, places)
}

// Past the lead-in, whole turns of the cycle change nothing, so only what's left over is jumped.
fn skip_turns(start: Division, places: Power) -> Division {
  proved require places.value() >= 1 << 64
  claim result == start.after(places.value())

  var known = primes.Known()
  turn = cycle.find(start, edit known)
  left_over = places.minus(turn.lead_in).modulo(turn.length)
  proof carries_on(start, start.skip(turn.lead_in), turn.lead_in, left_over)
  proof cycle.turns_change_nothing(start, turn, places.value())
  start.skip(turn.lead_in).skip(left_over)
}
