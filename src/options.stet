// The options of `digits` and `find`.
import cli
import ./arithmetic/powers { Power, read_u64 }

pub data Window {
  from: Position = "1",  // where to start (1 is just after the point), as N, A^B, A^B+C or A^B-C
  count: Amount = "50",  // how many digits to print, as N, A^B, A^B+C or A^B-C
}

pub data Search {
  from: Position = "1",         // the first position to try, as N, A^B, A^B+C or A^B-C
  count: PositiveAmount = "1",  // how many matches to print, from 1 up, as N, A^B, A^B+C or A^B-C
  // how many positions to try, from 1 up, as N, A^B, A^B+C or A^B-C
  // (default: 10^10, or 10^13 for a run as long as the denominator)
  within: PositiveAmount?,
}

// These stay text, so that the claims about what's printed start from what was typed.
pub type Position = Text
  where powers.read_positive(it) is not none,
    "expected a whole number from 1 up, written like 500, 10^100, 10^9+7 or 2^64-1"

pub type Amount = Text
  where read_u64(it) is not none,
    "expected a whole number from 0 to 2^64-1, written like 500, 10^9, 10^9+7 or 2^32-1"

pub type PositiveAmount = Text
  where read_u64(it) is some(amount) and amount >= 1,
    "expected a whole number from 1 to 2^64-1, written like 500, 10^9, 10^9+7 or 2^32-1"

pub Window is cli.Cli { from as "-f --from POSITION", count as "-n --count COUNT" }

pub Search is cli.Cli {
  from as "-f --from POSITION", count as "-n --count COUNT", within as "--within PLACES"
}

pub fn position_of(text: Str) -> Power {
  claim powers.typed(text) == result.value() and result.value() >= 1

  powers.read_positive(text) else panic("the position was checked as it was read")
}

pub fn amount_of(text: Str) -> u64 {
  claim powers.typed(text) == Int(result)

  read_u64(text) else panic("the amount was checked as it was read")
}
