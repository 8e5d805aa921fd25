// Reads a written expansion, such as 0.1(6), that arrives in pieces.
import /src/arithmetic/division { Base }
import /src/text/notation { Unreadable }
import ./evaluation
import ./follower { Follower, telling_bytes }
import ./fraction_spec { is_fraction_as_written, is_fraction_of }
import ./screen { Screen }
import ./written

// Takes an expansion a piece at a time, and refuses it once it's past saving.
//
// A long cycle usually comes from a 64-bit denominator, and then its first digits give that away.
// The text that bears the guess out isn't kept, since it can be spelled again.
pub type Reader {
  pub readonly base: Base,
  screen: Screen,       // has passed all the text, apart from any that's being followed
  head: List<u8> = [],  // all before the first opening parenthesis
  stage: Stage = :before_cycle,
}
  claim not @head.has('(')
  claim if @stage.follower() is some(follower) { follower.guess.base == @base }

// Reading goes through these in order, though it may skip some.
type Stage =
  | before_cycle
  | gathering(List<u8>)                 // The cycle so far is too short to guess from.
  | following(Follower)                 // All of the cycle so far bears the guess out.
  | holding(Follower?, rest: List<u8>)  // There's no guess, or `rest` comes after what matched it.

spec fn Stage.follower(self) -> Follower? {
  match self {
    :before_cycle | :gathering(_) => none
    :following(follower) => follower
    :holding(follower, _) => follower
  }
}

// The text after the head.
spec fn Stage.text(self) -> [u8] {
  match self {
    :before_cycle => []
    :gathering(cycle) | :holding(none, cycle) => "(" + cycle
    :following(follower) => "(" + follower.matched()
    :holding(some(follower), rest) => "(" + follower.matched() + rest
  }
}

// All the text so far, apart from the case of its letters.
pub spec fn Reader.text(self) -> [u8] { @head + @stage.text() }

pub fn Reader.new(base: Base) -> Reader {
  claim result.base == base and result.text().size == 0

  Reader { base, screen: Screen(base) }
}

pub fn Reader.add(edit self, piece: [u8]) {
  claim @base == old @base
  claim if succeeds {
    @text().lower_ascii() == ((old self).text() + piece).lower_ascii()
  }

  match edit @stage {
    :before_cycle => {
      @screen.add(piece)
      (before, after) = piece.cut('(')
      @head.extend(before)
      if after is some(cycle) { @stage = stage_after(cycle, @base) }
    }
    :gathering(cycle) => {
      @screen.add(piece)
      cycle.extend(piece)
      @stage = stage_after(replace(edit cycle, []), @base)
    }
    :following(follower) => {
      unmatched = piece[follower.follow(piece)..]
      if unmatched.is_empty() { return }

      @screen.skip_digits(follower.last_numeral)
      @screen.add(unmatched)
      @stage = :holding(follower, unmatched)
    }
    :holding(_, rest) => {
      @screen.add(piece)
      rest.extend(piece)
    }
  }
}

// Takes all the text after the opening parenthesis, and guesses from it if there's enough.
fn stage_after(take cycle: List<u8>, base: Base) -> Stage {
  claim result.text().lower_ascii() == ("(" + old cycle).lower_ascii()
  claim if result.follower() is some(follower) { follower.guess.base == base }

  if cycle.size < telling_bytes { return :gathering(cycle) }

  var follower = Follower.guessed_from(cycle, base) else return :holding(none, cycle)
  unmatched = cycle[follower.follow(cycle)..]
  if unmatched.is_empty() { :following(follower) } else { :holding(follower, unmatched) }
}

// Returns the fraction as N/D, in lowest terms.
pub fn Reader.finish(take self) -> Text {
  spec whole = (old self).text()
  claim if succeeds { is_fraction_as_written(result, whole, old @base) }

  // What matched may be far too long to hold, so it mustn't be spelled again just to be refused.
  // Once a cycle has begun, this is the only fault that the screen lets through.
  if @screen.has_open_cycle() { fail Unreadable.malformed }

  Reader { base, head, stage, .. } = take self
  if stage is :holding(some(follower), rest)
      and rest.trim_end() == ")".bytes
      and follower.has_come_around() {
    start = as_text(head)
    parts = written.with_cycle(start, :known(follower.guess))
    proof written.cycle_is_followed(parts, start, follower.matched(), rest)
    return evaluation.spell(parts, base)
  }

  var text = head
  stage.add_text(edit text)
  evaluation.spell(written.read(as_text(text)), base)
}

fn Stage.add_text(take self, edit text: List<u8>) {
  claim text == old text + (old self).text()

  if self is not :before_cycle { text.push('(') }
  match take self {
    :before_cycle => {}
    :gathering(cycle) => text.append(cycle)
    :following(follower) => follower.add_matched(edit text)
    :holding(followed, rest) => {
      if followed is some(follower) { follower.add_matched(edit text) }
      text.append(rest)
    }
  }
}

pub fn fraction_of(text: Str, base: Base) -> Text {
  claim if succeeds { is_fraction_of(result, text, base) }

  var reader = Reader(base)
  reader.add(text)
  reader.finish()
}

fn as_text(bytes: [u8]) -> Str { bytes.utf8() else fail Unreadable.malformed }
