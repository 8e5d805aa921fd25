// Reads a written expansion, such as 0.1(6), that arrives in pieces.
import /src/arithmetic/division { Base }
import /src/text/notation { Unreadable }
import ./evaluation
import ./follower { Follower, telling_bytes }
import ./fraction_spec { is_fraction_as_written, is_fraction_of }
import ./screen { Screen }
import ./written

// Takes an expansion a piece at a time, and refuses it once it's past saving.
//
// A long cycle usually comes from a 64-bit denominator, and then its first digits give that away.
// The text that bears the guess out isn't kept, since it can be spelled again.
pub type Reader {
  pub readonly base: Base,
  screen: Screen,       // has passed the head and the rest
  head: List<u8> = [],  // all up to the first opening parenthesis, and that too
  has_guessed: Bool = false,
  follower: Follower? = none,
  rest: List<u8> = [],  // all after the head, and after what the follower matched
}
  claim every i in 0..@head.size - 1 { @head[i] != '(' }
  claim @head.ends_with("(") or (@follower is none and @rest.is_empty())
  claim if @follower is some(following) { @has_guessed and following.guess.base == @base }

// All the text so far, apart from the case of its letters.
pub spec fn Reader.text(self) -> [u8] {
  @head + (if @follower is some(following) { following.matched() } else { [] }) + @rest
}

pub fn Reader.new(base: Base) -> Reader {
  claim result.base == base and result.text().size == 0

  Reader { base, screen: Screen(base) }
}

pub fn Reader.add(edit self, piece: [u8]) {
  claim @base == old @base
  claim if succeeds {
    @text().lower_ascii() == ((old self).text() + piece).lower_ascii()
  }

  if not @head.ends_with("(") {
    (before, after) = piece.cut('(')
    @screen.add(before)
    @head.extend(before)
    if after is some(cycle) {
      @screen.add("(")
      @head.push('(')
      @add(cycle)
    }
  } else if @rest.is_empty() and edit @follower is some(following) {
    unmatched = piece[following.follow(piece)..]
    if unmatched.is_empty() { return }

    // What matched is known to be digits, so the screen is spared it, and starts again from here.
    @screen = Screen(@base)
    @screen.add(concat([".(", following.stand_in(), unmatched]))
    @rest.extend(unmatched)
  } else {
    @screen.add(piece)
    @rest.extend(piece)
    if not @has_guessed and @rest.size >= telling_bytes {
      @has_guessed = true
      @follower = Follower.guessed_from(@rest, @base)
      if @follower is not none { @add(replace(edit @rest, [])) }
    }
  }
}

// Returns the fraction as N/D, in lowest terms.
pub fn Reader.finish(take self) -> Text {
  spec whole = (old self).text()
  claim if succeeds { is_fraction_as_written(result, whole, old @base) }

  Reader { base, head, follower: followed, rest, .. } = take self
  var text = head
  if followed is some(following) {
    if rest.trim_end() == ")".bytes and following.has_come_around() {
      start = as_text(text[..text.size - 1])
      parts = written.with_cycle(start, :known(following.guess))
      proof written.cycle_is_followed(parts, start, following.matched(), rest)
      return evaluation.spell(parts, base)
    }

    // What matched may be far too long to hold, so any fault in the rest is found first.
    written.read(as_text(concat([text, following.stand_in(), rest]))).check_digits(base)
    following.add_matched(edit text)
  }

  text.append(rest)
  parts = written.read(as_text(text))
  evaluation.spell(parts, base)
}

pub fn fraction_of(text: Str, base: Base) -> Text {
  claim if succeeds { is_fraction_of(result, text, base) }

  var reader = Reader(base)
  reader.add(text)
  reader.finish()
}

fn as_text(bytes: [u8]) -> Str { bytes.utf8() else fail Unreadable.malformed }
