// Prints positions that are given as offsets from a first one, which may be of any size. Spelling
// a huge number is slow, so the *head*, which is all but its last 18 figures, is kept as text.
import big { Nat }
import io

const tail_figures = 18
const tail_limit = 1_000_000_000_000_000_000

// Lines are gathered until they have this many bytes.
const piece_bytes = 1 << 15

pub type Positions {
  first_head: Nat,
  first_tail: u64,
  carry: u64,  // how far the head that's kept is above the first one
  head: Text,
}

pub fn Positions.new(from: Nat) -> Positions {
  parts = from.div_rem(Nat.from_u64(tail_limit)) else panic("the limit isn't 0")
  first_tail = parts.remainder.to_u64() else panic("a remainder is below the limit")
  Positions { head: spell_head(parts.quotient), first_head: parts.quotient, first_tail, carry: 0 }
}

fn spell_head(head: Nat) -> Text {
  if head.is_zero() { "" } else { head.decimal() }
}

// Adds the position's figures to the text.
pub fn Positions.spell(edit self, offset: u64, edit text: Text) {
  sum = @first_tail + offset % tail_limit
  (carry, tail) = (offset / tail_limit + sum / tail_limit, Int(sum % tail_limit))
  if carry != @carry {
    @head = spell_head(@first_head.add(Nat.from_u64(carry)))
    @carry = carry
  }

  if @head.is_empty() {
    text.add("{tail}")
  } else {
    text.add("{@head}{tail.zero_pad(tail_figures)}")
  }
}

// Prints each on a line of its own.
pub fn Positions.print(edit self, offsets: [u64]) {
  var piece = ""
  for offset in offsets {
    @spell(offset, edit piece)
    piece.push('\n')
    if piece.size >= piece_bytes {
      io.write_stdout(piece)
      piece.clear()
    }
  }

  if not piece.is_empty() { io.write_stdout(piece) }
}
