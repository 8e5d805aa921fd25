// Prints positions that are given as offsets from a first one, which may be of any size. Spelling
// a huge number is slow, so the *head*, which is all but its last 18 figures, is kept as text.
import big { Nat }
import io

part proofs/positions

const tail_figures = 18
const tail_limit = 1_000_000_000_000_000_000

// Lines are gathered until they have this many bytes.
const piece_bytes = 1 << 15

pub type Positions {
  first_head: Nat,
  first_tail: u64,
  carry: u64,  // how far the head that's kept is above the first one
  head: Text,
}
  claim @first_tail < tail_limit and @head == head_text(@first_head.value() + @carry)

pub spec fn Positions.first(self) -> Int { @first_head.value() * tail_limit + @first_tail }

// Each position in decimal, on a line of its own.
pub spec fn lines(first: Int, offsets: [u64]) -> [u8] {
  last = offsets.last() else return []
  lines(first, offsets[..offsets.size - 1]) + signed_decimal(first + last) + "\n"
}

pub fn Positions.new(from: Nat) -> Positions {
  claim result.first() == from.value()

  parts = from.div_rem(Nat.from_u64(tail_limit)) else panic("the limit isn't 0")
  first_tail = parts.remainder.to_u64() else panic("a remainder is below the limit")
  Positions { head: spell_head(parts.quotient), first_head: parts.quotient, first_tail, carry: 0 }
}

fn spell_head(head: Nat) -> Text {
  claim result == head_text(head.value())

  if head.is_zero() { "" } else { head.decimal() }
}

// Adds the position's figures to the text.
pub fn Positions.spell(edit self, offset: u64, edit text: Text) {
  claim text == old text + signed_decimal(@first() + offset) and @first() == (old self).first()

  sum = @first_tail + offset % tail_limit
  (carry, tail) = (offset / tail_limit + sum / tail_limit, Int(sum % tail_limit))
  if carry != @carry {
    @head = ""  // Spelling takes a lot of memory, so the old head goes first.
    @head = spell_head(@first_head.add(Nat.from_u64(carry)))
    @carry = carry
  }

  proof head_and_tail(@first_head.value() + carry, tail)
  if @head.is_empty() {
    text.add("{tail}")
  } else {
    text.add("{@head}{tail.zero_pad(tail_figures)}")
  }
}

// Prints each on a line of its own.
pub fn Positions.print(edit self, offsets: [u64]) {
  claim @first() == (old self).first()
  claim if succeeds { io.printed() == lines(@first(), offsets) }

  var piece = ""
  for index, offset in offsets {
    invariant @first() == (old self).first()
    invariant io.printed() is some(out) and out + piece == lines(@first(), offsets[..index])

    // However long the lines are, it holds one piece and one more line.
    invariant piece.size < 1 << 15

    @spell(offset, edit piece)
    piece.push('\n')
    if piece.size >= piece_bytes {
      io.write_stdout(piece)
      piece.clear()
    }
  }

  if not piece.is_empty() { io.write_stdout(piece) }
}
