// Prints positions that are given as offsets from a first one, which may be of any size. Spelling
// a huge number is slow, and takes several times the memory of its figures. So the *head*, which is
// all but its last 18 figures, is spelled just once, before the search, and then added to as text.
import big { Nat }
import io

part proofs/positions

const tail_figures = 18
const tail_limit = 1_000_000_000_000_000_000

// Lines are gathered until they have this many bytes.
const piece_bytes = 1 << 15

pub type Positions {
  first_head: Text,
  first_tail: u64,
  carry: u64,  // how far the head that's kept is above the first one
  head: Text,
}
  claim @first_tail < tail_limit and @first_head == head_text(value_of_digits(@first_head, 10))
  claim @head == head_text(value_of_digits(@first_head, 10) + @carry)

pub spec fn Positions.first(self) -> Int {
  value_of_digits(@first_head, 10) * tail_limit + @first_tail
}

// Each position in decimal, on a line of its own.
pub spec fn lines(first: Int, offsets: [u64]) -> [u8] {
  last = offsets.last() else return []
  lines(first, offsets[..offsets.size - 1]) + signed_decimal(first + last) + "\n"
}

pub fn Positions.new(from: Nat) -> Positions {
  claim result.first() == from.value()

  parts = from.div_rem(Nat.from_u64(tail_limit)) else panic("the limit isn't 0")
  first_tail = parts.remainder.to_u64() else panic("a remainder is below the limit")
  first_head = if parts.quotient.is_zero() { "" } else { parts.quotient.decimal() }
  Positions { head: first_head, first_head, first_tail, carry: 0 }
}

// Adds the position's figures to the text.
pub fn Positions.spell(edit self, offset: u64, edit text: Text) {
  claim text == old text + signed_decimal(@first() + offset) and @first() == (old self).first()

  sum = @first_tail + offset % tail_limit
  (carry, tail) = (offset / tail_limit + sum / tail_limit, Int(sum % tail_limit))
  if carry != @carry {
    var figures = replace(edit @head, "").into_bytes()
    figures.clear()
    figures.extend(@first_head)
    add_to_head(edit figures, carry)
    @head = figures.into_text() else panic("figures are ASCII")
    @carry = carry
  }

  proof head_and_tail(value_of_digits(@first_head, 10) + carry, tail)
  if @head.is_empty() {
    text.add("{tail}")
  } else {
    text.reserve(@head.size + tail_figures + 1)  // A huge line mustn't be moved to make room.
    text.add(@head)
    text.add(tail.zero_pad(tail_figures))
  }
}

fn add_to_head(edit head: List<u8>, amount: u64) {
  spec before = value_of_digits(old head, 10)
  proved require head == head_text(value_of_digits(head, 10))
  claim head == head_text(before + amount)

  var at = head.size, carry = amount
  spec var high = before
  while carry > 0 {
    invariant high >= 0 and 0 <= at <= head.size and head[..at] == head_text(high)
    invariant head_text(before + amount) == head_text(high + carry) + head[at..]

    if at == 0 { head.insert(0, '0') } else { at -= 1 }
    sum = carry + (head[at] - '0')
    (head[at], carry) = ('0' + u8(sum % 10), sum / 10)
    spec high /= 10
  }
}

// Prints each on a line of its own.
pub fn Positions.print(edit self, offsets: [u64]) {
  claim @first() == (old self).first()
  claim if succeeds { io.printed() == lines(@first(), offsets) }

  var piece = ""
  for index, offset in offsets {
    invariant @first() == (old self).first()
    invariant io.printed() is some(out) and out + piece == lines(@first(), offsets[..index])

    // However long the lines are, it holds one piece and one more line.
    invariant piece.size < 1 << 15

    @spell(offset, edit piece)
    piece.push('\n')
    if piece.size >= piece_bytes {
      io.write_stdout(piece)
      piece.clear()
    }
  }

  if not piece.is_empty() { io.write_stdout(piece) }
}
