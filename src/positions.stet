// Prints positions that are given as offsets from a first one, which may be of any size.
import big { Nat }
import io

// Lines are gathered until they have this many bytes.
const piece_bytes = 1 << 15

pub type Positions { pub readonly from: Nat }

pub fn Positions.new(from: Nat) -> Positions { Positions { from } }

pub fn Positions.text(self, offset: u64) -> Text { @from.add(Nat.from_u64(offset)).decimal() }

// Prints each on a line of its own.
pub fn Positions.print(self, offsets: [u64]) {
  var piece = ""
  for offset in offsets {
    piece.add(@text(offset))
    piece.push('\n')
    if piece.size >= piece_bytes {
      io.write_stdout(piece)
      piece.clear()
    }
  }

  if not piece.is_empty() { io.write_stdout(piece) }
}
