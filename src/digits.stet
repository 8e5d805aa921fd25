// Writes out a division's digits. Each step of the division is by as large a power of the base as
// a word can hold, and so gives a whole word of digits.
import ./division { Base, Division }
import ./modular { divide_product }
import ./notation

// About how much text is made before it's passed on.
const piece_bytes = 1 << 18

// Passes the text of the division's next `count` digits to `output`, a piece at a time.
pub fn write<E>(division: Division, count: u64, output: fn([u8]) fails E) fails E {
  speller = Speller(division.base)
  var piece = List<u8>(), done: u64 = 0
  while done < count {
    size = min(count - done, u64(piece_bytes / speller.max_digit_bytes))
    speller.spell(division.skip(done), Int(size), done > 0, edit piece)
    output(piece)
    done += size
  }
}

type Speller { word_digits: Int, word_scale: u64, max_digit_bytes: Int }

fn Speller.new(base: Base) -> Speller {
  word_digits = max_exponent(base, u64.max_value())
  max_digit_bytes = if notation.has_symbols(base) { 1 } else { ":{base - 1}".size }
  Speller { word_digits, word_scale: base.pow(word_digits), max_digit_bytes }
}

// Replaces `text` with the next digits. `follows_digit` says whether they continue earlier ones.
fn Speller.spell(self, start: Division, count: Int, follows_digit: Bool, edit text: List<u8>) {
  text.clear()
  var remainder = start.remainder, digits = [u64(0); 64]
  for done in 0..count by @word_digits {
    var word: u64 = 0
    (word, remainder) = divide_product(remainder, @word_scale, start.denominator)
    for i in reverse 0..@word_digits {
      digits[i] = word % start.base
      word /= start.base
    }

    for digit in digits[..min(@word_digits, count - done)] {
      if notation.has_symbols(start.base) {
        text.push(notation.symbol(digit))
      } else {
        if follows_digit or not text.is_empty() { text.push(notation.separator) }
        text.extend("{digit}")
      }
    }
  }
}

// Returns the exponent of the largest power of the base that's within the limit.
fn max_exponent(base: Base, limit: u64) -> Int {
  var exponent = 0, left = limit
  while left >= base {
    left /= base
    exponent += 1
  }

  exponent
}
