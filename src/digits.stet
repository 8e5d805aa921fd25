// Writes out a division's digits. Each step of the division is by as large a power of the base as
// a word can hold, and so gives a whole word of digits.
import ./division { Base, Division }
import ./modular { FixedFactor }
import ./notation

// Text is made in batches of pieces, so memory doesn't grow with the number of digits.
const piece_bytes = 1 << 18
const batch_pieces = 16

// Symbols are looked up a group at a time, in a table that's small enough for the first cache.
const max_groups = 4096

// Passes the text of the division's next `count` digits to `output`, a piece at a time.
pub fn write<E>(division: Division, count: u64, output: fn([u8]) fails E) fails E {
  speller = Speller(division.base)
  piece_digits = speller.piece_digits
  var pieces = List.filled(batch_pieces, List<u8>()), done: u64 = 0
  while done < count {
    // Each piece jumps to its own first digit, so a batch can be spelled on all cores.
    batch_digits = min(count - done, piece_digits * batch_pieces)
    pieces.truncate(Int(batch_digits.ceil_div(piece_digits)))
    pieces.parallel_each((index, edit piece) => {
      first = done + u64(index) * piece_digits
      speller.spell(
        division.skip(first),
        Int(min(count - first, piece_digits)),
        first > 0,
        edit piece,
      )
    })

    for piece in pieces { output(piece) }
    done += batch_digits
  }
}

// How one base's words are taken apart: each holds `word_groups` groups of `group_digits` digits.
// In a base that has no symbols, a group is a single digit.
type Speller {
  group_digits: Int,
  group_scale: u64,
  word_groups: Int,
  word_scale: u64,
  reciprocal: (u64, u64),  // 2^128 over word_scale, with its high word first
  group_texts: List<u64>,  // each group's symbols, with the first in the lowest byte
  piece_digits: u64,
}

fn Speller.new(base: Base) -> Speller {
  has_symbols = notation.has_symbols(base)
  group_digits = if has_symbols { min(max_exponent(base, max_groups), 8) } else { 1 }
  group_scale = base.pow(group_digits)

  // `each_group` needs a spare bit, unless the word is a single group.
  word_groups = max(max_exponent(group_scale, u64.max_value() / 2), 1)
  word_scale = group_scale.pow(word_groups)
  (high, left) = u64(1).div_wide(0, word_scale)
  Speller {
    group_digits,
    group_scale,
    word_groups,
    word_scale,
    reciprocal: (high, left.div_wide(0, word_scale).0),
    group_texts: if has_symbols { group_texts(base, group_digits) } else { [] },
    piece_digits: u64(if has_symbols { piece_bytes } else { piece_bytes / ":{base - 1}".size }),
  }
}

fn group_texts(base: Base, group_digits: Int) -> List<u64> {
  var texts: List<u64> = [0]
  for place in 0..group_digits {
    texts = texts.flat_map(text => {
      List.filled_by(Int(base), digit => text | (u64(notation.symbol(u64(digit))) << (8 * place)))
    })
  }

  texts
}

// Replaces `text` with the next digits. `follows_digit` says whether they continue earlier ones.
fn Speller.spell(self, start: Division, count: Size, follows_digit: Bool, edit text: List<u8>) {
  if notation.has_symbols(start.base) {
    // The last word is spelled whole, and each group is stored as 8 bytes, whatever its size.
    words = count.ceil_div(@word_groups * @group_digits)
    text.grow_to(words * @word_groups * @group_digits + 8, 0)
    @spell_symbols(start, words, edit text)
    text.truncate(count)
  } else {
    text.clear()
    @spell_numbers(start, count, follows_digit, edit text)
  }
}

fn Speller.spell_symbols(self, start: Division, words: Size, edit text: [u8]) {
  texts = @group_texts[..]
  step = @group_digits
  var at = 0
  @each_group(start, words, group => {
    text.store_le64(at, texts[Int(group)])
    at += step
  })
}

fn Speller.spell_numbers(
  self,
  start: Division,
  count: Size,
  follows_digit: Bool,
  edit text: List<u8>,
) {
  var done = 0
  @each_group(start, count.ceil_div(@word_groups), digit => {
    if done < count {
      if follows_digit or done > 0 { text.push(notation.separator) }
      if Int.of(digit) is some(number) {
        text.extend_number(number, 10)
      } else {
        text.extend("{digit}")
      }
    }

    done += 1
  })
}

// Visits the groups of the next words in order, without a single division.
inline fn Speller.each_group(self, start: Division, words: Size, visit: fn(u64)) {
  scale = FixedFactor(@word_scale, start.denominator)
  (high, low) = @reciprocal
  var remainder = start.remainder
  for _ in 0..words {
    (word, left) = scale.divide_product(remainder)
    remainder = left
    if @word_groups == 1 {
      visit(word)
      continue
    }

    // This is word/word_scale in units of 2^-64, too high by at most 2. Since word_scale is below
    // 2^63, it stays short of the next word's value, so its leading digits are exactly this word's.
    var fraction = word *% high +% word.mul_high(low) +% 2
    for _ in 0..@word_groups {
      visit(fraction.mul_high(@group_scale))
      fraction = fraction *% @group_scale
    }
  }
}

// Returns the exponent of the largest power of the base that's within the limit.
fn max_exponent(base: Base, limit: u64) -> Int {
  var exponent = 0, left = limit
  while left >= base {
    left /= base
    exponent += 1
  }

  exponent
}
