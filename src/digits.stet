// Writes out a division's digits. Each step of the division is by a power of the base that fills a
// word, and so gives a whole word of digits.
import ./bits
import ./division { Base, Division }
import ./modular { FixedFactor, Positive, pow_mod }
import ./notation
import ./numerals
import ./small_numerals
import ./symbols
import ./tails { Estimator }

// Text is made in batches of pieces, so memory doesn't grow with the number of digits. A core's
// share of a batch stays in its own cache.
const piece_bytes = 1 << 17
const batch_pieces = 32

// The first `size` bytes of `text` are the digits that follow from `remainder`.
type Piece { remainder: u64 = 0, text: List<u8> = [], size: Size = 0 }

// Passes the text of the division's next `count` digits to `output`, a piece at a time.
pub fn write<E>(division: Division, count: u64, output: fn([u8]) fails E) fails E {
  if count == 0 { return }

  speller = Speller(division, count)
  piece_digits = u64(speller.piece_digits)
  next_piece = jump(division, piece_digits)
  var pieces = List.filled(batch_pieces, Piece {}), remainder = division.remainder, left = count

  // A separator comes before each digit, and the first has to go.
  var from = Int(not notation.has_symbols(division.base))
  while left > 0 {
    batch_digits = min(left, piece_digits * batch_pieces)
    pieces.truncate(Int(batch_digits.ceil_div(piece_digits)))
    for edit piece in pieces {
      piece.remainder = remainder
      remainder = next_piece.divide_product(remainder).1
    }

    pieces.parallel_each((index, edit piece) => {
      speller.spell(Int(min(batch_digits - u64(index) * piece_digits, piece_digits)), edit piece)
    })

    for piece in pieces {
      output(piece.text[from..piece.size])
      from = 0
    }

    left -= batch_digits
  }
}

// What a remainder is multiplied by to move this many places on.
fn jump(division: Division, places: u64) -> FixedFactor {
  FixedFactor(pow_mod(division.base, places, division.denominator), division.denominator)
}

// Spells pieces of one division's digits, in whole blocks.
type Speller {
  base: Base,
  method: Method,
  block_digits: Size,
  next_block: FixedFactor,
  piece_digits: Size,
}

type Method =
  | binary(bits.Reciprocal)
  | hexadecimal(bits.Reciprocal)
  | eights(Estimator)
  | fours(Estimator)
  | small_numbers(Estimator)
  | numbers(numerals.Words)

// `count` only keeps the tables from being larger than a short window needs.
fn Speller.new(division: Division, count: u64) -> Speller {
  (method, block_digits) = choose_method(division.base, division.denominator, count)
  Speller {
    base: division.base,
    method,
    block_digits,
    next_block: jump(division, u64(block_digits)),
    piece_digits: (piece_bytes / notation.max_digit_bytes(division.base)).round_up(block_digits),
  }
}

// Also returns the number of digits in a block.
fn choose_method(base: Base, denominator: Positive, count: u64) -> (Method, Size) {
  if base == 2 or base == 16 {
    word_digits = 64 / base.trailing_zeros()
    words = words_for(count, word_digits, bits.max_block_words).round_up(bits.row_words)
    reciprocal = bits.Reciprocal(denominator, words)
    method: Method = if base == 2 { :binary(reciprocal) } else { :hexadecimal(reciprocal) }
    return (method, words * word_digits)
  }

  word_digits = if base <= symbols.max_base_for_eights { 8 } else { 4 }
  words = words_for(count, word_digits, tails.max_block_words).round_up(tails.row_words)
  if base > small_numerals.max_base {
    return (:numbers(numerals.Words(base, denominator)), words * word_digits)
  }

  estimator = Estimator(u32(base.pow(word_digits)), denominator, words)
  method: Method = if word_digits == 8 {
    :eights(estimator)
  } else if notation.has_symbols(base) {
    :fours(estimator)
  } else {
    :small_numbers(estimator)
  }

  (method, words * word_digits)
}

fn words_for(count: u64, word_digits: Size, most: Size) -> Size {
  Int(min(count.ceil_div(u64(word_digits)), u64(most)))
}

fn Speller.spell(self, count: Size, edit piece: Piece) {
  most_bytes = count.round_up(@block_digits) * notation.max_digit_bytes(@base)
  piece.text.grow_to(most_bytes + small_numerals.spare_bytes, 0)
  var words = [u64(0); bits.max_block_words], estimates = [u32(0); tails.max_block_words + 1]
  var remainder = piece.remainder, at = 0
  for done in 0..count by @block_digits {
    wanted = min(count - done, @block_digits)
    edit text = piece.text[at..]
    at += match @method {
      :binary(reciprocal) => {
        edit block = words[..@block_digits / 64]
        reciprocal.multiply(remainder, edit block, text)
        bits.spell_binary(block, edit text[..@block_digits])
        wanted
      }
      :hexadecimal(reciprocal) => {
        edit block = words[..@block_digits / 16]
        reciprocal.multiply(remainder, edit block, text)
        bits.spell_hexadecimal(block, edit text[..@block_digits])
        wanted
      }
      :eights(estimator) => {
        edit block = estimates[..@block_digits / 8 + 1]
        estimator.estimate(remainder, edit block)
        symbols.spell_eights(block, u16(@base), edit text[..@block_digits])
        wanted
      }
      :fours(estimator) => {
        edit block = estimates[..@block_digits / 4 + 1]
        estimator.estimate(remainder, edit block)
        symbols.spell_fours(block, u16(@base), edit text[..@block_digits])
        wanted
      }
      :small_numbers(estimator) => {
        edit block = estimates[..@block_digits / 4 + 1]
        estimator.estimate(remainder, edit block)
        small_numerals.spell(block, u16(@base), wanted, edit text)
      }
      :numbers(numbers) => numbers.spell(remainder, wanted, edit text)
    }

    remainder = @next_block.divide_product(remainder).1
  }

  piece.size = at
}
