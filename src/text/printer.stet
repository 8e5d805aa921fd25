// Prints a division's digits. They're spelled a block at a time, and one jump in the division leads
// from each block to the next. The base decides which `Method` spells a block:
//
//   Base                  Method         Module          Digits in a word
//   2                     binary         bits            64, which are its bits
//   16                    hexadecimal    bits            16, of 4 bits each
//   3 to 12               eights         symbols         8
//   13 to 36, but not 16  fours          symbols         4
//   37 to 100             small_numbers  small_numerals  4
//   above 100             numbers        numerals        as many as fit in 63 bits, or else 1
//
// The first two multiply the remainder by the denominator's reciprocal. The next three take a block
// of words from `tails`, which works them out side by side. Only the last divides for each word.
import io
import /src/arithmetic/division {
  Base, Division, is_jump, jump, jump_lands, moves_by_power, remainder_by_power,
}
import /src/arithmetic/modular { FixedFactor, Positive }
import /src/arithmetic/tails { Estimator }
import ./bits
import ./notation
import ./numerals
import ./printer_spec { text_of, texts_join, window }
import ./small_numerals
import ./symbols

part proofs/printer

// Text is made a piece at a time, so memory doesn't grow with the number of digits. A core that
// works alone makes short pieces, which lets a pipe's reader keep pace with it.
const short_piece_bytes = 1 << 15

// When the cores share the work, they make a batch of long pieces, which fits in their caches.
const shorts_in_long_piece = 4
const batch_pieces = 32

// The claims' limit on a piece's text. Whole blocks are spelled, of at most 43,008 bytes each. So a
// short piece can run over by one block, and a long piece by one more. With 8 spare bytes, that's
// 4 * (32,768 + 43,008) + 43,008 + 8 = 346,120, which is rounded up here.
const max_piece_bytes = 350_000

// Prints the division's next `count` digits, a piece at a time.
pub fn print(division: Division, count: u64) {
  // That's whatever the clock says, and so however the work is shared.
  claim if succeeds { io.printed() == window(division, count) }

  var source = Source(division, count), pace = Pace {}
  while source.left > 0 {
    invariant source.division == division and source.count == count
    invariant io.printed() == source.spelled()

    spec earlier = source.spelled()
    started = Clock.monotonic()
    pieces = source.advance(pace.is_shared())
    spelled = Clock.monotonic()
    for index in 0..pieces {
      invariant io.printed() == earlier + source.texts(index)

      io.write_stdout(source.text(index))
    }

    pace.record(pieces, spelled - started, Clock.monotonic() - spelled)
  }
}

// Decides whether to share the spelling among the cores. That only pays if the output can keep up.
// A pipe can't, and it's faster when the text comes from the cache of the core that writes it.
type Pace {
  fast_rounds: Size = 0,  // how many rounds in a row the output has kept up for
  pieces: Size = 0,
  spelling: Duration = 0s,
  writing: Duration = 0s,
}

// One round alone could be a fluke, as when the system pauses the program.
fn Pace.is_shared(self) -> Bool { @fast_rounds >= 2 }

fn Pace.record(edit self, pieces: Size, spelling: Duration, writing: Duration) {
  @pieces += pieces
  @spelling += spelling
  @writing += writing
  if @pieces < batch_pieces { return }

  // Sharing is taken to have made the spelling 4 times as fast.
  spelling_alone = if @is_shared() { @spelling * 4 } else { @spelling }
  self = Pace { fast_rounds: if spelling_alone >= @writing { @fast_rounds + 1 } else { 0 } }
}

// The text of a run of digits, which is spelled as it's asked for.
pub type Source {
  pub readonly division: Division,
  pub readonly count: u64,
  pub readonly left: u64,  // the digits that are still to be spelled
  speller: Speller,
  remainder: u64,
  next_short: FixedFactor,
  pieces: List<Piece> = [],
} where remainder < next_short.modulus
  claim @left <= @count and (@left == 0 or @remainder == @division.remainder_after(@count - @left))
  claim @speller.base == @division.base and @speller.next_block.modulus == @division.denominator
  claim is_jump(@next_short, @division.base, @speller.short_digits)
  claim @next_short.modulus == @division.denominator
  // However many digits there are, it holds under 12 MB of text.
  claim @pieces.size <= 32 and every piece in @pieces { piece.text.size <= max_piece_bytes }

// `text[from..to]` is the text of the digits that follow from `remainder`.
type Piece { remainder: u64 = 0, text: List<u8> = [], from: Size = 0, to: Size = 0 }

pub fn Source.new(division: Division, count: u64) -> Source {
  claim result.division == division and result.count == count and result.left == count

  speller = Speller(division, max(count, 1))
  Source {
    division,
    count,
    left: count,
    remainder: division.remainder,
    next_short: jump(division, u64(speller.short_digits)),
    speller,
  }
}

// Spells one more piece, or a batch if the cores are to share it. Returns the number of pieces.
pub fn Source.advance(edit self, is_shared: Bool = false) -> Size {
  claim @division == old @division and @count == old @count and @left <= old @left
  claim (result == 0) == (old @left == 0) and (is_shared or result <= 1)
  claim @spelled() == (old self).spelled() + @texts(result)

  spec done = @count - @left
  (most, shorts) = if is_shared { (batch_pieces, shorts_in_long_piece) } else { (1, 1) }
  piece_digits = u64(shorts * @speller.short_digits)
  digits = min(@left, piece_digits * u64(most))
  count = Int(digits.ceil_div(piece_digits))
  @pieces.grow_to(count, Piece {})
  for index, edit piece in @pieces[..count] {
    invariant @left == 0 or @remainder == @division.remainder_after(done + index * piece_digits)
    invariant every i in 0..index { is_placed(@pieces[i], @division, done + i * piece_digits) }

    // A separator comes before each digit, and the very first has to go.
    is_first = index == 0 and @left == @count
    piece.from = Int(is_first and not notation.has_symbols(@division.base))
    piece.remainder = @remainder
    for short in 0..shorts {
      spec place = done + index * piece_digits + short * @speller.short_digits

      invariant @remainder == @division.remainder_after(place)

      proof jump_lands(@division, @next_short, place, @speller.short_digits)
      @remainder = @next_short.divide_product(@remainder).1
    }
  }

  speller = @speller
  @pieces[..count].parallel_each((index, edit piece) => {
    speller.spell(Int(min(digits - u64(index) * piece_digits, piece_digits)), edit piece)
  })

  proof pieces_join(@pieces, @division, done, digits, piece_digits, count)
  @left -= digits
  count
}

// Returns the text of one of the pieces that were spelled last.
pub fn Source.text(self, index: Size) -> [u8] {
  claim @texts(index + 1) == @texts(index) + result

  piece = @pieces[index]
  piece.text[piece.from..piece.to]
}

// The text of the first few of them.
pub spec fn Source.texts(self, count: Int) -> [u8] { joined(@pieces, count) }

// The text of all the digits that have been spelled so far.
pub spec fn Source.spelled(self) -> [u8] { window(@division, @count - @left) }

// Spells pieces of one division's digits, in whole blocks.
type Speller {
  base: Base,
  method: Method,
  block_digits: Size,
  next_block: FixedFactor,
  short_digits: Size,  // in a short piece
}
  claim is_jump(@next_block, @base, @block_digits)
  claim suits(@method, @base, @next_block.modulus, @block_digits)
  claim is_small(@block_digits, @base)
  claim @short_digits * notation.max_digit_bytes(@base) <= short_piece_bytes + max_block_bytes

type Method =
  | binary(bits.Reciprocal)
  | hexadecimal(bits.Reciprocal)
  | eights(Estimator)
  | fours(Estimator)
  | small_numbers(Estimator)
  | numbers(numerals.Words)

// `count` only keeps the tables from being larger than a short window needs.
fn Speller.new(division: Division, count: u64) -> Speller {
  claim result.base == division.base and result.next_block.modulus == division.denominator

  (method, block_digits) = choose_method(division.base, division.denominator, count)
  least_digits = short_piece_bytes / notation.max_digit_bytes(division.base)
  Speller {
    base: division.base,
    method,
    block_digits,
    next_block: jump(division, u64(block_digits)),
    short_digits: least_digits.round_up(block_digits),
  }
}

// Also returns the number of digits in a block.
fn choose_method(base: Base, denominator: Positive, count: u64) -> (Method, Size) {
  claim suits(result.0, base, denominator, result.1) and is_small(result.1, base)

  if base == 2 or base == 16 {
    word_digits = 64 / base.trailing_zeros()
    words = words_for(count, word_digits, bits.max_block_words).round_up(bits.row_words)
    reciprocal = bits.Reciprocal(denominator, words)
    method: Method = if base == 2 { :binary(reciprocal) } else { :hexadecimal(reciprocal) }
    return (method, words * word_digits)
  }

  word_digits = if base <= symbols.max_base_for_eights { 8 } else { 4 }
  words = words_for(count, word_digits, tails.max_block_words).round_up(tails.row_words)
  if base > small_numerals.max_base {
    return (:numbers(numerals.Words(base, denominator)), words * word_digits)
  }

  estimator = Estimator(base.pow(word_digits), denominator, words)
  method: Method = if word_digits == 8 {
    :eights(estimator)
  } else if notation.has_symbols(base) {
    :fours(estimator)
  } else {
    :small_numbers(estimator)
  }

  (method, words * word_digits)
}

fn words_for(count: u64, word_digits: Size, most: Size) -> Size {
  Int(min(count.ceil_div(u64(word_digits)), u64(most)))
}

fn Speller.spell(self, count: Size, edit piece: Piece) {
  spec division = @division_at(old piece.remainder)
  require piece.remainder < @next_block.modulus
  proved require count <= shorts_in_long_piece * @short_digits
  claim piece.text.size <= max(old piece.text.size, max_piece_bytes)
  claim piece.to <= piece.text.size and piece.text[..piece.to] == text_of(division, count)
  claim piece.from == old piece.from and piece.remainder == old piece.remainder

  most_bytes = count.round_up(@block_digits) * notation.max_digit_bytes(@base)
  prove most_bytes
    <= (shorts_in_long_piece * @short_digits + @block_digits) * notation.max_digit_bytes(@base)
  piece.text.grow_to(most_bytes + small_numerals.spare_bytes, 0)
  var words = [u64(0); bits.max_block_words], estimates = [u32(0); tails.max_block_words + 1]
  var remainder = piece.remainder, at = 0
  for done in 0..count by @block_digits {
    invariant remainder == division.remainder_after(done)
    invariant 0 <= at <= piece.text.size and piece.text[..at] == text_of(division, min(done, count))

    wanted = min(count - done, @block_digits)
    proof texts_join(division, @division_at(remainder), done, wanted)
    proof jump_lands(division, @next_block, done, @block_digits)
    at += @spell_block(remainder, wanted, edit words, edit estimates, edit piece.text[at..])
    remainder = @next_block.divide_product(remainder).1
  }

  piece.to = at
}

// Spells a whole block, and returns the size of the text of the digits that are wanted.
inline fn Speller.spell_block(
  self,
  remainder: u64,
  wanted: Size,
  edit words: [u64],
  edit estimates: [u32],
  edit text: [u8],
) -> Size {
  spec division = @division_at(remainder)
  proved require remainder < @next_block.modulus, wanted <= @block_digits
  claim result <= text.size and text[..result] == text_of(division, wanted)

  match @method {
    :binary(reciprocal) => {
      edit block = words[..@block_digits / 64]
      reciprocal.multiply(remainder, edit block, text)
      bits.spell_binary(block, edit text[..@block_digits])
      proof bits_are_spelled(text, block, division, 1, wanted)
      wanted
    }
    :hexadecimal(reciprocal) => {
      edit block = words[..@block_digits / 16]
      reciprocal.multiply(remainder, edit block, text)
      bits.spell_hexadecimal(block, edit text[..@block_digits])
      proof bits_are_spelled(text, block, division, 4, wanted)
      wanted
    }
    :eights(estimator) => {
      edit block = estimates[..@block_digits / 8 + 1]
      estimator.estimate(remainder, edit block)
      symbols.spell_eights(block, u16(@base), edit text[..@block_digits])
      proof symbols_are_spelled(text, block, division, estimator.scale, 4, wanted)
      wanted
    }
    :fours(estimator) => {
      edit block = estimates[..@block_digits / 4 + 1]
      estimator.estimate(remainder, edit block)
      symbols.spell_fours(block, u16(@base), edit text[..@block_digits])
      proof symbols_are_spelled(text, block, division, estimator.scale, 2, wanted)
      wanted
    }
    :small_numbers(estimator) => {
      edit block = estimates[..@block_digits / 4 + 1]
      estimator.estimate(remainder, edit block)
      proof numerals_are_spelled(block, division, estimator.scale, wanted)
      small_numerals.spell(block, u16(@base), wanted, edit text)
    }
    :numbers(numbers) => numbers.spell(remainder, wanted, edit text)
  }
}
