// Checks a long expansion's fraction against the text that was read, by comparing remainders, as
// casting out nines does. It shares none of the arithmetic that found the fraction.
import /src/arithmetic/arithmetic_spec { number_of, symbols_join }
import /src/arithmetic/division { Base }
import /src/arithmetic/modular { mul_mod, pow_mod, reduce_factor }
import /src/text/notation { is_numeral, is_run, length_of, number_in, numerals_in }
import ./written { Written, WrittenCycle }

part proofs/checksum

// A factor that's left in both parts of a fraction is most likely to be one of these.
const small_primes: [u64; 6] = [2, 3, 5, 7, 11, 13]

// Half of one less than the large prime is prime too, so a base's powers take a long time to
// repeat.
pub const modulus: u64 = 2 * 3 * 5 * 7 * 11 * 13 * 614_277_191_930_999

// Whether above/below has the expansion's magnitude, as far as remainders can tell, and has no
// small factor to cancel.
pub spec fn agrees(parts: Written, base: Base, above: Int, below: Int) -> Bool {
  value = parts.value(base)
  parts.has_only_digits(base)
    and above * value.below % modulus == value.above * below % modulus
    and every prime in small_primes { above % prime != 0 or below % prime != 0 }
}

// Takes the decimal digits of the numerator and the denominator.
pub fn confirms(parts: Written, base: Base, numerator: Str, denominator: Str) -> Bool {
  claim result
    == (is_run(numerator, 10)
      and is_run(denominator, 10)
      and agrees(parts, base, value_of_digits(numerator, 10), value_of_digits(denominator, 10)))

  (value_above, value_below) = value_residues(parts, base) else return false
  above = residue(numerator, 10) else return false
  below = residue(denominator, 10) else return false
  proof product_of_residues(value_of_digits(numerator, 10), parts.value(base).below)
  proof product_of_residues(parts.value(base).above, value_of_digits(denominator, 10))
  proof small_primes_divide_modulus(value_of_digits(numerator, 10))
  proof small_primes_divide_modulus(value_of_digits(denominator, 10))
  mul_mod(above, value_below, modulus) == mul_mod(value_above, below, modulus)
    and small_primes.all(prime => above % prime != 0 or below % prime != 0)
}

fn value_residues(parts: Written, base: Base) -> (u64, u64)? {
  spec value = parts.value(base)
  claim (result is not none) == parts.has_only_digits(base)
  claim if result is some((above, below)) {
    is_residue(above, value.above) and is_residue(below, value.below)
  }

  (whole, lead_in) = (try residue(parts.whole, base), try residue(parts.lead_in, base))
  (above, below) = try cycle_residues(parts.cycle, base)
  scale = scale_residue(parts.lead_in, base)
  spec exact_scale = Int(base).power(length_of(parts.lead_in, base))
  spec cycle = parts.cycle.value(base)
  proof mul_add_of_residues(
    number_in(parts.whole, base),
    exact_scale,
    number_in(parts.lead_in, base),
  )
  proof mul_add_of_residues(
    number_in(parts.whole, base) * exact_scale + number_in(parts.lead_in, base),
    cycle.below,
    cycle.above,
  )
  proof product_of_residues(exact_scale, cycle.below)
  (mul_add(mul_add(whole, scale, lead_in), below, above), mul_mod(scale, below, modulus))
}

fn cycle_residues(cycle: WrittenCycle, base: Base) -> (u64, u64)? {
  spec value = cycle.value(base)
  claim (result is not none) == cycle.has_only_digits(base)
  claim if result is some((above, below)) {
    is_residue(above, value.above) and is_residue(below, value.below)
  }

  match cycle {
    :absent => (0, 1)
    :digits(text) => (try residue(text, base), mul_add(scale_residue(text, base), 1, modulus - 1))
    :known(division) => (division.remainder % modulus, division.denominator % modulus)
  }
}

fn scale_residue(run: Str, base: Base) -> u64 {
  claim is_residue(result, Int(base).power(length_of(run, base)))

  pow_mod(base, u64(notation.digit_count(run, base)), modulus)
}

// Returns none if it isn't a run of digits.
fn residue(run: Str, base: Base) -> u64? {
  claim (result is not none) == is_run(run, base)
  claim if result is some(found) { is_residue(found, number_in(run, base)) }

  if run.is_empty() { return 0 }
  if notation.has_symbols(base) { symbols_residue(run, base) } else { numerals_residue(run, base) }
}

fn symbols_residue(run: [u8], base: Base) -> u64? {
  require base <= 36
  claim (result is not none) == is_run(run, base)
  claim if result is some(found) { is_residue(found, value_of_digits(run, base)) }

  var total: u64 = 0
  for at in 0..run.size by notation.word_symbols {
    spec done = run[..min(at, run.size)]

    invariant is_run(done, base) and is_residue(total, value_of_digits(done, base))

    word = run[at..min(at + notation.word_symbols, run.size)]
    (value, scale) = try notation.read_word(word, base)
    proof symbols_join(done, word, base)
    total = mul_add(total, scale, value)
  }

  total
}

fn numerals_residue(run: Str, base: Base) -> u64? {
  require not run.is_empty(), base > 36
  claim (result is not none) == is_run(run, base)
  claim if result is some(found) { is_residue(found, number_in(run, base)) }

  spec parts = run.bytes.parts(':')
  spec var count = 0
  var total: u64 = 0
  for part in run.split(notation.separator) {
    invariant 0 <= count <= parts.size and _rest.remaining() == parts[count..]
    invariant every i in 0..count { is_numeral(parts[i], base) }
    invariant is_residue(total, number_of(numerals_in(run)[..count], base))

    digit = try part.to_u64()
    if digit >= base { return none }
    total = mul_add(total, base, digit)
    spec count += 1
  }

  total
}

inline fn mul_add(a: u64, b: u64, c: u64) -> u64 {
  require a < modulus
  claim result == (a * b + c) % modulus

  (product, added) = (mul_mod(a, b, modulus), c % modulus)
  if product >= modulus - added { product - (modulus - added) } else { product + added }
}
