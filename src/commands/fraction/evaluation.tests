import /src/plain

// A short expansion doesn't go the long way, but a short part of a long one does.
test "the long way agrees with the proved one" (
  numbers: [List<u64>; 3],
  base: Base,
  is_negative: Bool,
) {
  texts = numbers.map(run => plain.spell(run.map(number => number % base), base))
  cycle: written.WrittenCycle = if texts[2].is_empty() { :absent } else { :digits(texts[2]) }
  parts = Written { is_negative, whole: texts[0], lead_in: texts[1], cycle }
  expect spell_long(parts, base) == "{parts.fraction(base)}"
}
