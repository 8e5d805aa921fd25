// A terminal passes on only 4,095 bytes of a line, and drops the rest without a sign. So a line
// that's as long as that may not be what was typed.

// Whether every line has fewer than 4,095 bytes before its line feed, or before the text ends.
pub spec fn are_uncut(text: [u8]) -> Bool {
  every start in 0..text.size - 4094 { text[start..start + 4095].has('\n') }
}
