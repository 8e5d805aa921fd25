// A terminal passes on only 4,095 bytes of a line, and drops the rest without a sign. So a line
// that's as long as that may not be what was typed.

// Whether every line has fewer than 4,095 bytes before its line feed, or before the text ends.
pub spec fn are_uncut(text: [u8]) -> Bool {
  every start in 0..text.size - 4094 { text[start..start + 4095].has('\n') }
}

const max_passed_bytes = 4095

pub type MayBeCut {}

pub MayBeCut is Shown {
  fn text(self) -> LogLine {
    "the terminal may have cut a line of 4,095 bytes or more, so use a file, a pipe or an operand"
  }
}

// Measures the lines of a text that arrives in pieces.
pub type Lines { pub readonly text: ProofOnly<List<u8>>, last_size: Size }
  claim are_uncut(@text) and @last_size < max_passed_bytes and @last_size <= @text.size
  claim @last_size == @text.size or @text[@text.size - @last_size - 1] == '\n'

pub fn Lines.new() -> Lines {
  claim result.text.size == 0

  Lines { text: proof_only([]), last_size: 0 }
}

pub fn Lines.add(edit self, piece: [u8]) {
  claim if succeeds { @text == old @text + piece }

  for byte in piece {
    size = if byte == '\n' { 0 } else { @last_size + 1 }
    if size >= max_passed_bytes { fail MayBeCut {} }
    self = Lines { text: proof_only(@text + [byte]), last_size: size }
  }
}
