// How digits are written. Up to base 36, each is one of 0 to 9 and a to z. In a larger base, each
// is a decimal number, with colons between them, as in a time of day.
import ./division { Base }

const symbols = "0123456789abcdefghijklmnopqrstuvwxyz"
pub const separator: u8 = ':'

pub fn has_symbols(base: Base) -> Bool { base <= symbols.size }

pub fn symbol(digit: u64) -> u8 { symbols[Int(digit)] }
