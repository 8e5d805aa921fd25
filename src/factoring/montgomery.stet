// Multiplies modulo an odd number without dividing. Each product comes out divided by 2^64, so a
// residue x stands for x / 2^64. That changes no gcd with the modulus.
pub type Montgomery { pub readonly modulus: u64, inverse: u64 }

pub fn Montgomery.new(modulus: u64) -> Montgomery {
  require modulus % 2 == 1

  // An odd number is its own inverse in the lowest 3 bits, and each Newton step doubles that.
  var inverse = modulus
  for _ in 0..5 { inverse = inverse *% (2 -% modulus *% inverse) }
  Montgomery { modulus, inverse }
}

// Returns the residue that stands for this number.
pub fn Montgomery.residue(self, number: u64) -> u64 { (number % @modulus).div_wide(0, @modulus).1 }

pub inline fn Montgomery.mul(self, a: u64, b: u64) -> u64 {
  @sub(a.mul_high(b), (a *% b *% @inverse).mul_high(@modulus))
}

pub inline fn Montgomery.square(self, a: u64) -> u64 { @mul(a, a) }

pub inline fn Montgomery.sub(self, a: u64, b: u64) -> u64 {
  a -% b +% if a < b { @modulus } else { 0 }
}

pub inline fn Montgomery.add(self, a: u64, b: u64) -> u64 { @sub(a, @modulus -% b) }
