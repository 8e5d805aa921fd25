part of checksum

spec fn is_residue(residue: u64, number: Int) -> Bool {
  number >= 0 and residue == number % modulus
}

proof fn product_of_residues(a: Int, b: Int) {
  require a >= 0, b >= 0
  claim a * b >= 0 and a % modulus * (b % modulus) % modulus == a * b % modulus

  reduce_factor(a, b % modulus, modulus)
  reduce_factor(b, a, modulus)
}

proof fn mul_add_of_residues(a: Int, b: Int, c: Int) {
  require a >= 0, b >= 0, c >= 0
  claim a * b + c >= 0
    and (a % modulus * (b % modulus) + c % modulus) % modulus == (a * b + c) % modulus

  product_of_residues(a, b)
}

proof fn shift_of_residue(a: Int, scale: Int, c: Int) {
  require a >= 0, scale >= 0, c >= 0
  claim a * scale + c >= 0 and (a % modulus * scale + c) % modulus == (a * scale + c) % modulus

  reduce_factor(a, scale, modulus)
}

proof fn small_primes_divide_modulus(number: Int) {
  require number >= 0
  claim every prime in small_primes { number % modulus % prime == number % prime }

  prove every i in 0..6 {
    number % modulus % small_primes[i] == number % small_primes[i]
  } by {
    cases i
  }
}
