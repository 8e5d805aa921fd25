part of checksum

spec fn is_residue(residue: u64, number: Int) -> Bool {
  number >= 0 and residue == number % modulus
}

proof fn product_of_residues(a: Int, b: Int) {
  require a >= 0, b >= 0
  claim a * b >= 0 and a % modulus * (b % modulus) % modulus == a * b % modulus
}

proof fn mul_add_of_residues(a: Int, b: Int, c: Int) {
  require a >= 0, b >= 0, c >= 0
  claim a * b + c >= 0
    and (a % modulus * (b % modulus) + c % modulus) % modulus == (a * b + c) % modulus
}

proof fn small_primes_divide_modulus(number: Int) {
  require number >= 0
  claim every prime in small_primes { number % modulus % prime == number % prime }

  prove every i in 0..6 {
    number % modulus % small_primes[i] == number % small_primes[i]
  }
}
