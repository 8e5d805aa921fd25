# Notes

## Open questions about the spec
- **How large is "any base"?** A base is taken to be a whole number from 2 to 2^64 - 1, so that a
  digit fits in a word as the denominator does. Larger, negative and fractional bases are refused.
- **Is the 64-bit limit on the denominator before or after reducing?** After. A fraction is taken
  whenever its denominator fits in lowest terms.
- **How long an expansion must `fraction` be quick for?** Any length, if the long part is the cycle
  of a 64-bit denominator. Any other is taken too, but past ten million digits the wait grows nearly
  as the square, so a billion-digit cycle with one wrong digit would take hours. It could be refused
  instead, or be made quicker by longer transforms.
- **Is `fraction -h` a number?** From base 18 up it could be -17, but it prints the help and exits
  with 0. `fraction -- -h` gives the number. The alternative is to have only `--help`.

## Rules that must always hold
1. The digits do repeat as reported, and no shorter lead-in or shorter cycle would do.
2. The digits that I jump to are the ones that ordinary long division would reach.
3. An expansion is called terminating exactly when the reduced denominator divides some power of
   the base.
4. The factors that I'm shown are primes, and they multiply to the denominator.
5. A written expansion turns into exactly the fraction that it stands for, in lowest terms.
6. A distant position or a long cycle doesn't keep me waiting, and printing a long run of digits
   doesn't fill my memory.
7. Reading an expansion takes memory in proportion to its length at most.

## Other rules
- The digits of a negative fraction are those of its magnitude, as they'd be written after the sign.
- A terminating expansion goes on with zeros, never with nines. A whole number terminates after no
  digits, and `expand` writes it with no point.
- A fraction may be a whole number, and may have a sign on either part. One that's printed is
  always `N/D`, even if D is 1.
- `digits` prints 50 digits from position 1 unless it's told otherwise, on one line. A count can be
  from 0 to 2^64 - 1.
- `fraction` takes expansions that aren't the shortest, such as `0.33(33)`, and reads `0.(9)` as 1.
  Letters may be in either case, the whole part may be left out, and space around the expansion is
  ignored. A cycle has to be in parentheses, so `0.333...` is refused.
- The denominator that `fraction` prints may have more than 64 bits.
