# Notes

## Open questions about the spec
None.

## Rules that must always hold
1. The digits do repeat as reported, and no shorter lead-in or shorter cycle would do.
2. The digits that I jump to are the ones that ordinary long division would reach.
3. An expansion is called terminating exactly when the reduced denominator divides some power of
   the base.
4. The factors that I'm shown are primes, and they multiply to the denominator.
5. A written expansion turns into exactly the fraction that it stands for, in lowest terms.
6. A distant position or a long cycle doesn't keep me waiting, and printing a long run of digits
   doesn't fill my memory.
7. Reading an expansion takes memory in proportion to its length at most.
8. `find` is exact: `digits` shows my run at each position printed, no match among those tried is
   passed over, and I'm told "none" only when there truly is none from there on.
9. A search doesn't fill my memory. It stays under 100 MB (100,000,000 bytes) on every run, from any
   position that `find` takes, however many positions are tried or matches printed.
10. A number written as a power gives the same answer as that number typed in full.
11. A number is taken exactly or refused. It's never rounded or wrapped.
12. `fraction` never answers for a line that my terminal may have cut.
13. Input that's past saving is refused without filling my memory, and no valid expansion from a file,
    a pipe or an operand is refused, however it arrives in pieces.

## Other rules
- A base is a whole number from 2 to 2^64 - 1, and the denominator's 64-bit limit applies after
  reducing.
- The digits of a negative fraction are those of its magnitude, as they'd be written after the sign.
- A terminating expansion goes on with zeros, never with nines. A whole number terminates after no
  digits, and `expand` writes it with no point.
- A fraction may be a whole number, and may have a sign on either part. One that's printed is
  always `N/D`, even if D is 1.
- `digits` prints 50 digits from position 1 unless it's told otherwise, on one line. A count can be
  from 0 to 2^64 - 1.
- `--from`, `--count` and `--within` take a plain number, `A^B`, `A^B+C` or `A^B-C`. The parts are
  decimal figures of any length, leading zeros are allowed, and `0^0` is 1. An option's range applies
  to the final value alone. Any other form is refused with a message that shows one that's taken.
- `fraction` takes expansions that aren't the shortest, such as `0.33(33)`, and reads `0.(9)` as 1.
  Letters may be in either case, the whole part may be left out, and space around the expansion is
  ignored. A cycle has to be in parentheses, so `0.333...` is refused.
- Of several faults in an expansion, `fraction` may name any one. If an unfinished expansion ends in
  space, as `0.(142` and a line end does, it's told what it lacks. After 65,536 bytes of that space,
  it's refused for the space instead.
- At a terminal, only a line feed ends a line, so a carriage return that reaches `fraction` counts
  toward the 4,095 bytes. Blank lines count too, and so does a last line that has no end.
- The denominator that `fraction` prints may have more than 64 bits.
- `fraction` has to be quick at any length only for a 64-bit denominator's cycle. It takes other long
  expansions with no size limit, at the speed that README.md gives.
- `fraction -h` is the help, even in a base where it could be -17.
- `find` takes one or more digits, spelled as for `fraction`, and leading zero digits count. It
  refuses a sign, point, parenthesis or space. COUNT and PLACES go from 1 to 2^64 - 1.
- `find` takes any `--from` below 2^34000000, and refuses the rest. That limit mustn't be lowered.
  `digits` has no such limit.
- `find` says "none" in just two cases: the positions to try take in a whole turn of the cycle and no
  match starts in the cycle, or the expansion repeats and none of 1/D to (D-1)/D starts with the run.
  A terminating expansion's cycle is one zero. Otherwise it says "not searched", even if there is none.
- A search with the default PLACES takes seconds at most, in any base, with the time for printing on
  top. Any search ends as soon as it has COUNT matches, or a case for "none" is settled. That no match
  starts in the cycle is settled after one whole turn at the latest. It prints matches as it goes.
