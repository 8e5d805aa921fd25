# Notes

## Open questions about the spec
None.

## Rules that must always hold
1. The digits do repeat as reported, and no shorter lead-in or shorter cycle would do.
2. The digits that I jump to are the ones that ordinary long division would reach.
3. An expansion is called terminating exactly when the reduced denominator divides some power of
   the base.
4. The factors that I'm shown are primes, and they multiply to the denominator.
5. A written expansion turns into exactly the fraction that it stands for, in lowest terms. No valid
   one from a file, a pipe or an operand is refused, however long it is or however it arrives in pieces.
6. `fraction` never answers for a line that my terminal may have cut.
7. `find` is exact: `digits` shows my run at each position printed, no match among those tried is
   passed over, and I'm told "none" only when there truly is none from there on.
8. A number is taken exactly or refused, and never rounded or wrapped. So one that's written as a
   power gives the same answer as that number typed in full.
9. A distant position or a long cycle doesn't keep me waiting.
10. No command fills my memory. Printing a long run of digits doesn't, and nor does refusing input
    that's past saving. Reading an expansion takes memory in proportion to its length at most. A search
    can start from any position below 2^34000000, and stays under 100 MB (100,000,000 bytes) on every
    run, however many positions are tried or matches printed.

## Other rules
- The digits of a negative fraction are those of its magnitude, as they'd be written after the sign.
- A terminating expansion goes on with zeros, never with nines, so `find` takes its cycle to be one
  zero. A whole number terminates after no digits, and `expand` writes it with no point.
- A fraction may be a whole number, and may have a sign on either part. One that's printed is
  always `N/D`, even if D is 1, and `fraction`'s D may have more than 64 bits.
- `digits` prints 50 digits from position 1 unless it's told otherwise, on one line. Its count can be 0.
- The parts of a power may be of any length, and may have leading zeros. A number in a form that isn't
  taken is refused with a message that shows one that is.
- `fraction` takes expansions that aren't the shortest, such as `0.33(33)`, and reads `0.(9)` as 1.
  Letters may be in either case, and the whole part may be left out. A cycle has to be in parentheses,
  so `0.333...` is refused.
- Of several faults in an expansion, `fraction` may name any one. If an unfinished expansion ends in
  space, as `0.(142` and a line end does, it's told what it lacks. After 65,536 bytes of that space,
  it's refused for the space instead.
- At a terminal, only a line feed ends a line, so a carriage return that reaches `fraction` counts
  toward the 4,095 bytes. Blank lines count too, and so does a last line that has no end.
- `fraction -h` is the help, even in a base where it could be -17.
- `find` takes one or more digits, spelled as for `fraction`, and leading zero digits count. It
  refuses a sign, point, parenthesis or space. Matches may overlap and wrap round the cycle, and the
  whole part isn't searched.
- A search with the default `--within` takes seconds at most, in any base, with the time for printing on
  top. Any search prints matches as it goes, and ends as soon as it has enough, or a case for "none" is
  settled. That no match starts in the cycle is settled after one whole turn at the latest.
