# Reviews

## 2027-01-07, at 2e78ce5
One bug, and no wrong answer, panic or hang.

### Bug: `find` can take more than 100 MB
    time -f %M repetend find 1/999999999999999989 27514217333257628402 \
      --count 5 --from 3^21297337 --within 2^64-1 > /dev/null

- **Right:** under 100 MB, as rule 9 in NOTES.md and README.md both say. This `--from` is below
  `2^34000000`, so it's allowed.
- **What it did:** it peaked at 106 MB (about 103,300 KiB) in 5 of 11 runs, and at 97 MB in the others,
  so run it several times. A run takes about 18 s. The five positions were right.
- With `--count` 1, 2 and 3, it took 67, 88 and 97 MB. Of 152 searches like this, with positions of
  about ten million figures and matches far apart, two went over 100 MB and dozens took 95 MB or more.
- NOTES.md gives the worst as "nearly 90 MB", and slow/search_memory.py passes, with 82 MB at most.
- The harm is small, since it takes a position that's close to the limit.

### For the owner to decide
These are gaps that README.md or NOTES.md names, and each behaves as they say.
- `find 1/7 857 --from 10^100000000` is refused, though `digits` takes that position. This is the open
  question in NOTES.md.
- A large `--within` can mean a long, silent wait. `find 1/18446744073709551557 78237636109584577358
  --within 10^15` took 39 s, so reaching that run at position 10^18 would take about 11 hours.
- `fraction` took 47 s and 830 MB for a cycle of a hundred million random digits.
- Padding digits with zeros, as in `08:34`, makes `fraction` hold a long cycle. For 1/10000019 in base
  60, that took 89 MB in place of 2 MB. The answer was right.

They don't name this one, which `fraction` has no way to notice: a terminating expansion that's cut
short is another valid one. `expand 1/1024 | head -c 8 | repetend fraction -` prints `61/62500`.

### What was tried
- **`period` and `digits`:** 91,000 fractions against Python and SymPy, with prime powers, strong
  pseudoprimes, denominators near 2^64, and bases up to 2^64 - 1 and next to the denominator. The
  positions were powers, on both sides of `2^524288` and far beyond.
- **`find`:** about a third of those against a plain search, with `--within` at the edges of the lead-in
  and of a turn, and positions that cross 10^18. Default searches took 1.2 s at most, in 28 awkward
  cases. Matches came out as they were found.
- **`fraction`:** 11,000 expansions, mostly long, against Python's fractions. They had runs of one digit,
  repeated blocks, huge common factors and chosen continued fractions, and 800 were in the bases where the
  check by remainders is weak. Another 42, of 1 to 15 million digits, were checked for their value.
- **Pipes:** `expand` into `fraction`, whole, in upper case, in odd pieces, twice over and cut short.
  Also a closed input or output, a folder as input, and a full disk.
- **The command line:** each form of power that the ticket refuses, each option's limits, huge powers of
  0 and 1, and operands that look like options.

## 2027-01-07, second review, at 0524f77
One more bug, again about memory, and no wrong answer, panic or hang. The code hasn't changed since
the review above, so its bug is still open.

### Bug: `fraction` can hold gigabytes of a 64-bit denominator's cycle, only to refuse it
    repetend expand 1/1000000007 | fold -w 80 | time -f %M repetend fraction -
    repetend expand 1/1000000007 --base 60 | time -f %M repetend fraction -

The first has its lines wrapped, and the second forgets `--base` on the way back.

- **Right:** exit code 2, in a few megabytes. README.md says that `fraction` doesn't hold the cycle of
  a 64-bit denominator, "nor does it hold such a cycle in order to refuse it". Both inputs are past
  saving within their first 100 bytes. The same cycle takes 2 MB when it's whole or cut short.
- **What it did:** it refused both with exit code 2, but only at the end of the input, and after taking
  2.0 GB and 5.7 GB. That's twice the size of the input.
- It also took 2.0 GB with just one line break, after byte 5,000, and with the expansion sent twice.
  A forgotten `--base 16` took 1.0 GB.
- Rule 7 in NOTES.md still holds. But at that rate, the same slip with README.md's 1/999999999989 would
  use up the machine's memory before any message came. I didn't run that.

### For the owner to decide
- README.md's 1.5 s and 130 MB for ten million random digits hold for base 10, which it doesn't say.
  That many took 3.6 s and 143 MB in base 16, 6.9 s and 226 MB in base 60, and 22 s and 597 MB in base
  1,000,000.
- A Linux terminal passes on only 4,095 bytes of a line. So pasting `0.` and 5,000 threes into
  `fraction -` gives the fraction for 4,093 threes, with no warning. It's an everyday way to meet the
  cut-short expansion of the review above. A pipe, a file or an operand has no such cut.
- `fraction -b2 1` is refused, since `-b2` could be an expansion, though `digits 1/7 -b7` is taken. The
  message says to put a space in.

### What was tried
- **`fraction`'s lowest terms:** 45,000 expansions against GMP, for the exact text of the answer. They
  had up to 12 million digits in each part, in 19 bases. Among them were square roots, sparse digits,
  prime powers, and cycles that are one digit off a 64-bit denominator's.
- **Damaged expansions:** 111,000, mostly long, against a separate parser. The damage was put where the
  reader guesses, splits the text or starts a new piece. The 20,000 that were still valid got the right
  answer, and the rest exit code 2.
- **`expand`:** 81,000 fractions against long division, with whole parts of up to about 50,000 figures, many
  of them next to a power of the base.
- **Factors and cycles:** 11 million denominators, through a caller that isn't committed. They took in
  all below 5 million, the powers of primes up to 2.7 million, products of close primes, and the last
  500,000 below 2^64. No check failed, and the slowest took 17 ms.
- **Other machines:** 1,000 runs of `digits`, `find` and `fraction` under Valgrind, which hides
  AVX-512, were all right. A default search took 4.4 s on one core without AVX-512. With `STET_CORES`
  at 64 and 256, `find` took 30 MB at most. Default searches took 1.2 s at most for 444 prime-power
  denominators, in bases next to a multiple of the prime.
- **Input and output:** terminals, sockets, pipes that don't block, a writer that stalls for 70 s, stopping
  and resuming, a file that's partly read, appended to or shared by four runs, and a limit on file size.
- **The command line:** 98 odd ones, with repeated options, expansions that spell `help` or an option,
  and figures that aren't ASCII. Also a position whose exponent is 131,000 figures long.
