# Reviews

## 2027-01-07, at 2e78ce5
One bug, and no wrong answer, panic or hang.

### Bug: `find` can take more than 100 MB
    time -f %M repetend find 1/999999999999999989 27514217333257628402 \
      --count 5 --from 3^21297337 --within 2^64-1 > /dev/null

- **Right:** under 100 MB, as rule 9 in NOTES.md and README.md both say. This `--from` is below
  `2^34000000`, so it's allowed.
- **What it did:** it peaked at 106 MB (about 103,300 KiB) in 5 of 11 runs, and at 97 MB in the others,
  so run it several times. A run takes about 18 s. The five positions were right.
- With `--count` 1, 2 and 3, it took 67, 88 and 97 MB. Of 152 searches like this, with positions of
  about ten million figures and matches far apart, two went over 100 MB and dozens took 95 MB or more.
- NOTES.md gives the worst as "nearly 90 MB", and slow/search_memory.py passes, with 82 MB at most.
- The harm is small, since it takes a position that's close to the limit.

### For the owner to decide
These are gaps that README.md or NOTES.md names, and each behaves as they say.
- `find 1/7 857 --from 10^100000000` is refused, though `digits` takes that position. This is the open
  question in NOTES.md.
- A large `--within` can mean a long, silent wait. `find 1/18446744073709551557 78237636109584577358
  --within 10^15` took 39 s, so reaching that run at position 10^18 would take about 11 hours.
- `fraction` took 47 s and 830 MB for a cycle of a hundred million random digits.
- Padding digits with zeros, as in `08:34`, makes `fraction` hold a long cycle. For 1/10000019 in base
  60, that took 89 MB in place of 2 MB. The answer was right.

They don't name this one, which `fraction` has no way to notice: a terminating expansion that's cut
short is another valid one. `expand 1/1024 | head -c 8 | repetend fraction -` prints `61/62500`.

### What was tried
- **`period` and `digits`:** 91,000 fractions against Python and SymPy, with prime powers, strong
  pseudoprimes, denominators near 2^64, and bases up to 2^64 - 1 and next to the denominator. The
  positions were powers, on both sides of `2^524288` and far beyond.
- **`find`:** about a third of those against a plain search, with `--within` at the edges of the lead-in
  and of a turn, and positions that cross 10^18. Default searches took 1.2 s at most, in 28 awkward
  cases. Matches came out as they were found.
- **`fraction`:** 11,000 expansions, mostly long, against Python's fractions. They had runs of one digit,
  repeated blocks, huge common factors and chosen continued fractions, and 800 were in the bases where the
  check by remainders is weak. Another 42, of 1 to 15 million digits, were checked for their value.
- **Pipes:** `expand` into `fraction`, whole, in upper case, in odd pieces, twice over and cut short.
  Also a closed input or output, a folder as input, and a full disk.
- **The command line:** each form of power that the ticket refuses, each option's limits, huge powers of
  0 and 1, and operands that look like options.
