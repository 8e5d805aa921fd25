# repetend

Finds where a fraction's digits start repeating, how long the cycle is, which digits stand at any
distant position, and where a run of digits appears. The denominator may have up to 64 bits in
lowest terms, and the base may be anything from 2 to 2^64 - 1. Numerators may be of any size, and so
may positions, except that `find`'s have to be short enough to print.

Build it with `stet build -o out/repetend`, and put that file on your PATH.

## Using it
`period` factors the denominator, and gives the shortest lead-in and cycle.

    $ repetend period 5/28
    fraction: 5/28
    base: 10
    denominator: 2^2 * 7
    expansion: repeating
    lead-in length: 2
    cycle length: 6
    cycle starts at: 3

`digits` jumps straight to a window. Position 1 is the first digit after the point. This fraction's
cycle has 999,999,999,988 digits.

    $ repetend digits 1/999999999989 --from 500000000000 --count 30
    999999899999999998899999999987

`find` does the reverse, and prints the positions from which `digits` would print a run. Matches may
overlap and wrap round the cycle. The sign and the whole part aren't searched.

    $ repetend find 1/1000000007 20270107 --count 2
    151927536
    276657739
    $ repetend find -5/28 17 --count 3
    1
    none from position 2 on
    $ repetend find 1/8 00 --count 3 --within 5
    4
    5
    not searched from position 6 on

It prints one match unless `--count` asks for more. It tries `--within` positions, starting at
`--from`. The default is ten billion, or ten trillion for a *long* run, which has at least as many
digits as the reduced denominator has in that base.

If it finds too few, a last line says why. It's "none" if those positions take in a whole turn of the
cycle and no match starts in the cycle, or if the expansion repeats and no fraction between 0 and 1
with that denominator starts with the run. Otherwise it's "not searched", with the position to carry
on from. Either way, the exit code is 0.

`--from`, `--count` and `--within` take a plain number, `A^B`, `A^B+C` or `A^B-C`. A, B and C are whole
numbers from 0 up, in decimal, with no signs, spaces or parentheses. Anything to the power 0 is 1.

    $ repetend digits 1/7 --from 10^100 --count 6
    857142
    $ repetend digits 5/28 --from 2027^2027 --count 2^3+2
    7142857142
    $ repetend find 1/7 857 --from 10^20 --count 2 --within 2^64-1
    100000000000000000000
    100000000000000000006

Each option's range applies to the final value, so `--within 2^64` and `--from 10^2-100` are refused.
`digits` takes a position as far off as `10^1000000000000`, or any other, at once. `find` prints its
positions in full, so to stay within its memory it refuses a `--from` of `2^34000000` or more. That
has over ten million figures.

`expand` writes the whole expansion, with the cycle in parentheses. Ask `period` first how long
that will be. `fraction` turns an expansion back, and reads standard input if it's given `-`.

    $ repetend expand -5/28
    -0.17(857142)
    $ repetend fraction '0.1(6)'
    1/6
    $ repetend expand 1/1000000007 | repetend fraction -
    1/1000000007

Space around an expansion is ignored, but space or a line break inside it is refused. As soon as the
input can't be the start of an expansion in that base, `fraction` refuses it, and doesn't read the rest.

A terminal passes on only 4,095 bytes of a line. So when its input is a terminal, `fraction -` refuses
a line of 4,095 bytes or more, not counting its line end. A file, a pipe or an operand has no such limit.

Each command takes `--base`. Digits run from 0 to 9 and a to z, and above base 36 they're decimal
numbers with colons between them. Fractions, positions and counts are always in decimal. If an
expansion starts with a minus sign and a letter, put `--` before it.

    $ repetend expand 1/10 --base 2
    0.0(0011)
    $ repetend expand 1/7 --base 60
    0.(8:34:17)
    $ repetend fraction --base 16 -- -b.8
    -23/2

It exits with 2 for input that it refuses, 1 if it can't read or write, and 141 if its reader
stops early. If one of its own checks were to fail, it would exit with 101.

## Speed
`python3 bench/load.py out/repetend` times these jobs. The figures are the medians of five runs on a
shared four-core Xeon with AVX-512. The windows start at position 10^18, and their denominator is a
64-bit prime.

| Job | Time | Memory |
|-|-|-|
| `digits`, 20 billion in base 10, with the output discarded | 0.70 s | 6.2 MB |
| The same in base 2 | 0.35 s | 6.2 MB |
| The same in base 12 | 0.76 s | 6.2 MB |
| The same in base 16 | 0.65 s | 6.2 MB |
| 2 billion in base 60 | 0.28 s | 6.6 MB |
| 4 billion in base 10, through a pipe | 1.9 s | 1.8 MB |
| `expand 1/1000000007`, a billion digits, piped into `fraction` | 0.52 s | 1.8 MB |
| `fraction`, for a cycle of a million random digits | 0.10 s | 17 MB |
| `find`, a short run's ten billion positions | 1.2 s | 1.8 MB |
| `find`, a long run's ten trillion | 0.79 s | 34 MB |
| `find`, 100 million matches, with the output discarded | 3.6 s | 8.6 MB |
| `period`, 3,000 runs on 64-bit denominators | 3.3 s | 1.7 MB |

Most of a `period` run goes on starting the process. `fraction` checks a long cycle as it arrives,
without holding it, so long as it's the cycle of a 64-bit denominator and no digit is padded
with zeros. Nor does it hold such a cycle in order to refuse it, as when the input is cut short,
wrapped into lines, in the wrong base or sent twice.

It holds any other expansion, with the space around it. What that takes depends on the base, since a
digit of a larger base makes for a longer fraction, and any base but 10 has to be converted to decimal.
These are for a cycle of ten million random digits:

| Base | Time | Memory |
|-|-|-|
| 2 | 0.5 s | 55 MB |
| 10 | 1.5 s | 130 MB |
| 16 | 3 s | 145 MB |
| 36 | 4 s | 175 MB |
| 60 | 6 s | 230 MB |
| 1,000,000 | 18 s | 600 MB |

Larger bases take more still. With more digits, the memory grows in proportion, but the time grows nearly
as the square, so a hundred million take over a minute in base 10. `python3 slow/memory.py out/repetend`
checks the memory in bases 10 and 16, and for input that's refused.

`find` takes time in proportion to the positions that it tries and the matches that it prints, so a
`--within` far above the default can take days. It stays under 100 MB, which
`python3 slow/search_memory.py out/repetend` checks. Starting from a position of a million figures adds
about 0.2 s, and from one of ten million up to 4 s.

## What's proved
These hold for every input and base. Those about what's printed apply whenever a command exits with 0,
and don't promise that it will. They start from the options as they've been read from the command
line, and they take as given what Stet's libraries claim.

**The fraction.** `period`, `digits`, `find` and `expand` work on the number that was typed, in
lowest terms. Reading it fails only if it's malformed, or its denominator is 0 or has more than 64
bits once it's reduced.

**Positions and counts.** `digits` and `find` work with exactly the numbers that `--from`, `--count`
and `--within` stand for, so a power gives the same answer as that number typed in full. Reading one
fails just if it has none of the four forms or its final value is out of range. That `find` refuses
a `--count` or a `--within` of 0 is only tested.

**`digits`** prints exactly the digits that ordinary long division gives from that position on, however
many cores share the work. It holds under 12 MB of text at a time, however many digits it prints.

**`find`**
- It prints the first matches among the positions to try, in rising order, and passes over none. A
  match is just a position from which `digits` prints the run.
- If there are too few, it says "none" in just the two cases under "Using it", and then there truly is
  no match from that position on. Otherwise it says where it stopped.
- Reading the run fails just if it's empty or isn't digits of the base.
- Only part of the 100 MB limit is proved. It holds at most 2^20 matches, 2^20 table entries, and 32 KB
  of output plus one line. That leaves out the memory for spelling and keeping a huge position, and
  the total is only measured. With positions of ten million figures, the most that we've seen is 70 MB.

**`period`**
- The digits repeat with the lead-in and the cycle that it reports, and neither could be shorter.
- It says "terminating" exactly when the reduced denominator divides some power of the base, and
  then every digit after the lead-in is 0.
- The factors are primes, and they multiply to the denominator. Wording them as powers, as in
  `2^2 * 7`, is only tested.

**`expand`** prints the sign, the whole part, long division's digits for that shortest lead-in, and
then one turn of that shortest cycle unless the expansion terminates. Spelling the whole part is
only tested.

**`fraction`**
- An expansion of up to 1,000 bytes turns into exactly the fraction that it stands for, in lowest
  terms. A longer one's fraction is checked, as the next section says. Empty input gets no answer.
- It answers for the whole of its input, however that arrives. To save memory, it guesses a long
  cycle's fraction from the first digits, but it uses the guess only if the whole cycle bears it out.
- It gives no answer if its input is a terminal and has a line of 4,095 bytes or more. That it takes
  shorter lines is only tested.
- The value that it gives an expansion agrees with long division: a fraction's digits, with their
  cycle in parentheses, stand for that same fraction.

## What's checked on every call
The program stops if one of these fails, and prints no answer. That they always pass is only tested.
- **Factors and cycles.** Each factor that's found divides the number and is prime, and the digits do
  repeat. The proofs of `period`, `find` and `expand` rest on this, and so does that of `digits` for a
  position beyond `2^524288`.
- **A long expansion's value.** With more than 1,000 bytes of digits to hold, `fraction` uses huge
  integers of its own, whose products are in floating point. Their arithmetic isn't proved. What's
  proved is that an answer is printed only if it agrees with the expansion modulo a 64-bit number,
  and has no common factor up to 13. By our estimate, a wrong value would get past that less than once
  in 10^14, unless the base is within 1 of a multiple of 614,277,191,930,999. There the check is much
  weaker.
- **Its lowest terms.** That check can't see a common factor above 13. So each pass of the search for
  common factors is done again modulo a 40-bit prime, which makes a fault in one very unlikely to go
  unnoticed. This second check is itself only tested.
- **Its rounding.** The huge integers are kept in pieces, which have to stay between -5,100 and 5,100
  for their products to round correctly. It's proved that no piece outside that range is kept.

## What's only tested
- That a long expansion's fraction is exact and in lowest terms, beyond those checks. That includes the
  rounding, which is tried on the longest products with the largest pieces.
- That `fraction` accepts every valid expansion, how soon it refuses any other input, and how much
  memory it takes.
- That every command ends without a crash, and how soon. That includes the search for factors, and
  refusing a huge power without working it out.
- Reading the command line, the error messages, and which exit code a failure gets.

The tests compare these with plain long division and the library's integers, and the built program
with Python's integers.
