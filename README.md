# repetend

`repetend` is a command for math teachers and puzzle setters who want to explore fractions whose
digits take billions of places to repeat. It tells you where the digits start repeating and how long
their cycle is. It can also print the digits at any distant position, find where a run of digits
appears, and turn a repeating expansion back into a fraction.

## Building and running it
Build it with the Stet toolchain, in this folder. Then ask `period` about a fraction. The digits of
5/28 are 0.17857142857142..., so a lead-in of two digits comes before a cycle of six.

    $ stet build -o out/repetend
    $ out/repetend period 5/28
    fraction: 5/28
    base: 10
    denominator: 2^2 * 7
    expansion: repeating
    lead-in length: 2
    cycle length: 6
    cycle starts at: 3

`digits` jumps straight to a position, where 1 is the first after the point. `find` does the reverse,
and prints the positions at which a run of digits starts.

    $ out/repetend digits 1/7 --from 10^100 --count 6
    857142
    $ out/repetend find 1/1000000007 20270107 --count 2
    151927536
    276657739

`expand` writes a fraction in full, with its cycle in parentheses. `fraction` turns that back, and
reads standard input if it's given `-`.

    $ out/repetend expand -5/28
    -0.17(857142)
    $ out/repetend fraction '0.1(6)'
    1/6
    $ out/repetend expand 1/1000000007 | out/repetend fraction -
    1/1000000007

Each command takes `--base`. Digits run from 0 to 9 and a to z, and above base 36 they're numbers with
colons between them. Fractions, positions and counts are always in decimal. Put `--` before an
expansion that starts with a minus sign and a letter.

    $ out/repetend expand 1/7 --base 60
    0.(8:34:17)
    $ out/repetend fraction --base 16 -- -b.8
    -23/2

## Limits
**Numbers.** A denominator may have up to 64 bits in lowest terms, and a numerator may be of any size.
A base goes from 2 to 2^64 - 1. `--from`, `--count` and `--within` take a plain number, `A^B`, `A^B+C`
or `A^B-C`, whose parts are whole numbers with no sign, and `0^0` is 1. An option's range applies to
the final value, which has to be below 2^64 for `--count` and `--within`.

**Searches.** `find` prints one match unless `--count` asks for more. It refuses a `--from` of
`2^34000000` or more, so that it can print its positions in full and stay under 100 MB. `digits` has
no such limit.

`find` tries `--within` positions. The default is ten billion, or ten trillion if the run has at least
as many digits as the reduced denominator has in that base. A far larger search can take days. If it
finds too few matches, it still exits with 0, and a last line says why. That says "none" if the
positions take in a whole turn of the cycle and no match starts in the cycle, or if the expansion
repeats and no fraction between 0 and 1 with that denominator starts with the run. Otherwise it says
"not searched", with the position to carry on from.

**Expansions.** `fraction` ignores space around an expansion, and refuses space or a line break inside
it. It stops reading once the input can't be the start of an expansion. A terminal passes on only
4,095 bytes of a line, so there `fraction -` refuses a line of 4,095 bytes or more, not counting its
line end. A file, a pipe or an operand has no such limit.

`fraction` reads the cycle of a 64-bit denominator quickly and in about 2 MB at any length, so long as
no digit is padded with zeros. It holds any other expansion, with the space around it, and needs more
time and memory the larger the base is. These figures are for a cycle of ten million random digits, on
a four-core AMD EPYC. A megabyte is 10^6 bytes throughout.

| Base | 2 | 10 | 16 | 36 | 60 | 1,000,000 |
|-|-|-|-|-|-|-|
| Time | 0.3 s | 0.7 s | 1.5 s | 2.2 s | 2.8 s | 8 s |
| Memory | 55 MB | 130 MB | 145 MB | 180 MB | 240 MB | 520 MB |

With more digits, the memory grows in proportion, but the time tends to grow as the square.
[bench/README.md](bench/README.md) has figures for the other commands.

**Exit codes.** It exits with 2 for input that it refuses, 1 if it can't read or write, 141 if its
reader stops early, and 101 if one of its own checks fails.

## What's proved
These hold for every input and base. Those about what's printed apply whenever a command exits with 0,
and don't promise that it will. They start from the options as they've been read from the command
line, and take as given what Stet's libraries claim.

- The commands work with exactly the fraction, positions and counts that you typed, whether in full or
  as powers. Reading one of those, or `find`'s run, fails only if it's malformed or out of range.
- The digits repeat as `period` says, and neither the lead-in nor the cycle could be shorter. It says
  "terminating" exactly when the reduced denominator divides some power of the base. Its factors are
  primes, and they multiply to the denominator.
- `digits` prints just what ordinary long division gives, and holds under 12 MB of text at a time.
- `find` prints the first positions from which `digits` would print the run, in order, and passes over
  none that it was to try. It says "none" in just the two cases above, and then there truly is none.
- `expand` prints the sign, and long division's digits for the shortest lead-in and cycle.
- `fraction` answers for the whole of its input, however that arrives, and never for a line that a
  terminal may have cut. For an expansion of up to 1,000 bytes, its answer is exact and in lowest terms.

## What's checked on every call
If one of these checks fails, the program stops with no answer. That they always pass is only tested.

- Each factor is checked to be a prime divisor, and each cycle to repeat. The proofs of `period`, `find`
  and `expand` rest on this, and so does that of `digits` beyond position `2^524288`.
- When `fraction` has more than 1,000 bytes of digits to hold, its arithmetic isn't proved. It checks
  that the answer agrees with the expansion modulo a 64-bit number, and has no common factor up to 13.
  We estimate that a wrong value would pass less than once in 10^14, though the check is much weaker if
  the base is within 1 of a multiple of 614,277,191,930,999. It also repeats its hunt for common factors
  modulo a prime, in code that's only tested, and checks that what it multiplies is small enough to
  round correctly.

## What's only tested
The tests compare the code with plain long division, and the built program with Python's integers.
Only they show that:

- A long expansion's fraction is exact and in lowest terms, beyond the checks above.
- `fraction` accepts every valid expansion, and refuses any other input promptly.
- `period` words its factors correctly as powers, and `expand` spells the whole part correctly.
- The command line is read correctly, `find` refuses a `--count` or `--within` of 0, and each failure
  gets the right message and exit code.
- Every command ends without a crash.

Time and total memory are only measured. That includes `find`'s 100 MB, although the limits on its
table and on the matches that it holds are proved.

## Finding your way in the code
| Path | What's there |
|-|-|
| src/main.stet, src/options.stet | They read the command line. |
| src/commands/ | Each command has a module or a folder of its name, with the code that's just for it. |
| src/arithmetic/ | The commands share its fractions, powers, long division and cycles. |
| src/factoring/ | It factors 64-bit numbers, which is how cycles are found. |
| src/text/ | It reads digits, and spells them for `digits`, `expand` and `fraction`. |

A module whose name ends in `_spec` only serves claims, and a proofs/ folder in src/ holds the lemmas
of the modules beside it. The tests' slow model is src/plain.tests.

To check a change, run `stet prove --thorough` and `stet test --thorough --scripts`. To check memory,
run `python3 slow/memory.py out/repetend` and `python3 slow/search_memory.py out/repetend`.
