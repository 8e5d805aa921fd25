# repetend

Finds where a fraction's digits start repeating, how long the cycle is, and which digits stand at
any distant position. The denominator may have up to 64 bits in lowest terms, and the base may be
anything from 2 to 2^64 - 1. Numerators and positions may be of any size.

Build it with `stet build -o out/repetend`, and put that file on your PATH.

## Using it
`period` factors the denominator, and gives the shortest lead-in and cycle.

    $ repetend period 5/28
    fraction: 5/28
    base: 10
    denominator: 2^2 * 7
    expansion: repeating
    lead-in length: 2
    cycle length: 6
    cycle starts at: 3

`digits` jumps straight to a window. Position 1 is the first digit after the point. This fraction's
cycle has 999,999,999,988 digits.

    $ repetend digits 1/999999999989 --from 500000000000 --count 30
    999999899999999998899999999987

`expand` writes the whole expansion, with the cycle in parentheses. Ask `period` first how long
that will be. `fraction` turns an expansion back, and reads standard input if it's given `-`.

    $ repetend expand -5/28
    -0.17(857142)
    $ repetend fraction '0.1(6)'
    1/6
    $ repetend expand 1/1000000007 | repetend fraction -
    1/1000000007

Each command takes `--base`. Digits run from 0 to 9 and a to z, and above base 36 they're decimal
numbers with colons between them. Fractions, positions and counts are always in decimal. If an
expansion starts with a minus sign and a letter, put `--` before it.

    $ repetend expand 1/10 --base 2
    0.0(0011)
    $ repetend expand 1/7 --base 60
    0.(8:34:17)
    $ repetend fraction --base 16 -- -b.8
    -23/2

It exits with 2 for input that it refuses, 1 if it can't read or write, and 141 if its reader
stops early.

## Speed
`python3 bench/load.py out/repetend` times these jobs. The figures are the medians of five runs on a
shared four-core Xeon with AVX-512. The windows start at position 10^18, and their denominator is a
64-bit prime.

| Job | Time | Memory |
|-|-|-|
| `digits`, 20 billion in base 10, with the output discarded | 0.70 s | 6.2 MB |
| The same in base 2 | 0.35 s | 6.2 MB |
| The same in base 12 | 0.76 s | 6.2 MB |
| The same in base 16 | 0.65 s | 6.2 MB |
| 2 billion in base 60 | 0.28 s | 6.6 MB |
| 4 billion in base 10, through a pipe | 1.9 s | 1.8 MB |
| `expand 1/1000000007`, a billion digits, piped into `fraction` | 0.52 s | 1.8 MB |
| `fraction`, for a cycle of a million random digits | 0.10 s | 17 MB |
| `period`, 3,000 runs on 64-bit denominators | 3.3 s | 1.7 MB |

Most of a `period` run goes on starting the process. `fraction` checks a long cycle as it arrives,
without holding it, so long as it's the cycle of a 64-bit denominator. It holds any other, and ten
million random digits take about 1.5 s and 130 MB.

## What's proved
These hold for every denominator and base, whenever the calculation returns an answer.
- The digits repeat with the lead-in and the cycle that are found, and neither could be shorter.
- An expansion is called terminating exactly when its reduced denominator divides some power of the
  base, and then every digit after the lead-in is 0.
- A jump of any distance lands where ordinary long division would. Printing the digits that follow
  is only tested.
- A step by a power of the base gives the same digits, as one number, and the same remainder as
  that many steps of long division. Only bases above 100 get their printed digits from such steps,
  and the loop that takes the steps and spells them is only tested.
- The factors that are found are primes, and they multiply to the denominator.

The first two and the last rest on checks that are made on every call: that each proposed factor
divides the number and is prime, by trial division up to 2^20 and by Lucas's test above that, and
that the remainders do come back. The program would stop if one failed. That they always pass, and
that the search for factors ends, is only tested.

## What's only tested
- Working out the printed digits in bases up to 100, which is done many words at a time.
- Spelling digits in any base, and joining the pieces that the cores make.
- All of `fraction`, with its own multiplication, division and gcd of huge integers.
- Reading and reducing a fraction, reading a position, and wording the answers.

The tests compare them with plain long division and the library's integers, and the built program
with Python's integers.
