# repetend

Finds where a fraction's digits start repeating, how long the cycle is, and which digits stand at
any distant position. The denominator may have up to 64 bits in lowest terms, and the base may be
anything from 2 to 2^64 - 1. Numerators and positions may be of any size.

Build it with `stet build -o out/repetend`, and put that file on your PATH.

## Using it
`period` factors the denominator, and gives the shortest lead-in and cycle.

    $ repetend period 5/28
    fraction: 5/28
    base: 10
    denominator: 2^2 * 7
    expansion: repeating
    lead-in length: 2
    cycle length: 6
    cycle starts at: 3

`digits` jumps straight to a window. Position 1 is the first digit after the point. This fraction's
cycle has 999,999,999,988 digits.

    $ repetend digits 1/999999999989 --from 500000000000 --count 30
    999999899999999998899999999987

`expand` writes the whole expansion, with the cycle in parentheses. Ask `period` first how long
that will be. `fraction` turns an expansion back, and reads standard input if it's given `-`.

    $ repetend expand -5/28
    -0.17(857142)
    $ repetend fraction '0.1(6)'
    1/6
    $ repetend expand 1/1000000007 | repetend fraction -
    1/1000000007

Each command takes `--base`. Digits run from 0 to 9 and a to z, and above base 36 they're decimal
numbers with colons between them. Fractions, positions and counts are always in decimal. If an
expansion starts with a minus sign and a letter, put `--` before it.

    $ repetend expand 1/10 --base 2
    0.0(0011)
    $ repetend expand 1/7 --base 60
    0.(8:34:17)
    $ repetend fraction --base 16 -- -b.8
    -23/2

It exits with 2 for input that it refuses, 1 if it can't read or write, and 141 if its reader
stops early.

## Speed
These were measured on a four-core Xeon.

| Job | Time |
|-|-|
| `period`, for a product of two 32-bit primes | 1.3 ms |
| `digits`, 100 billion in base 10, with the output discarded | 10 s, in 6 MB |
| `digits`, 4 billion through a pipe | 2 s |
| `fraction`, for the billion-digit cycle of 1/1000000007 | 2 s, in 1 GB, since it holds the text |
| `fraction`, for a million random digits | 5 s, and that grows as the square of their number |

## What's proved
These hold for every denominator and base, whenever the calculation returns an answer.
- The digits repeat with the lead-in and the cycle that are found, and neither could be shorter.
- An expansion is called terminating exactly when its reduced denominator divides some power of the
  base, and then every digit after the lead-in is 0.
- A jump of any distance lands where ordinary long division would, so the same digits follow.
- A step by a power of the base gives the same digits, as one number, and the same remainder as
  that many steps of long division. The loop that takes those steps and spells them is only tested.
- The factors that are found are primes, and they multiply to the denominator.

The first two and the last rest on checks that are made on every call: that each proposed factor
divides the number and passes Lucas's prime test, and that the remainders do come back. The program
would stop if one failed. That they always pass, and that the search for factors ends, is only
tested.

## What's only tested
Reading and reducing a fraction, reading a position, spelling digits, wording the answers and all
of `fraction` are tested and not proved. The tests compare them with plain long division, and the
built program with Python's integers.
