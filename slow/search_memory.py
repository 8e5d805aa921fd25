"""Checks that `find` stays under 100 MB: python3 slow/search_memory.py PROGRAM"""
import math
import os
import random
import sys

from peak import MEGABYTE, peak_bytes

# A search's peak can differ by 10 MB from run to run, so one run has to leave twice that to spare.
MOST_MEGABYTES = 80
PRIME = 2**64 - 59
ALL = 2**64 - 1
far_run = f"{pow(10, 10**14, PRIME) * 10**20 // PRIME:020}"

# This is near the largest position, and all of its figures change when a match passes 10^FIGURES.
FIGURES = 10_235_000
LONG_CYCLE = 9_999_999_999_971
before_carry = pow(10, FIGURES, LONG_CYCLE - 1) + LONG_CYCLE - 1 - 5 * 10**12
carry_run = f"{pow(10, before_carry, LONG_CYCLE) * 10**20 // LONG_CYCLE:020}"

chosen = {
    "a short run at every position": f"1/3000 3 -n {10**8}",
    "a long run at every position": f"1/3 3 -n {10**8}",
    "many positions for a short run": f"1/{PRIME} 123456789012345 --within {10**11}",
    "many positions for a long run": f"1/{PRIME} {far_run} --within {ALL}",
    "huge positions": f"1/7 1 -n 10000 --from {'9' * 130_000}",
    "the largest position": "1/7 1 -n 10 --from 2^34000000-1",
    "a full table between huge positions":
        f"1/{LONG_CYCLE} {carry_run} -n 4 --from 10^{FIGURES}-{10**13} --within {ALL}",
    "huge positions that are far apart":
        f"1/999999999999999989 27514217333257628402 -n 5 --from 3^21297337 --within {ALL}",
    "a huge run": f"1/{PRIME} {':'.join('1' * 65_000)} -b {ALL}",
}


def draw_search(rng):
    """It starts anywhere near the largest position. A long run comes back once in each turn, so its
    matches are as far apart as the cycle is long. A short one is looked for by all the cores."""
    root = rng.choice([2, 3, 10, rng.randrange(2, 10**30)])
    exponent = int(rng.uniform(25_000_000, 34_000_000) / math.log2(root))
    prime = rng.choice([LONG_CYCLE, 999_999_999_999_999_989, 2**61 - 1, PRIME])
    figures = rng.choice([9, 20, 20])
    remainder = pow(10, pow(root, exponent, prime - 1) + rng.randrange(10**13), prime)
    run = f"{remainder * 10**figures // prime:0{figures}}"
    return f"1/{prime} {run} -n {rng.randint(2, 8)} --from {root}^{exponent} --within {ALL}"


# Each search has a name, its arguments and what it adds to the environment.
searches = [(name, arguments, {}) for name, arguments in chosen.items()]
rng = random.Random(1)
for arguments in [draw_search(rng) for _ in range(12)]:
    cores = rng.choice(["1", "4", "64"])
    searches.append((f"STET_CORES={cores} {arguments}", arguments, {"STET_CORES": cores}))

too_large = []
for name, arguments, environment in searches:
    command = [sys.argv[1], "find", *arguments.split()]
    megabytes = peak_bytes(command, env=os.environ | environment) / MEGABYTE
    print(f"{name}: {megabytes:.0f} MB")
    if megabytes >= MOST_MEGABYTES:
        too_large.append(name)

if too_large:
    sys.exit("too much memory: " + "; ".join(too_large))
