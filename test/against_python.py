#!/usr/bin/env python3
"""Compares the built program, $PROGRAM, with Python's integers on full-size random inputs."""
import decimal
import hashlib
import math
import os
import random
import re
import subprocess
import sys
from fractions import Fraction

if hasattr(sys, "set_int_max_str_digits"):
    sys.set_int_max_str_digits(0)

PRIME = 2**64 - 59
rng = random.Random(1)


def run(*arguments, input=None):
    command = [os.environ["PROGRAM"], *map(str, arguments)]
    done = subprocess.run(command, input=input, check=True, capture_output=True, text=True, timeout=60)
    return done.stdout


def describe(fraction, base):
    return dict(line.split(": ") for line in run("period", fraction, "-b", base).splitlines())


def factors(number):
    """The program's own factoring, checked here by multiplying and by Fermat's test."""
    if number == 1:
        return []
    powers = [part.split("^") for part in describe(f"1/{number}", 10)["denominator"].split(" * ")]
    primes = [int(prime) for prime, *power in powers for _ in range(int(power[0]) if power else 1)]
    assert math.prod(primes) == number
    assert all(pow(rng.randrange(1, p), p - 1, p) == 1 for p in primes for _ in range(8))
    return primes


def spell(digits, base):
    if base > 36:
        return ":".join(map(str, digits))
    return "".join("0123456789abcdefghijklmnopqrstuvwxyz"[digit] for digit in digits)


def check_period(fraction, base):
    lead_in, coprime = 0, fraction.denominator
    while math.gcd(coprime, base) > 1:
        coprime //= math.gcd(coprime, base)
        lead_in += 1

    found = describe(fraction, base)
    assert found["expansion"] == ("terminating" if coprime == 1 else "repeating")
    if coprime == 1:
        assert int(found["digits after the point"]) == lead_in
        return

    length = int(found["cycle length"])
    assert int(found["lead-in length"]) == lead_in
    assert pow(base, length, coprime) == 1
    assert all(pow(base, length // prime, coprime) != 1 for prime in factors(length))


def digits_from(fraction, base, position, count):
    denominator = fraction.denominator
    remainder = abs(fraction.numerator) * pow(base, position - 1, denominator) % denominator
    digits = []
    for _ in range(count):
        digit, remainder = divmod(remainder * base, denominator)
        digits.append(digit)
    return digits


def check_digits(fraction, base, position, count=300):
    found = run("digits", fraction, "-b", base, "-f", position, "-n", count)
    assert found == spell(digits_from(fraction, base, position, count), base) + "\n"


def check_find(fraction, base, position, places=3000):
    """The run is taken from the positions to try, and is often long enough to have one remainder."""
    size = rng.choice([1, 2, 3, rng.randint(1, 70)])
    digits = digits_from(fraction, base, position, places + size)
    sought = digits[rng.randrange(places) :][:size]
    matches = [position + at for at in range(places) if digits[at : at + size] == sought]
    options = "-b", base, "-f", position, "-n", places + 1, "--within", places
    *found, last = run("find", fraction, spell(sought, base), *options).splitlines()
    assert found == list(map(str, matches))

    period = describe(fraction, base)
    lead_in = int(period.get("lead-in length") or period["digits after the point"])
    has_turn = position + places - max(position, lead_in + 1) >= int(period.get("cycle length", 1))
    if has_turn and matches[-1] <= lead_in:
        assert last == f"none from position {matches[-1] + 1} on"
    else:
        assert last == f"not searched from position {position + places} on"


def as_power(number):
    """Writes the number as a nearby power, or a far one, and what's left over."""
    root = rng.choice([0, 1, 2, 3, 10, rng.randrange(2**80)])
    exponent = rng.choice([0, rng.randrange(300), number.bit_length() // max(root.bit_length(), 1)])
    return f"{root}^{exponent:03}{number - root**exponent:+}"


def check_powers(fraction, base, position):
    for command, numbers in (
        (("digits", fraction), {"-f": position, "-n": rng.randrange(100)}),
        (("find", fraction, 1), {"-f": position, "-n": rng.randint(1, 9), "--within": 200}),
    ):
        in_full = [part for option in numbers.items() for part in option]
        powers = [part for name, number in numbers.items() for part in (name, as_power(number))]
        assert run(*command, "-b", base, *powers) == run(*command, "-b", base, *in_full), powers


def check_huge_power(fraction, base):
    """Past the lead-in, the digits repeat after the totient of the denominator."""
    root, exponent = rng.randrange(2, 2**70), rng.randrange(2**20, 2**90)
    offset = rng.randint(-(2**70), 2**70)
    totient = fraction.denominator
    for prime in set(factors(totient)):
        totient -= totient // prime
    position = (pow(root, exponent, totient) + offset) % totient + 65 * totient
    found = run("digits", fraction, "-b", base, "-f", f"{root}^{exponent}{offset:+}")
    assert found == spell(digits_from(fraction, base, position, 50), base) + "\n"


def check_fraction(base, sizes=(3, 20, 200)):
    whole, lead_in, cycle = (
        [rng.randrange(base) for _ in range(rng.randint(1, size))] for size in sizes
    )
    value = lambda digits: sum(digit * base**i for i, digit in enumerate(reversed(digits)))
    tail = Fraction(value(cycle), base ** len(cycle) - 1)
    expected = (value(whole + lead_in) + tail) / base ** len(lead_in)
    written = f"{spell(whole, base)}.{spell(lead_in, base)}({spell(cycle, base)})"
    found = run("fraction", "-", "-b", base, input=written)
    assert found == run("fraction", written, "-b", base)
    assert found == f"{expected.numerator}/{expected.denominator}\n"


def draw_fraction(base, widths):
    """The denominator starts with one of these numbers of bits, and is often given a lead-in."""
    denominator = rng.randrange(1, 2 ** rng.choice(widths))
    while denominator * base < 2**64 and rng.random() < 0.8:
        denominator *= base
    return Fraction(rng.randint(-(2**80), 2**80), denominator)


def draw_position():
    return rng.randrange(1, 10 ** rng.choice([1, 19, 100]))


def test_drawn_fractions():
    for _ in range(300):
        base = rng.choice([10, rng.randint(2, 70), rng.randrange(2, 2 ** rng.randint(2, 64))])
        fraction = draw_fraction(base, [2, 16, 40, 64, 64])
        print(fraction, "in base", base)
        check_period(fraction, base)
        check_digits(fraction, base, draw_position())
        check_find(fraction, base, draw_position())
        check_fraction(base)


def test_long_expansions():
    """These are too long for the proved arithmetic, so they get the vector code's huge integers."""
    for base in (2, 3, 10, 10, 10, 16, 36, 60):
        check_fraction(base, sizes=(1500, 3000, 3000))


def test_longest_arguments():
    check_digits(Fraction(7**150_000, PRIME), 10, 10**130_000)
    longest = spell(digits_from(Fraction(1, PRIME), 10, 10**130_000, 130_000), 10)
    assert run("find", f"1/{PRIME}", longest, "-f", 10**130_000 - 10**9) == f"{10**130_000}\n"

    # This position is 10 to some power, so it's 4 more than a multiple of 6.
    assert run("digits", "1/7", "-f", f"{10**65_000}^{'9' * 65_000}", "-n", 6) == "857142\n"


def test_drawn_powers():
    """Each fraction gets powers that are small enough to type in full, and one that's far too large
    to work out."""
    for _ in range(100):
        base = rng.choice([10, rng.randint(2, 70), rng.randrange(2, 2**64)])
        fraction = draw_fraction(base, [2, 16, 40, 64])
        print(fraction, "in base", base, "from a power")
        check_powers(fraction, base, draw_position())
        check_huge_power(fraction, base)


def test_search_from_largest_position():
    """That position is 3 more than a multiple of 6."""
    with decimal.localcontext(decimal.Context(prec=11 * 10**6, Emax=10**8)):
        found = run("find", "1/7", 857, "-f", "2^34000000-1")
        assert found == f"{decimal.Decimal(2) ** 34_000_000}\n"


def test_long_search():
    """It goes through stretches of every size, and the cores share them."""
    text = run("digits", f"1/{PRIME}", "-n", 5_000_001)
    found = run("find", f"1/{PRIME}", "77", "-n", 10**9, "--within", 5_000_000).splitlines()
    assert found[:-1] == [str(match.start() + 1) for match in re.finditer("(?=77)", text)]


def test_whole_blocks():
    """The built program spells with vectors, which the other tests only imitate."""
    for base in range(2, 103):
        for denominator in (PRIME, base ** int(math.log(2**63, base)) - 1):
            fraction = Fraction(rng.choice([1, rng.randrange(2**64)]), denominator)
            check_digits(fraction, base, 10**18, 17_000)


def hashed_digits(seed, count):
    return "".join(str(byte % 10) for byte in hashlib.shake_128(seed).digest(count))


def test_million_digit_cycle():
    """This answer was checked with the slow gcd that the program first had."""
    cycle = hashed_digits(b"cycle", 10**6)
    found = run("fraction", "-", input=f"0.({cycle})")
    digest = hashlib.sha256(found.encode()).hexdigest()
    assert digest == "b7fb7f46daf6b6931a0c3a7bf4fa154903d81078ae32e9978ea750896511c073"

    # Writing that cycle twice gives a numerator and a denominator with a million digits in common.
    assert run("fraction", "-", input=f"0.({cycle * 2})") == found


def test_longest_transform():
    """A cycle this long, with an odd length, takes the gcd to the longest transform. Its digits add
    up to a multiple of 9, and so do its denominator's, which leaves at least that factor to cancel."""
    cycle = hashed_digits(b"long", 4_200_000)
    cycle += str(-sum(map(int, cycle)) % 9)
    numerator, denominator = run("fraction", "-", input=f"0.({cycle})").split("/")
    with decimal.localcontext(decimal.Context(prec=10**7, Emax=10**8)):
        nines = decimal.Decimal("9" * len(cycle))
        common, left = divmod(nines, decimal.Decimal(denominator))
        assert left == 0 and common % 9 == 0
        assert decimal.Decimal(numerator) * common == decimal.Decimal(cycle)


test_drawn_fractions()
test_long_expansions()
test_longest_arguments()
test_drawn_powers()
test_search_from_largest_position()
test_long_search()
test_whole_blocks()
test_million_digit_cycle()
test_longest_transform()
