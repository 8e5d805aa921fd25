"""Checks that `fraction`'s memory is in proportion to its input, and is small for input that's past
saving: python3 slow/memory.py PROGRAM"""
import random
import subprocess
import sys

from peak import MEGABYTE, peak_bytes

DIGITS = 12_000_000
MOST_BYTES_PER_DIGIT = 24
MOST_MEGABYTES_TO_REFUSE = 20
rng = random.Random(1)


def run_of(base, count):
    symbols = bytes(b"0123456789abcdef"[byte % base] for byte in range(256))
    return rng.randbytes(count).translate(symbols)


def expansions(base):
    half = DIGITS // 2
    yield "whole part", run_of(base, DIGITS)
    yield "lead-in", b"0." + run_of(base, DIGITS)
    yield "even cycle", b"0.(%b)" % run_of(base, DIGITS)
    yield "odd cycle", b"0.(%b)" % run_of(base, DIGITS + 1)
    yield "cycle twice", b"0.(%b)" % (run_of(base, half) * 2)
    yield "whole part and lead-in", b"%b.%b" % (run_of(base, half), run_of(base, half))
    yield "whole part and cycle", b"%b.(%b)" % (run_of(base, half), run_of(base, half))
    yield "lead-in and cycle", b"0.%b(%b)" % (run_of(base, half), run_of(base, half))


too_large = []
for base in (10, 16):
    for name, text in expansions(base):
        command = [sys.argv[1], "fraction", "-", f"--base={base}"]
        per_digit = peak_bytes(command, input=text) / DIGITS
        print(f"base {base}, {name}: {per_digit:.0f} bytes a digit")
        if per_digit > MOST_BYTES_PER_DIGIT:
            too_large.append(f"base {base}, {name}")

for writer in (
    "$0 expand 1/1000000007 | fold -w 80",
    "$0 expand 1/1000000007 --base 60",
    "$0 expand 1/1000000007; $0 expand 1/1000000007",
    "$0 expand 1/1000000007 | head -c 500000000; yes '' | head -c 500000000",
    "yes | head -c 1000000000",
):
    with subprocess.Popen(["sh", "-c", writer, sys.argv[1]], stdout=subprocess.PIPE) as source:
        command = [sys.argv[1], "fraction", "-"]
        peak = peak_bytes(command, exit_code=2, stdin=source.stdout, stderr=subprocess.DEVNULL)
    megabytes = peak / MEGABYTE
    print(f"{writer}: {megabytes:.0f} MB")
    if megabytes >= MOST_MEGABYTES_TO_REFUSE:
        too_large.append(writer)

if too_large:
    sys.exit("too much memory: " + "; ".join(too_large))
