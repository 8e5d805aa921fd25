"""Checks that `fraction`'s memory is in proportion to its input: python3 slow/memory.py PROGRAM"""
import random
import subprocess
import sys
import tempfile

DIGITS = 12_000_000
MOST_BYTES_PER_DIGIT = 24
rng = random.Random(1)


def run_of(base, count):
    symbols = bytes(b"0123456789abcdef"[byte % base] for byte in range(256))
    return rng.randbytes(count).translate(symbols)


def expansions(base):
    half = DIGITS // 2
    yield "whole part", run_of(base, DIGITS)
    yield "lead-in", b"0." + run_of(base, DIGITS)
    yield "even cycle", b"0.(%b)" % run_of(base, DIGITS)
    yield "odd cycle", b"0.(%b)" % run_of(base, DIGITS + 1)
    yield "cycle twice", b"0.(%b)" % (run_of(base, half) * 2)
    yield "whole part and lead-in", b"%b.%b" % (run_of(base, half), run_of(base, half))
    yield "whole part and cycle", b"%b.(%b)" % (run_of(base, half), run_of(base, half))
    yield "lead-in and cycle", b"0.%b(%b)" % (run_of(base, half), run_of(base, half))


too_large = []
for base in (10, 16):
    for name, text in expansions(base):
        with tempfile.NamedTemporaryFile("r") as peak:
            command = ["time", "-f%M", f"-o{peak.name}", sys.argv[1], "fraction", "-", f"--base={base}"]
            subprocess.run(command, input=text, stdout=subprocess.DEVNULL, check=True)
            per_digit = int(peak.read()) * 1024 / DIGITS
        print(f"base {base}, {name}: {per_digit:.0f} bytes a digit")
        if per_digit > MOST_BYTES_PER_DIGIT:
            too_large.append(f"base {base}, {name}")

if too_large:
    sys.exit("too much memory: " + "; ".join(too_large))
