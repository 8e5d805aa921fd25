"""Times a built program on bench/README.md's jobs: python3 bench/load.py PROGRAM [JOB...]"""
import os
import random
import sys
import tempfile
import time
from pathlib import Path

sys.path.append(str(Path(__file__).resolve().parent.parent / "slow"))
from peak import MEGABYTE, peak_bytes

RUNS = 5
rng = random.Random(1)


def odd(bits):
    return rng.getrandbits(bits) | 1 | 1 << bits - 1


def prime(bits):
    while True:
        number = odd(bits)
        if all(pow(witness, number - 1, number) == 1 for witness in (2, 3, 5, 7)):
            return number


def write_inputs():
    with open("cycle", "w") as file:
        print(f"0.({''.join(rng.choices('0123456789', k=10**6))})", file=file)
    with open("fractions", "w") as file:
        for _ in range(1000):
            for denominator in (rng.getrandbits(64), prime(64), prime(32) * prime(32)):
                print(f"1/{denominator}", file=file)


window = f"$0 digits 12345678901234567891/{2**64 - 59} --from {10**18}"
jobs = {
    **{f"base{base}": f"{window} -b {base} -n {20 * 10**9}" for base in (10, 2, 12, 16)},
    "base60": f"{window} -b 60 -n {2 * 10**9}",
    "pipe": f"{window} -n {4 * 10**9} | cat",
    "trip": "$0 expand 1/1000000007 | $0 fraction -",
    "random": "$0 fraction - < cycle",
    "short": f"$0 find 1/{2**64 - 59} 123456789012345",
    "long": f"$0 find 1/{2**64 - 59} {pow(10, 10**13, 2**64 - 59) * 10**20 // (2**64 - 59):020}",
    "matches": f"$0 find 1/{2**64 - 59} 7 -n {10**8}",
    "periods": "while read fraction; do $0 period $fraction; done < fractions",
}

program = os.path.abspath(sys.argv[1])
with tempfile.TemporaryDirectory() as folder:
    os.chdir(folder)
    write_inputs()
    for name in sys.argv[2:] or jobs:
        times = []
        for _ in range(RUNS):
            start = time.perf_counter()
            megabytes = peak_bytes(["sh", "-c", jobs[name], program]) / MEGABYTE
            times.append(time.perf_counter() - start)
        print(f"{name:8} {sorted(times)[RUNS // 2]:.3f} s (best {min(times):.3f}), {megabytes:.1f} MB")
