#!/usr/bin/env python3
"""Checks that no command of the built program, $PROGRAM, needs more memory for a larger sample.

Each store has one category, so holding a category at a time would show too. A child's peak starts
at this script's own size, about 14 MB, so the script must never hold the records itself.
"""
import os
import shutil
import subprocess
import sys

from harness import PROGRAM

MB = 1 << 20
MAXRSS_UNIT = 1 if sys.platform == "darwin" else 1024

# A larger store has a few more runs open, each with its buffers.
MAX_GROWTH = 8 * MB
MAX_PEAK = 32 * MB

LISTED = 1000


def peak_of(arguments, pieces=()):
    """Runs a command with these pieces as its input, and returns the most memory that it held."""
    process = subprocess.Popen([PROGRAM, *arguments.split()], stdin=subprocess.PIPE)
    with process.stdin:
        process.stdin.writelines(pieces)
    _, status, usage = os.wait4(process.pid, 0)
    assert status == 0, f"{arguments} ended with status {status}"
    return usage.ru_maxrss * MAXRSS_UNIT


def peaks(keep, payload):
    def lines(first, end):
        return (b"walk\t%d\t%s\n" % (id, payload) for id in range(first, end))

    def export(size, options=""):
        peak = peak_of(f"export store --size {size} --out sample --counts counts {options}")
        with open("sample", "rb") as sample:
            assert sum(1 for _ in sample) == min(size, keep)
        return peak

    peak_of(f"init store --keep {keep}")
    found = {
        "add, to fill the sample": peak_of("add store --memory 4M", lines(0, keep)),
        "export, above --keep": export(keep + 1),
        "combine, above --keep": peak_of(f"combine enlarged store --keep {keep + 1}"),
        "add, to tighten it": peak_of("add store --memory 4M", lines(keep, keep * 3 // 2)),
        "export": export(keep),
        "export, with a list": export(keep - LISTED, "--exclude listed"),
        "combine": peak_of("combine combined store"),
        "compact": peak_of("compact store"),
        "export, from one run": export(keep),
    }
    for store in "store", "enlarged", "combined":
        shutil.rmtree(store)
    return found


with open("listed", "w") as listed:
    listed.writelines(f"{id}\n" for id in range(LISTED))

# The wide sample is 128 MB. The narrow one has so many records that their priorities are 16 MB.
for keep, payload in (128_000, b"x" * 1000), (2_000_000, b""):
    small, large = peaks(keep // 16, payload), peaks(keep, payload)
    for step in large:
        report = f"{step}: {small[step] / MB:.1f} MB, and {large[step] / MB:.1f} MB with {keep=}"
        print(report)
        assert large[step] <= min(small[step] + MAX_GROWTH, MAX_PEAK), report
